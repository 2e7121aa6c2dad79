// The days and hours of a week, and how they're written.

pub const days_in_week = 7
pub const hours_in_day = 24
pub const hours_in_week = days_in_week * hours_in_day

pub table Day | title: Str  | short: Str {
  monday      | "Monday"    | "Mon"
  tuesday     | "Tuesday"   | "Tue"
  wednesday   | "Wednesday" | "Wed"
  thursday    | "Thursday"  | "Thu"
  friday      | "Friday"    | "Fri"
  saturday    | "Saturday"  | "Sat"
  sunday      | "Sunday"    | "Sun"
}

pub type Hour = Int where 0 <= it < hours_in_day

// One hour of the week, counted from the midnight that begins Monday.
pub type Slot = Int where 0 <= it < hours_in_week

pub fn slot_at(day: Day, hour: Hour) -> Slot { Int(day) * hours_in_day + hour }

pub fn day_of(slot: Slot) -> Day { Day.all[slot / hours_in_day] }

pub fn hour_of(slot: Slot) -> Hour { slot % hours_in_day }

pub fn nearest_slot(day_index: Int, hour: Int) -> Slot {
  slot_at(Day.all[day_index.clamp(0, days_in_week - 1)], hour.clamp(0, hours_in_day - 1))
}

// Each hour of each day has a slot of its own, and there are no other slots.
pub proof fn slots_match_hours(day: Day, hour: Hour, slot: Slot) {
  claim day_of(slot_at(day, hour)) == day and hour_of(slot_at(day, hour)) == hour
  claim slot_at(day_of(slot), hour_of(slot)) == slot
}

// The midnight that ends a day is 24:00, so that a range never seems to run backward.
pub fn clock(hour: Int, minute: Int = 0) -> Text { "{hour.zero_pad(2)}:{minute.zero_pad(2)}" }

expect slot_at(:tuesday, 3) == 27
expect clock(24) == "24:00" and clock(7, minute: 5) == "07:05"
