// Works out which dates an old budget cut short, and so how many dates saw each hour.
import time { Date }
import ./report { Cutoff, DateCount, Figure, Occurrences, OldBudget, Report }
import ./week { Day, Hour, Slot, day_of, hour_of, hours_in_day, hours_in_week, slot_at }

// A date that spent this percentage of its budget is taken to have run out.
const nearly_all = 95

const final_hour = hours_in_day - 1

// What a date cost, and its last hour with any cost. A date with no cost has none of these. In a
// report without dates, one stands for all of a weekday's dates, and has their cost together.
pub data Spending { day: Day, dates: Occurrences, cost: Int, last_hour: Hour }

// Gathers each date's spending from a report's rows. A row with no date adds up `weeks` of them.
pub type Ledger { weeks: Occurrences, spent: Map<(Day, Date?), Spending> }

pub fn Ledger.new(weeks: Occurrences) -> Ledger { Ledger { weeks, spent: Map() } }

pub fn Ledger.add(edit self, day: Day, date: Date?, hour: Hour, cost: Figure) {
  if cost == 0 { return }
  dates = if date is none { @weeks } else { 1 }
  edit spending =
    @spent.get_or_insert((day, date), Spending { day, dates, cost: 0, last_hour: hour })
  spending.cost += cost
  spending.last_hour = max(spending.last_hour, hour)
}

pub fn Ledger.by_date(self) -> List<Spending> { @spent.values() }

fn Spending.was_cut(self, old_budget: OldBudget) -> Bool {
  i128(@cost) * 100 >= i128(old_budget) * nearly_all * @dates and @last_hour < final_hour
}

pub spec fn Spending.hours_seen(self, old_budget: Int) -> Int {
  if 20 * @cost >= 19 * old_budget * @dates { @last_hour + 1 } else { 24 }
}

// Of a weekday's `covered` dates, those that aren't in `spent` had no cost.
spec fn count_seeing(hour: Int, spent: [Spending], old_budget: Int, covered: Int) -> Int {
  if every date in spent { date.hours_seen(old_budget) == 24 } { return covered }
  spent.sum(date => if hour < date.hours_seen(old_budget) { date.dates } else { 0 })
}

pub fn with_old_budget(report: Report, spent: [Spending], old_budget: OldBudget) -> Report {
  claim result.hours == report.hours and result.days_covered == report.days_covered
  claim result.currency == report.currency and result.cutoff?.old_budget == old_budget
  claim every slot: Slot {
    own = spent.filter(date => date.day == day_of(slot))
    result.dates_seen(slot)
      == count_seeing(hour_of(slot), own, old_budget, report.occurrences(slot))
  }

  by_day = Day.all.map(day => spent.filter(date => date.day == day))
  dates_seen = List.filled_by(hours_in_week, slot => {
    dates_seeing(hour_of(slot), by_day[Int(day_of(slot))], old_budget, report.occurrences(slot))
  })

  Report { ..report, cutoff: Cutoff { old_budget, dates_seen } }
}

// `spent` is one weekday's, and `covered` counts its dates with no cost too.
fn dates_seeing(
  hour: Hour,
  spent: [Spending],
  old_budget: OldBudget,
  covered: Occurrences,
) -> DateCount {
  if not spent.any(date => date.was_cut(old_budget)) { return covered }
  spent.sum(date => if hour > date.last_hour and date.was_cut(old_budget) { 0 } else { date.dates })
}

// The cut dates are the ones that saw a day's first hour and not its last.
pub fn cut_dates(report: Report, day: Day) -> Int {
  report.dates_seen(slot_at(day, 0)) - report.dates_seen(slot_at(day, final_hour))
}
