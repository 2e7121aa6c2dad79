// All that a forecast depends on apart from the bids, and the week's outlook under a schedule.
import ./curve { Curve }
import ./estimate { UnseenTraffic }
import ./evidence { Pool, Pooling, counts_as_thin }
import ./forecast { DayForecast, HourForecast, Traffic, wanted_cost }
import ./ranges { TimeRange }
import ./report { Figure, Report }
import ./schedule { Bid, Schedule, paused }
import ./week { Day, Slot, day_of, days_in_week, hour_of, hours_in_day, hours_in_week, slot_at }

pub type Budgets = List<Figure> where it.size == days_in_week

pub data Campaign {
  report: Report,
  budgets: Budgets,
  curve: Curve,
  pooling: Pooling,
  unseen_traffic: UnseenTraffic,
}

pub fn Campaign.pool(self, slot: Slot) -> Pool { evidence.pool_for(@report, @pooling, slot) }

pub fn Campaign.is_thin(self, slot: Slot) -> Bool { @pool(slot).strength == :thin }

pub fn Campaign.forecast(self, schedule: Schedule, day: Day) -> DayForecast {
  claim result.budget == @budgets[Int(day)]
    and result.is_for(@report, @curve, @unseen_traffic, schedule, day)

  forecast.of_day(@report, @curve, @unseen_traffic, schedule, day, @budgets[Int(day)])
}

pub proof fn lower_bids_last_as_long(campaign: Campaign, low: Schedule, high: Schedule, day: Day) {
  require every hour in 0..hours_in_day { low.at(day, hour) <= high.at(day, hour) }

  spec cheap = campaign.forecast(low, day)
  spec dear = campaign.forecast(high, day)
  claim cheap.minutes_funded() >= dear.minutes_funded()

  prove every hour in 0..hours_in_day {
    cheap.hours[hour].wanted.cost <= dear.hours[hour].wanted.cost
  } by {
    forecast.a_higher_bid_never_costs_less(
      campaign.report,
      campaign.curve,
      campaign.unseen_traffic,
      slot_at(day, hour),
      low.at(day, hour),
      high.at(day, hour),
    )
  }

  forecast.cheaper_hours_last_as_long(cheap, dear)
}

// A good hour returns more than the week does on average, and has the pooled clicks to show it.
// One with no clicks of its own has nothing to offer, however well its neighbors do.
pub spec fn Campaign.is_good(self, slot: Slot) -> Bool {
  pool = evidence.pool_for(@report, @pooling, slot)
  @report.hours[slot].clicks > 0
    and not counts_as_thin(@report, @pooling, slot)
    and pool.cost > 0
    and pool.sales * @report.hours.sum(hour => hour.cost)
      > @report.hours.sum(hour => hour.sales) * pool.cost
}

pub fn Campaign.good_hours(self) -> List<Slot> {
  claim every slot: Slot { result.has(slot) == @is_good(slot) }
  claim is_in_time_order(result)

  week = @report.totals()
  var good = List<Slot>()
  for slot in 0..hours_in_week {
    invariant every other: Slot { good.has(other) == (other < slot and @is_good(other)) }

    pool = @pool(slot)
    if @report.hours[slot].clicks == 0 or pool.trusted_return() is none { continue }

    // Dividing would round, and could turn a narrow lead into a tie.
    if i128(pool.sales) * week.cost > i128(week.sales) * pool.cost { good.push(slot) }
  }

  good
}

// The order is strict, so no hour is counted twice.
pub spec fn is_in_time_order(slots: [Slot]) -> Bool {
  every later in 0..slots.size {
    every earlier in 0..later { slots[earlier] < slots[later] }
  }
}

// A changed bid on a thin hour is unfounded, even if it's Off. The page flags every such bid.
pub fn Campaign.is_unfounded(self, slot: Slot, bid: Bid) -> Bool {
  claim result == (bid != 0 and counts_as_thin(@report, @pooling, slot))

  bid != 0 and @is_thin(slot)
}

pub fn Campaign.unfounded_hours_in_week(self, schedule: Schedule) -> Int {
  slots = List.filled_by(hours_in_week, slot => slot)
  slots.count(slot => @is_unfounded(slot, schedule.bids[slot]))
}

pub fn Campaign.unfounded_hours_in_range(self, range: TimeRange) -> Int {
  hours = List.filled_by(range.to - range.from, at => range.from + at)
  hours.count(hour => @is_unfounded(slot_at(range.day, hour), range.bid))
}

// The schedule with no changes in the hours that have too little evidence for one, apart from
// those that were turned off.
pub fn Campaign.without_unfounded(self, schedule: Schedule) -> Schedule {
  claim result.stays_off(schedule)
  claim every slot, bid in result.bids {
    bid
      == if counts_as_thin(@report, @pooling, slot) and schedule.bids[slot] != paused {
        0
      } else {
        schedule.bids[slot]
      }
  }

  Schedule {
    bids: List.filled_by(hours_in_week, slot => {
      painted = schedule.bids[slot]
      if painted != paused and @is_thin(slot) { 0 } else { painted }
    }),
  }
}

// `is_estimated` says of each hour whether it's unseen and isn't off.
pub type Outlook {
  pub readonly days: List<DayForecast>,
  pub readonly good_hours: List<Slot>,
  is_estimated: List<Bool>,
} where days.size == days_in_week and is_estimated.size == hours_in_week
  claim every day in @days { day.hours.size == hours_in_day }
  claim is_in_time_order(@good_hours)

pub fn Campaign.outlook(self, schedule: Schedule) -> Outlook {
  claim never panics

  // Forecast spending never exceeds a day's budget by a cent.
  claim every day: Day { result.on(day).total().cost <= @budgets[Int(day)] }

  // Each day has its own budget, figures and bids. DayForecast's claims say how it spends them.
  claim every day: Day {
    result.on(day).budget == @budgets[Int(day)]
      and result.on(day).is_for(@report, @curve, @unseen_traffic, schedule, day)
  }

  claim every slot: Slot { result.good_hours.has(slot) == @is_good(slot) }
  claim every slot: Slot {
    result.is_estimated[slot] == (@report.dates_seen(slot) == 0 and schedule.bids[slot] != paused)
  }

  Outlook {
    days: Day.all.map(day => @forecast(schedule, day)),
    good_hours: @good_hours(),
    is_estimated: List.filled_by(hours_in_week, slot => {
      @report.is_unseen(slot) and schedule.bids[slot] != paused
    }),
  }
}

pub fn Outlook.on(self, day: Day) -> read DayForecast { @days[Int(day)] }

pub fn Outlook.at(self, slot: Slot) -> HourForecast { @on(day_of(slot)).hours[hour_of(slot)] }

pub fn Outlook.total(self) -> Traffic {
  claim result.click_hundredths
    == @days.sum(day => day.hours.sum(hour => hour.served.click_hundredths))
  claim result.cost == @days.sum(day => day.hours.sum(hour => hour.served.cost))
  claim result.sales == @days.sum(day => day.hours.sum(hour => hour.served.sales))

  forecast.total_of(@days.map(day => day.total()))
}

pub fn Outlook.estimated_sales(self) -> Int {
  slots = List.filled_by(hours_in_week, slot => slot)
  slots.sum(slot => if @is_estimated[slot] { @at(slot).served.sales } else { 0 })
}

pub fn Outlook.is_ending_estimated(self, day: Day) -> Bool {
  if @on(day).dry_minute() is some(minute) { return @is_estimated[slot_at(day, minute / 60)] }
  midnight = slot_at(day, 0)
  @is_estimated[midnight..midnight + hours_in_day].has(true)
}

pub fn Outlook.dry_days(self) -> Int {
  claim result == @days.count(day => not day.lasts())

  @days.count(day => day.dry_minute() is not none)
}

// The hour had something to offer, and got none of it, since the earlier hours left it no money.
// If they left exactly none, the ads are still running, and a free hour is served.
pub spec fn Outlook.is_starved(self, slot: Slot) -> Bool {
  (day, hour) = (@days[slot / 24], slot % 24)
  left = day.budget - wanted_cost(day.hours[..hour])
  day.hours[hour].wanted != Traffic {}
    and (left < 0 or (left == 0 and day.hours[hour].wanted.cost > 0))
}

// The good hours that had clicks to get, but came after the money was gone.
pub fn Outlook.missed_hours(self) -> List<Slot> {
  claim every slot: Slot {
    result.has(slot) == (@good_hours.has(slot) and @is_starved(slot))
  }

  claim is_in_time_order(result)

  // A star never marks an hour that gets anything, or one on a day that lasts.
  claim every slot in result {
    @at(slot).served == Traffic {} and not @on(day_of(slot)).lasts()
  }

  @good_hours.filter(slot => @at(slot).is_never_reached() and @at(slot).wanted != Traffic {})
}

pub fn Outlook.missed_sales(self) -> Int { @missed_hours().sum(slot => @at(slot).wanted.sales) }

pub proof fn an_estimate_is_no_evidence(
  campaign: Campaign,
  schedule: Schedule,
  other_setting: UnseenTraffic,
  slot: Slot,
) {
  spec outlook = campaign.outlook(schedule)
  claim if campaign.report.dates_seen(slot) == 0 {
    campaign.is_thin(slot)
      and not outlook.good_hours.has(slot)
      and not outlook.missed_hours().has(slot)
  }

  spec other = Campaign { ..campaign, unseen_traffic: other_setting }
  claim other.pool(slot) == campaign.pool(slot) and other.is_thin(slot) == campaign.is_thin(slot)
  claim other.outlook(schedule).good_hours.has(slot) == outlook.good_hours.has(slot)
}

pub proof fn a_guess_is_shown_as_one(campaign: Campaign, schedule: Schedule, day: Day) {
  spec outlook = campaign.outlook(schedule)
  spec has_live_unseen_hour = any hour in 0..hours_in_day {
    campaign.report.dates_seen(slot_at(day, hour)) == 0 and schedule.at(day, hour) != paused
  }

  spec dries_in_seen_hour = outlook.on(day).dry_minute() is some(minute)
    and campaign.report.dates_seen(slot_at(day, minute / 60)) > 0
  claim outlook.is_ending_estimated(day) == (has_live_unseen_hour and not dries_in_seen_hour)
  claim outlook.estimated_sales() == range_list(0, hours_in_week).sum(slot => {
    if campaign.report.dates_seen(slot) == 0 { outlook.at(slot).served.sales } else { 0 }
  })

  // An hour that's off costs nothing, so a day can't run dry in it.
  if outlook.on(day).dry_minute() is some(minute) { prove schedule.at(day, minute / 60) != paused }

  prove every hour in 0..hours_in_day {
    outlook.is_estimated[slot_at(day, 0) + hour]
      == (campaign.report.dates_seen(slot_at(day, hour)) == 0 and schedule.at(day, hour) != paused)
  }

  prove every slot: Slot {
    schedule.bids[slot] != paused or outlook.at(slot).served.sales == 0
  }
}
