// All that a forecast depends on apart from the bids, and the week's outlook under a schedule.
import ./curve { Curve }
import ./evidence { Pool, Pooling, is_below_minimum }
import ./forecast { DayForecast, HourForecast, Traffic }
import ./report { Figure, Report }
import ./schedule { Schedule }
import ./week { Day, Slot, day_of, days_in_week, hour_of, hours_in_week }

pub type Budgets = List<Figure> where it.size == days_in_week

pub data Campaign { report: Report, budgets: Budgets, curve: Curve, pooling: Pooling }

pub fn Campaign.pool(self, slot: Slot) -> Pool { evidence.pool_for(@report, @pooling, slot) }

pub fn Campaign.is_thin(self, slot: Slot) -> Bool { @pool(slot).strength == :thin }

pub fn Campaign.forecast(self, schedule: Schedule, day: Day) -> DayForecast {
  claim result.budget == @budgets[Int(day)] and result.is_for(@report, @curve, schedule, day)

  forecast.of_day(@report, @curve, schedule, day, @budgets[Int(day)])
}

// A good hour returns more than the week does on average, and has the pooled clicks to show it.
// One with no clicks of its own has nothing to offer, however well its neighbors do.
pub fn Campaign.good_hours(self) -> List<Slot> {
  average = @report.average_return() else return []
  var good = List<Slot>()
  for slot in 0..hours_in_week {
    if @report.hours[slot].clicks == 0 { continue }
    if @pool(slot).trusted_return() is some(earned) and earned > average { good.push(slot) }
  }

  good
}

// The schedule with no changes in the hours that have too little evidence for one.
pub fn Campaign.without_unfounded(self, schedule: Schedule) -> Schedule {
  claim every slot, bid in result.bids {
    bid == if is_below_minimum(@report, @pooling, slot) { 0 } else { schedule.bids[slot] }
  }

  Schedule {
    bids: List.filled_by(hours_in_week, slot => if @is_thin(slot) {
      0
    } else {
      schedule.bids[slot]
    }),
  }
}

pub fn Campaign.unfounded_count(self, schedule: Schedule) -> Int {
  schedule.change_count() - @without_unfounded(schedule).change_count()
}

pub data Outlook { days: List<DayForecast>, good_hours: List<Slot> } where days.size == days_in_week

pub fn Campaign.outlook(self, schedule: Schedule) -> Outlook {
  // Forecast spending never exceeds a day's budget by a cent.
  claim every day: Day { result.on(day).total().cost <= @budgets[Int(day)] }

  // Each day has its own budget, figures and bids. DayForecast's claims say how it spends them.
  claim every day: Day {
    result.on(day).budget == @budgets[Int(day)]
      and result.on(day).is_for(@report, @curve, schedule, day)
  }

  Outlook { days: Day.all.map(day => @forecast(schedule, day)), good_hours: @good_hours() }
}

pub fn Outlook.on(self, day: Day) -> read DayForecast { @days[Int(day)] }

pub fn Outlook.at(self, slot: Slot) -> HourForecast { @on(day_of(slot)).hours[hour_of(slot)] }

pub fn Outlook.total(self) -> Traffic {
  claim result.click_hundredths
    == @days.sum(day => day.hours.sum(hour => hour.served.click_hundredths))
  claim result.cost == @days.sum(day => day.hours.sum(hour => hour.served.cost))
  claim result.sales == @days.sum(day => day.hours.sum(hour => hour.served.sales))

  forecast.total_of(@days.map(day => day.total()))
}

pub fn Outlook.dry_days(self) -> Int {
  claim result == @days.count(day => not day.lasts())

  @days.count(day => day.dry_minute() is not none)
}

// The good hours that had clicks to buy, but came after the money was gone.
pub fn Outlook.missed_hours(self) -> List<Slot> {
  @good_hours.filter(slot => @at(slot).is_never_reached() and @at(slot).wanted.cost > 0)
}

pub fn Outlook.missed_sales(self) -> Int { @missed_hours().sum(slot => @at(slot).wanted.sales) }
