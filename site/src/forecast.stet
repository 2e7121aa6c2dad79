// Spends a day's budget hour by hour, from midnight until the money or the day runs out.
import ./curve { Curve, a_higher_bid_never_loses_clicks }
import ./cutoff { Spending, with_old_budget }
import ./estimate { UnseenTraffic, basis_for }
import ./report { OldBudget, Report }
import ./schedule { Bid, Schedule, paused }
import ./week { Day, Slot, day_of, hours_in_day, slot_at }

part proofs/forecast

pub type Amount = Int where it >= 0

// What an average week gets. Money is in cents, and clicks are in hundredths, since a quiet hour
// may average less than one.
pub data Traffic { click_hundredths: Amount = 0, cost: Amount = 0, sales: Amount = 0 }

pub fn total_of(parts: [Traffic]) -> Traffic {
  claim result.click_hundredths == parts.sum(part => part.click_hundredths)
  claim result.cost == parts.sum(part => part.cost)
  claim result.sales == parts.sum(part => part.sales)

  Traffic {
    click_hundredths: parts.sum(part => part.click_hundredths),
    cost: parts.sum(part => part.cost),
    sales: parts.sum(part => part.sales),
  }
}

// What an hour would get at this bid, if money were no object.
pub fn demand(
  report: Report,
  curve: Curve,
  unseen_traffic: UnseenTraffic,
  slot: Slot,
  bid: Bid,
) -> Traffic {
  claim if bid == paused { result == Traffic {} }
  claim result
    == if report.dates_seen(slot) > 0 {
      seen_demand(report, curve, slot, bid)
    } else {
      estimated_demand(report, curve, unseen_traffic, day_of(slot), bid)
    }

  if not report.is_unseen(slot) { return seen_demand(report, curve, slot, bid) }
  estimated_demand(report, curve, unseen_traffic, day_of(slot), bid)
}

fn seen_demand(report: Report, curve: Curve, slot: Slot, bid: Bid) -> Traffic {
  proved require not report.is_unseen(slot)

  // Clicks and sales follow the curve, and the cost follows the price of a click too. At a bid
  // of 0, the curve gives 1000 for both, so an unchanged hour wants just its average.
  spec own = report.hours[slot]
  spec volume = curve.clicks_per_mille(bid)
  spec scale = 1000 * report.dates_seen(slot)
  claim result.click_hundredths == 100 * own.clicks * volume / scale
  claim result.sales == own.sales * volume / scale
  claim result.cost == own.cost * volume * curve.price_per_mille(bid) / (1000 * scale)

  tally = report.hours[slot]
  response = curve.clicks_per_mille(bid)
  times = report.dates_seen(slot)
  Traffic {
    click_hundredths: tally.clicks * response / 10 / times,
    cost: tally.cost * response * curve.price_per_mille(bid) / 1_000_000 / times,
    sales: tally.sales * response / 1000 / times,
  }
}

fn estimated_demand(
  report: Report,
  curve: Curve,
  unseen_traffic: UnseenTraffic,
  day: Day,
  bid: Bid,
) -> Traffic {
  claim never panics
  claim terminates

  // It's scaled by the setting and moved along the curve, and only then rounded down.
  spec seen = basis_for(report, day)
  spec volume = unseen_traffic * curve.clicks_per_mille(bid)
  spec scale = 100 * 1000 * seen.dates
  claim result.click_hundredths == 100 * seen.clicks * volume / scale
  claim result.sales == seen.sales * volume / scale
  claim result.cost == seen.cost * volume * curve.price_per_mille(bid) / (1000 * scale)

  basis = basis_for(report, day)
  response = i128(unseen_traffic * curve.clicks_per_mille(bid))
  divisor = 100_000 * basis.dates
  Traffic {
    click_hundredths: Int(100 * basis.clicks * response / divisor),
    cost: Int(basis.cost * response * curve.price_per_mille(bid) / (1000 * divisor)),
    sales: Int(basis.sales * response / divisor),
  }
}

pub proof fn an_old_budget_never_lowers_a_seen_hour(
  report: Report,
  spent: [Spending],
  old_budget: OldBudget,
  curve: Curve,
  unseen_traffic: UnseenTraffic,
  slot: Slot,
  bid: Bid,
) {
  require report.cutoff is none

  // A Report's `where` stops this call if it finds more dates for an hour than the report covers.
  require with_old_budget(report, spent, old_budget) returns _

  spec allowed_for = with_old_budget(report, spent, old_budget)
  spec before = demand(report, curve, 100, slot, bid)
  spec after = demand(allowed_for, curve, unseen_traffic, slot, bid)
  claim if allowed_for.dates_seen(slot) > 0 {
    after.click_hundredths >= before.click_hundredths
      and after.cost >= before.cost
      and after.sales >= before.sales
  }

  // If it cuts no date, then neither it nor the setting changes anything.
  claim if every date in spent { date.hours_seen(old_budget) == 24 } {
    not allowed_for.is_unseen(slot) and after == before
  }

  if allowed_for.dates_seen(slot) > 0 {
    fewer_dates_never_want_less(report, allowed_for, curve, slot, bid)
  }
}

// The search for a day's pace relies on this.
pub proof fn a_higher_bid_never_costs_less(
  report: Report,
  curve: Curve,
  unseen_traffic: UnseenTraffic,
  slot: Slot,
  low: Bid,
  high: Bid,
) {
  require low <= high
  claim demand(report, curve, unseen_traffic, slot, low).cost
    <= demand(report, curve, unseen_traffic, slot, high).cost

  a_higher_bid_never_loses_clicks(curve, low, high)
  if report.is_unseen(slot) {
    a_higher_bid_never_costs_less_unseen(report, curve, unseen_traffic, day_of(slot), low, high)
  }
}

// The part of this traffic that the money buys.
fn Traffic.bought_with(self, money: Amount) -> Traffic {
  claim result.cost == min(@cost, money)
  claim if @cost <= money { result == self }

  if @cost <= money { return self }
  Traffic {
    click_hundredths: Int(i128(@click_hundredths) * money / @cost),
    cost: money,
    sales: Int(i128(@sales) * money / @cost),
  }
}

pub data HourForecast { wanted: Traffic, served: Traffic, minutes_live: Int }

pub fn HourForecast.is_never_reached(self) -> Bool { @minutes_live == 0 }

// An hour that gets any money is live for at least a minute, and one that's cut short for under 60.
fn minutes_bought(money: Amount, cost: Amount) -> Int {
  if cost <= money { return 60 }
  if money == 0 { 0 } else { max(1, 60 * money / cost) }
}

// What an hour gets when the earlier hours leave it this much, which is negative if they wanted
// more than the budget. That's all that it wants, or nothing, or the share that the money buys.
pub spec fn HourForecast.is_paid_from(self, left: Int) -> Bool {
  if left >= @wanted.cost { return @served == @wanted and @minutes_live == 60 }
  if left <= 0 { return @served == Traffic {} and @minutes_live == 0 }
  @served.cost == left
    and @served.sales == @wanted.sales * left / @wanted.cost
    and @served.click_hundredths == @wanted.click_hundredths * left / @wanted.cost
    and @minutes_live == max(1, 60 * left / @wanted.cost)
}

pub spec fn wanted_cost(hours: [HourForecast]) -> Int { hours.sum(hour => hour.wanted.cost) }

pub type DayForecast { pub readonly budget: Amount, pub readonly hours: List<HourForecast> }
  claim @hours.sum(hour => hour.served.cost) <= @budget
  // Whatever makes a forecast has to spend in time order, and hold no money back.
  claim every at in 0..@hours.size { @hours[at].is_paid_from(@budget - wanted_cost(@hours[..at])) }
  claim @hours.sum(hour => hour.served.cost) == min(@budget, wanted_cost(@hours))

// DayForecast's own claims say what each hour gets.
pub fn spend(budget: Amount, wanted: [Traffic]) -> DayForecast {
  claim result.budget == budget and result.hours.size == wanted.size
  claim every hour in 0..wanted.size { result.hours[hour].wanted == wanted[hour] }

  var hours = List<HourForecast>(), left = budget, is_dry = false
  for at, traffic in wanted {
    invariant hours.size == at and hours.sum(hour => hour.served.cost) == budget - left
    invariant left == max(0, budget - wanted[..at].sum(hour => hour.cost))
    invariant is_dry == (wanted_cost(hours) > budget)
    invariant wanted_cost(hours) == wanted[..at].sum(hour => hour.cost)
    invariant every done in 0..at {
      hours[done].is_paid_from(budget - wanted_cost(hours[..done]))
    }

    // Once the ads have stopped, even an hour that would have cost nothing gets nothing.
    served = if is_dry { Traffic {} } else { traffic.bought_with(left) }
    minutes_live = if is_dry { 0 } else { minutes_bought(left, traffic.cost) }
    hours.push(HourForecast { wanted: traffic, served, minutes_live })
    is_dry = is_dry or traffic.cost > left
    left -= served.cost
  }

  DayForecast { budget, hours }
}

// Each of the day's hours wants what its own figures, or its estimate, and its own bid call for.
pub spec fn DayForecast.is_for(
  self,
  report: Report,
  curve: Curve,
  unseen_traffic: UnseenTraffic,
  schedule: Schedule,
  day: Day,
) -> Bool {
  @hours.size == hours_in_day and every hour in 0..hours_in_day {
    @hours[hour].wanted == demand(
      report,
      curve,
      unseen_traffic,
      slot_at(day, hour),
      schedule.bids[slot_at(day, hour)],
    )
  }
}

pub fn of_day(
  report: Report,
  curve: Curve,
  unseen_traffic: UnseenTraffic,
  schedule: Schedule,
  day: Day,
  budget: Amount,
) -> DayForecast {
  claim result.total().cost <= budget
  claim result.budget == budget and result.is_for(report, curve, unseen_traffic, schedule, day)

  spend(budget, List.filled_by(hours_in_day, hour => {
    demand(report, curve, unseen_traffic, slot_at(day, hour), schedule.at(day, hour))
  }))
}

pub fn DayForecast.total(self) -> Traffic {
  claim result.cost <= @budget
  claim result.click_hundredths == @hours.sum(hour => hour.served.click_hundredths)
  claim result.cost == @hours.sum(hour => hour.served.cost)
  claim result.sales == @hours.sum(hour => hour.served.sales)

  total_of(@hours.map(hour => hour.served))
}

pub spec fn DayForecast.lasts(self) -> Bool { wanted_cost(@hours) <= @budget }

// Whether the budget covers the earlier hours, and this many of the hour's own minutes.
spec fn DayForecast.pays_until(self, hour: Int, minutes: Int) -> Bool {
  60 * wanted_cost(@hours[..hour]) + minutes * @hours[hour].wanted.cost <= 60 * @budget
}

// The budget pays up to this minute, and not for the next. The one exception is that any money at
// all buys an hour's first minute.
pub spec fn DayForecast.runs_dry_at(self, minute: Int) -> Bool {
  (hour, past) = (minute / 60, minute % 60)
  0 <= minute < 60 * @hours.size
    and not @pays_until(hour, past + 1)
    and (@pays_until(hour, past) or (past == 1 and wanted_cost(@hours[..hour]) < @budget))
}

// The minute of the day when the ads stop for lack of money, or none if they last until midnight.
pub fn DayForecast.dry_minute(self) -> Int? {
  claim (result is none) == @lasts()
  claim if result is some(minute) { @runs_dry_at(minute) }

  hour = try @hours.find_where(hour => hour.minutes_live < 60)
  hour * 60 + @hours[hour].minutes_live
}

pub fn DayForecast.minutes_funded(self) -> Int { @dry_minute() else hours_in_day * 60 }

pub proof fn cheaper_hours_last_as_long(cheap: DayForecast, dear: DayForecast) {
  require cheap.budget == dear.budget
    and cheap.hours.size == hours_in_day
    and dear.hours.size == hours_in_day
  require every hour in 0..hours_in_day {
    cheap.hours[hour].wanted.cost <= dear.hours[hour].wanted.cost
  }

  claim cheap.minutes_funded() >= dear.minutes_funded()

  prove every hour in 0..hours_in_day {
    wanted_cost(cheap.hours[..hour]) <= wanted_cost(dear.hours[..hour])
  }

  prove every hour in 0..hours_in_day {
    cheap.hours[hour].minutes_live >= dear.hours[hour].minutes_live
  }
}

// What has been spent at midnight, at the end of the first hour, and so on.
pub fn DayForecast.running_spend(self) -> List<Int> {
  claim result.size == @hours.size + 1 and result[0] == 0
  claim every at, hour in @hours { result[at + 1] == result[at] + hour.served.cost }
  claim every spent in result { spent <= @budget }

  List.filled_by(@hours.size + 1, end => @hours[..end].sum(hour => hour.served.cost))
}
