// Suggests bids. An hour's bid follows its pooled return, and then a whole day's bids are scaled
// down together until its budget lasts.
import ./campaign { Campaign }
import ./evidence { is_below_minimum }
import ./forecast { DayForecast, Traffic }
import ./schedule { Bid, Schedule, highest_bid, paused }
import ./week { Day, Slot, day_of, hours_in_week }

// Ad platforms don't take a deeper cut than this, short of turning the ads off.
pub const deepest_cut = -90

// A percentage that a day's bids can be scaled to.
pub type Pace = Int where 5 <= it <= 100

// Every pace, with the fastest first.
const paces: List<Pace> = List.filled_by(96, slowdown => Pace(100 - slowdown))

// Whether the page may propose a new bid here. An hour that someone turned off stays off.
pub fn may_change(campaign: Campaign, schedule: Schedule, slot: Slot) -> Bool {
  spec is_thin = is_below_minimum(campaign.report, campaign.pooling, slot)
  claim result == (not is_thin and schedule.bids[slot] != paused)

  not campaign.is_thin(slot) and schedule.bids[slot] != paused
}

// No bid differs where even the pooled clicks fall below the minimum, or where the ads were off.
pub spec fn is_cautious(campaign: Campaign, before: Schedule, after: Schedule) -> Bool {
  every slot in 0..hours_in_week {
    if is_below_minimum(campaign.report, campaign.pooling, slot) or before.bids[slot] == paused {
      after.bids[slot] == before.bids[slot]
    }
  }
}

// `paces` has the percentage that each day's bids were scaled to, or none if the day was left
// alone.
pub data Advice { schedule: Schedule, paces: List<Pace?> }

pub fn suggest(campaign: Campaign, painted: Schedule) -> Advice {
  claim is_cautious(campaign, painted, result.schedule)

  var advice = Advice { schedule: painted, paces: [] }
  for day in Day.all {
    pace = best_pace(campaign, painted, day)
    if pace is some(percent) {
      advice.schedule = paced(campaign, advice.schedule, day, percent)
    }

    advice.paces.push(pace)
  }

  advice
}

// The fastest pace at which the budget lasts until midnight, or else the slowest. It's none if that
// does no better than the painted bids.
fn best_pace(campaign: Campaign, painted: Schedule, day: Day) -> Pace? {
  too_fast = paces.partition_point(
    pace => forecast_at(campaign, painted, day, pace).dry_minute() is not none
  )
  pace = paces[min(too_fast, paces.size - 1)]
  suggested = forecast_at(campaign, painted, day, pace).total()
  if is_better(suggested, campaign.forecast(painted, day).total()) { pace } else { none }
}

fn forecast_at(campaign: Campaign, painted: Schedule, day: Day, pace: Pace) -> DayForecast {
  campaign.forecast(paced(campaign, painted, day, pace), day)
}

// It's better to sell more, or to spend less without lowering the return.
fn is_better(suggested: Traffic, current: Traffic) -> Bool {
  // Spending nothing has no return to compare, and mustn't pass for a saving if it loses sales.
  if suggested.cost == 0 and suggested.sales < current.sales { return false }

  keeps_return = i128(suggested.sales) * current.cost >= i128(current.sales) * suggested.cost
  suggested.sales > current.sales or (suggested.cost < current.cost and keeps_return)
}

// An hour's pooled return as a share of the week's, scaled to the pace. The painted bid stays if it
// may not change, or if there are no returns to compare.
spec fn bid_at_pace(campaign: Campaign, slot: Slot, painted: Bid, pace: Pace) -> Int {
  pool = evidence.pool_for(campaign.report, campaign.pooling, slot)
  week_cost = campaign.report.hours.sum(hour => hour.cost)
  week_sales = campaign.report.hours.sum(hour => hour.sales)
  if painted == paused or pool.strength == :thin or pool.cost <= 0 or week_sales <= 0 {
    return painted
  }

  bid_for_level(pace * pool.sales * week_cost, pool.cost * week_sales)
}

// The bid that's nearest to `part / whole` percent of the usual one. A tie takes the larger change.
spec fn bid_for_level(part: Int, whole: Int) -> Int {
  require whole > 0

  if part >= 100 * whole {
    return min(highest_bid, (part - 95 * whole) / (10 * whole) * 10)
  }

  max(deepest_cut, -((105 * whole - part) / (10 * whole) * 10))
}

fn paced(campaign: Campaign, schedule: Schedule, day: Day, pace: Pace) -> Schedule {
  claim is_cautious(campaign, schedule, result)
  claim every slot, bid in schedule.bids {
    result.bids[slot]
      == if day_of(slot) == day { bid_at_pace(campaign, slot, bid, pace) } else { bid }
  }

  week_cost = campaign.report.hours.sum(hour => hour.cost)
  week_sales = campaign.report.hours.sum(hour => hour.sales)
  if week_sales == 0 { return schedule }
  Schedule {
    bids: List.filled_by(hours_in_week, slot => {
      if day_of(slot) != day or not may_change(campaign, schedule, slot) {
        return schedule.bids[slot]
      }

      pool = campaign.pool(slot)
      if pool.cost == 0 { return schedule.bids[slot] }
      nearest_bid(i128(pace) * pool.sales * week_cost, i128(pool.cost) * week_sales)
    }),
  }
}

// Hourly returns are too noisy to justify steps of less than 10%.
fn nearest_bid(part: i128, whole: i128) -> Bid {
  require whole > 0
  claim result == bid_for_level(part, whole)
  claim result >= deepest_cut and result % 10 == 0
  claim result == deepest_cut or (95 + result) * whole <= part
  claim result == highest_bid or part <= (105 + result) * whole

  change = part - 100 * whole
  size = (change.abs() + 5 * whole) / (10 * whole) * 10
  Int(if change < 0 { max(-size, deepest_cut) } else { min(size, highest_bid) })
}
