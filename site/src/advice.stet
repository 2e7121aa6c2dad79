// Suggests bids. An hour's bid follows its pooled return, and then a whole day's bids are scaled
// down together until its budget lasts.
import ./campaign { Campaign }
import ./evidence { is_below_minimum }
import ./forecast { DayForecast, Traffic }
import ./schedule { Bid, Schedule, highest_bid, paused }
import ./week { Day, Slot, day_of, hours_in_week }

// Ad platforms don't take a deeper cut than this, short of turning the ads off.
pub const deepest_cut = -90

// The percentages that a day's bids can be scaled to, from 100 down to 5.
const paces: List<Int> = List.filled_by(96, slowdown => 100 - slowdown)

// Whether the page may propose a new bid here. An hour that someone turned off stays off.
pub fn may_change(campaign: Campaign, schedule: Schedule, slot: Slot) -> Bool {
  spec is_thin = is_below_minimum(campaign.report, campaign.pooling, slot)
  claim result == (not is_thin and schedule.bids[slot] != paused)

  not campaign.is_thin(slot) and schedule.bids[slot] != paused
}

// No bid differs where even the pooled clicks fall below the minimum, or where the ads were off.
pub spec fn is_cautious(campaign: Campaign, before: Schedule, after: Schedule) -> Bool {
  every slot in 0..hours_in_week {
    if is_below_minimum(campaign.report, campaign.pooling, slot) or before.bids[slot] == paused {
      after.bids[slot] == before.bids[slot]
    }
  }
}

// `paces` has the percentage that each day's bids were scaled to, or none if the day was left
// alone.
pub data Advice { schedule: Schedule, paces: List<Int?> }

pub fn suggest(campaign: Campaign, painted: Schedule) -> Advice {
  claim is_cautious(campaign, painted, result.schedule)

  var advice = Advice { schedule: painted, paces: [] }
  for day in Day.all {
    pace = best_pace(campaign, painted, day)
    if pace is some(percent) {
      advice.schedule = paced(campaign, advice.schedule, day, percent)
    }

    advice.paces.push(pace)
  }

  advice
}

// The fastest pace at which the budget lasts until midnight, or else the slowest. It's none if that
// does no better than the painted bids.
fn best_pace(campaign: Campaign, painted: Schedule, day: Day) -> Int? {
  too_fast = paces.partition_point(
    pace => forecast_at(campaign, painted, day, pace).dry_minute() is not none
  )
  pace = paces[min(too_fast, paces.size - 1)]
  suggested = forecast_at(campaign, painted, day, pace).total()
  if is_better(suggested, campaign.forecast(painted, day).total()) { pace } else { none }
}

fn forecast_at(campaign: Campaign, painted: Schedule, day: Day, pace: Int) -> DayForecast {
  campaign.forecast(paced(campaign, painted, day, pace), day)
}

// It's better to sell more, or to spend less without lowering the return.
fn is_better(suggested: Traffic, current: Traffic) -> Bool {
  // Spending nothing has no return to compare, and mustn't pass for a saving if it loses sales.
  if suggested.cost == 0 and suggested.sales < current.sales { return false }

  keeps_return = i128(suggested.sales) * current.cost >= i128(current.sales) * suggested.cost
  suggested.sales > current.sales or (suggested.cost < current.cost and keeps_return)
}

fn paced(campaign: Campaign, schedule: Schedule, day: Day, pace: Int) -> Schedule {
  claim is_cautious(campaign, schedule, result)

  average = campaign.report.average_return() else return schedule
  if average == 0.0 { return schedule }
  Schedule {
    bids: List.filled_by(hours_in_week, slot => {
      if day_of(slot) != day or not may_change(campaign, schedule, slot) {
        return schedule.bids[slot]
      }

      earned = campaign.pool(slot).trusted_return() else return schedule.bids[slot]
      nearest_ten(F64(pace) * earned / average - 100.0)
    }),
  }
}

// Hourly returns are too noisy to justify finer steps.
fn nearest_ten(percent: F64) -> Bid {
  (percent / 10.0).round().to_int_clamped(deepest_cut / 10, highest_bid / 10) * 10
}
