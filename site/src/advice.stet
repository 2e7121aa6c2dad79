// Suggests bids. An hour's bid follows its pooled return, and then a whole day's bids are scaled
// down together for as long as that makes its budget buy more sales.
import ./campaign { Campaign }
import ./evidence { is_below_minimum }
import ./forecast { Traffic }
import ./schedule { Bid, Schedule, highest_bid, paused }
import ./week { Day, Slot, day_of, hours_in_week }

// Ad platforms don't take a deeper cut than this, short of turning the ads off.
pub const deepest_cut = -90

// Whether the page may propose a new bid here. An hour that someone turned off stays off.
pub fn may_change(campaign: Campaign, schedule: Schedule, slot: Slot) -> Bool {
  spec is_thin = is_below_minimum(campaign.report, campaign.pooling, slot)
  claim result == (not is_thin and schedule.bids[slot] != paused)

  campaign.pool(slot).strength != :thin and schedule.bids[slot] != paused
}

// No bid differs where even the pooled clicks fall below the minimum, or where the ads were off.
pub spec fn is_cautious(campaign: Campaign, before: Schedule, after: Schedule) -> Bool {
  every slot in 0..hours_in_week {
    if is_below_minimum(campaign.report, campaign.pooling, slot) or before.bids[slot] == paused {
      after.bids[slot] == before.bids[slot]
    }
  }
}

// `paces` has the percentage that each day's bids were scaled to, or none if the day was left
// alone.
pub data Advice { schedule: Schedule, paces: List<Int?> }

pub fn suggest(campaign: Campaign, painted: Schedule) -> Advice {
  claim is_cautious(campaign, painted, result.schedule)

  var advice = Advice { schedule: painted, paces: [] }
  for day in Day.all {
    pace = best_pace(campaign, painted, day)
    if pace is some(percent) {
      advice.schedule = paced(campaign, advice.schedule, day, percent)
    }

    advice.paces.push(pace)
  }

  advice
}

// The pace that sells the most, and the fastest of those if several tie. It's none if the painted
// bids already do as well.
fn best_pace(campaign: Campaign, painted: Schedule, day: Day) -> Int? {
  var best = 100, best_total = total_at(campaign, painted, day, 100)
  for slowdown in 5..=90 by 5 {
    total = total_at(campaign, painted, day, 100 - slowdown)
    if total.sales > best_total.sales { (best, best_total) = (100 - slowdown, total) }
  }

  current = campaign.forecast(painted, day).total()
  if best_total.sales > current.sales or best_total.cost < current.cost { best } else { none }
}

fn total_at(campaign: Campaign, painted: Schedule, day: Day, pace: Int) -> Traffic {
  campaign.forecast(paced(campaign, painted, day, pace), day).total()
}

fn paced(campaign: Campaign, schedule: Schedule, day: Day, pace: Int) -> Schedule {
  claim is_cautious(campaign, schedule, result)

  average = campaign.report.average_return() else return schedule
  if average == 0.0 { return schedule }
  Schedule {
    bids: List.filled_by(hours_in_week, slot => {
      if day_of(slot) != day or not may_change(campaign, schedule, slot) {
        return schedule.bids[slot]
      }

      earned = campaign.pool(slot).trusted_return() else return schedule.bids[slot]
      nearest_ten(F64(pace) * earned / average - 100.0)
    }),
  }
}

// Hourly returns are too noisy to justify finer steps.
fn nearest_ten(percent: F64) -> Bid {
  (percent / 10.0).round().to_int_clamped(deepest_cut / 10, highest_bid / 10) * 10
}
