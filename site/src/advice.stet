// Suggests bids. An hour's bid follows its pooled return, and then a whole day's bids are scaled
// down together until its budget lasts, each within the chosen limit. They're only offered if they
// raise the day's profit.
import ./campaign { Campaign }
import ./evidence { Pool, counts_as_thin }
import ./forecast { DayForecast, Traffic }
import ./report { Totals }
import ./schedule { Bid, Schedule, highest_bid, paused }
import ./week { Day, Slot, day_of, days_in_week, hours_in_week, slot_at }

part proofs/advice

// Ad platforms don't take a deeper cut than this, short of turning the ads off.
pub const deepest_cut = -90

const slowest_pace = 5
const fastest_pace = 100

// A percentage that a day's bids can be scaled to.
pub type Pace = Int where slowest_pace <= it <= fastest_pace

// Every pace, with the fastest first.
const paces: List<Pace> =
  List.filled_by(fastest_pace - slowest_pace + 1, slowdown => Pace(fastest_pace - slowdown))

// The percentage of sales that's kept before paying for ads. It's no part of a Campaign, so that
// forecasts, good hours and merging can't depend on it.
pub type Margin = Int where 1 <= it <= 100, "Enter a whole percentage from 1 to 100."

// The largest change to suggest, up or down, in percent. Like the margin, it's no part of a
// Campaign.
pub type Limit = Int
  where 10 <= it <= 100 and it % 10 == 0, "Enter a multiple of 10 from 10 to 100."

// No bid is beyond this.
pub const no_limit = 100

// Whether the page may propose a new bid here. An hour that someone turned off stays off.
pub fn may_change(campaign: Campaign, schedule: Schedule, slot: Slot) -> Bool {
  spec is_thin = counts_as_thin(campaign.report, campaign.pooling, slot)
  claim result == (not is_thin and schedule.bids[slot] != paused)

  not campaign.is_thin(slot) and schedule.bids[slot] != paused
}

// No bid differs where even the pooled clicks fall below the minimum, in an unseen hour, or where
// the ads were off.
pub spec fn is_cautious(campaign: Campaign, before: Schedule, after: Schedule) -> Bool {
  every slot in 0..hours_in_week {
    if counts_as_thin(campaign.report, campaign.pooling, slot) or before.bids[slot] == paused {
      after.bids[slot] == before.bids[slot]
    }
  }
}

pub spec fn keeps_unseen_hours(campaign: Campaign, before: Schedule, after: Schedule) -> Bool {
  every slot: Slot {
    campaign.report.dates_seen(slot) > 0 or after.bids[slot] == before.bids[slot]
  }
}

// It's in hundredths of a cent, so nothing is rounded.
spec fn profit(traffic: Traffic, margin: Margin) -> Int {
  traffic.sales * margin - traffic.cost * 100
}

// The profit is higher, though spending nothing only counts if it loses no sales.
spec fn improves(after: Traffic, before: Traffic, margin: Margin) -> Bool {
  profit(after, margin) > profit(before, margin) and (after.cost > 0 or after.sales >= before.sales)
}

// A day gets its bids at a pace, or is left alone. Either they wouldn't raise its profit, or they'd
// only do so by spending nothing and losing sales.
pub type Verdict = paced(Pace) | no_more_profit | stops_spending

// There's a verdict for each day.
pub data Advice { schedule: Schedule, verdicts: List<Verdict> }

// Each day that has a pace has that pace's bids, and the others have the painted ones.
spec fn Advice.follows_its_paces(
  self,
  campaign: Campaign,
  painted: Schedule,
  limit: Limit,
) -> Bool {
  every slot, bid in painted.bids {
    @schedule.bids[slot]
      == if slot / 24 < @verdicts.size and @verdicts[slot / 24] is :paced(pace) {
        bid_at_pace(campaign, slot, bid, pace, limit)
      } else {
        bid
      }
  }
}

pub fn suggest(campaign: Campaign, painted: Schedule, margin: Margin, limit: Limit) -> Advice {
  claim is_cautious(campaign, painted, result.schedule)
  claim result.schedule.stays_off(painted)
  claim keeps_unseen_hours(campaign, painted, result.schedule)

  // A new bid is one that a platform takes, and never turns the ads off.
  claim every slot, bid in result.schedule.bids {
    bid == painted.bids[slot] or (bid >= deepest_cut and bid % 10 == 0)
  }

  // Every bid that's changed ends up within the limit.
  claim every slot, bid in result.schedule.bids {
    bid == painted.bids[slot] or -limit <= bid <= limit
  }

  claim result.verdicts.size == days_in_week
  claim every day: Day {
    result.verdicts[Int(day)] == verdict_on(campaign, painted, day, margin, limit)
  }

  claim result.follows_its_paces(campaign, painted, limit)

  var advice = Advice { schedule: painted, verdicts: [] }
  for day in Day.all {
    verdict = verdict_on(campaign, painted, day, margin, limit)
    if verdict is :paced(pace) {
      advice.schedule = paced(campaign, advice.schedule, day, pace, limit)
    }

    advice.verdicts.push(verdict)
  }

  advice
}

// What the suggestions do for a day, in terms of the forecasts that the page shows.
pub proof fn a_changed_day_does_better(
  campaign: Campaign,
  painted: Schedule,
  day: Day,
  margin: Margin,
  limit: Limit,
) {
  // This holds whenever `suggest` returns, since it makes this call for every day.
  require verdict_on(campaign, painted, day, margin, limit) returns _

  spec suggested = suggest(campaign, painted, margin, limit).schedule
  spec is_changed = not suggested.agrees_on(day, painted)
  spec before = campaign.forecast(painted, day)
  spec after = campaign.forecast(suggested, day)
  claim if is_changed { improves(after.total(), before.total(), margin) }

  // Any extra spending comes back in extra sales, or it would be a loss whatever the margin.
  spec extra_cost = after.total().cost - before.total().cost
  claim if extra_cost > 0 { after.total().sales - before.total().sales > extra_cost }

  // Whichever way the spending goes, the change leaves more money once the ads are paid for.
  claim if is_changed {
    (after.total().sales - before.total().sales) * margin > extra_cost * 100
  }

  // It lasts, if any pace would let it.
  claim every pace: Pace {
    if is_changed and forecast_at(campaign, painted, day, pace, limit).lasts() { after.lasts() }
  }

  // A day that its lasting pace would improve isn't left alone.
  spec offer =
    forecast_at(campaign, painted, day, lasting_pace(campaign, painted, day, limit), limit)
  claim if improves(offer.total(), before.total(), margin) { after == offer }

  if verdict_on(campaign, painted, day, margin, limit) is :paced(pace) {
    a_day_has_only_its_own_bids(
      campaign,
      suggested,
      paced(campaign, painted, day, pace, limit),
      day,
    )
  }
}

// Nobody has to hunt for large bids on a day that's changed, apart from the flagged and the off.
pub proof fn a_changed_day_is_within_the_limit(
  campaign: Campaign,
  painted: Schedule,
  slot: Slot,
  margin: Margin,
  limit: Limit,
) {
  spec suggested = suggest(campaign, painted, margin, limit).schedule
  claim if not suggested.agrees_on(day_of(slot), painted) and may_change(campaign, painted, slot) {
    -limit <= suggested.bids[slot] <= limit
  }
}

// Pacing and offering only see the limit through these bids, so at 100 it changes no answer.
pub proof fn a_limit_of_100_changes_nothing(
  campaign: Campaign,
  painted: Schedule,
  slot: Slot,
  pace: Pace,
) {
  claim paced(campaign, painted, day_of(slot), pace, 100).bids[slot]
    == unlimited_bid(campaign, slot, painted.bids[slot], pace)
  claim not is_held_back(campaign, painted, slot, 100)
}

fn verdict_on(
  campaign: Campaign,
  painted: Schedule,
  day: Day,
  margin: Margin,
  limit: Limit,
) -> Verdict {
  spec lasting = lasting_pace(campaign, painted, day, limit)
  spec offer = forecast_at(campaign, painted, day, lasting, limit).total()
  spec before = campaign.forecast(painted, day).total()
  claim match result {
    :paced(chosen) => chosen == lasting and improves(offer, before, margin)
    :no_more_profit => profit(offer, margin) <= profit(before, margin)
    :stops_spending => offer.cost == 0 and offer.sales < before.sales
  }

  pace = lasting_pace(campaign, painted, day, limit)
  suggested = forecast_at(campaign, painted, day, pace, limit).total()
  current = campaign.forecast(painted, day).total()
  if is_better(suggested, current, margin) { return :paced(pace) }
  if raises_profit(suggested, current, margin) { :stops_spending } else { :no_more_profit }
}

// Whether the limit altered this hour's bid at its day's pace, even if the day is then left alone.
pub fn is_held_back(campaign: Campaign, painted: Schedule, slot: Slot, limit: Limit) -> Bool {
  spec lasting = lasting_pace(campaign, painted, day_of(slot), limit)
  spec unlimited = unlimited_bid(campaign, slot, painted.bids[slot], lasting)
  claim result == (may_change(campaign, painted, slot) and not (-limit <= unlimited <= limit))

  // This saves searching for the day's pace.
  if not may_change(campaign, painted, slot) { return false }

  day = day_of(slot)
  pace = lasting_pace(campaign, painted, day, limit)
  paced(campaign, painted, day, pace, limit).bids[slot]
    != paced(campaign, painted, day, pace, no_limit).bids[slot]
}

// The fastest pace at which the budget lasts until midnight, or else the slowest.
fn lasting_pace(campaign: Campaign, painted: Schedule, day: Day, limit: Limit) -> Pace {
  claim result == slowest_pace or forecast_at(campaign, painted, day, result, limit).lasts()
  claim every pace: Pace {
    pace <= result or not forecast_at(campaign, painted, day, pace, limit).lasts()
  }

  too_fast = paces.partition_point(
    pace => forecast_at(campaign, painted, day, pace, limit).dry_minute() is not none
  )
  found = paces[min(too_fast, paces.size - 1)]
  prove too_fast == 0 or not forecast_at(campaign, painted, day, paces[too_fast - 1], limit).lasts()
  prove every at, pace in paces { pace == fastest_pace - at }
  prove every pace: Pace {
    pace <= found or not forecast_at(campaign, painted, day, pace, limit).lasts()
  } by {
    if pace > found {
      a_slower_pace_lasts_too(campaign, painted, day, paces[too_fast - 1], pace, limit)
    }
  }

  found
}

fn forecast_at(
  campaign: Campaign,
  painted: Schedule,
  day: Day,
  pace: Pace,
  limit: Limit,
) -> DayForecast {
  campaign.forecast(paced(campaign, painted, day, pace, limit), day)
}

fn is_better(suggested: Traffic, current: Traffic, margin: Margin) -> Bool {
  claim result == improves(suggested, current, margin)

  // Spending nothing mustn't pass for a saving if it loses sales.
  if suggested.cost == 0 and suggested.sales < current.sales { return false }
  raises_profit(suggested, current, margin)
}

fn raises_profit(suggested: Traffic, current: Traffic, margin: Margin) -> Bool {
  (suggested.sales - current.sales) * margin > (suggested.cost - current.cost) * 100
}

// The limit gives way to caution, so a thin hour or one that's off keeps its bid, however large.
spec fn bid_at_pace(campaign: Campaign, slot: Slot, painted: Bid, pace: Pace, limit: Limit) -> Int {
  if painted == paused or counts_as_thin(campaign.report, campaign.pooling, slot) { return painted }
  bid = unlimited_bid(campaign, slot, painted, pace)
  if bid > limit { limit } else if bid < -limit { -limit } else { bid }
}

// An hour's pooled return as a share of the week's, scaled to the pace. The painted bid stays if it
// may not change, or if there are no returns to compare.
spec fn unlimited_bid(campaign: Campaign, slot: Slot, painted: Bid, pace: Pace) -> Int {
  pool = evidence.pool_for(campaign.report, campaign.pooling, slot)
  week_cost = campaign.report.hours.sum(hour => hour.cost)
  week_sales = campaign.report.hours.sum(hour => hour.sales)
  if painted == paused or pool.strength == :thin or pool.cost <= 0 or week_sales <= 0 {
    return painted
  }

  bid_for_level(pace * pool.sales * week_cost, pool.cost * week_sales)
}

// The bid that's nearest to `part / whole` percent of the usual one. A tie takes the larger change.
spec fn bid_for_level(part: Int, whole: Int) -> Int {
  require whole > 0

  if part >= 100 * whole {
    return min(highest_bid, (part - 95 * whole) / (10 * whole) * 10)
  }

  max(deepest_cut, -((105 * whole - part) / (10 * whole) * 10))
}

// What an hour's suggested bid goes by. An hour that's unseen, thin or off may not change. One
// whose pool has no cost, or whose week has no sales, has no returns to compare.
pub type Footing = unseen | thin | off | no_cost | no_sales | pooled_return(Pool)

// `week` has the report's totals, so that they aren't added up again for each hour.
pub fn footing_of(campaign: Campaign, week: Totals, slot: Slot, painted: Bid) -> Footing {
  pool = campaign.pool(slot)
  if pool.strength == :thin {
    return if campaign.report.is_unseen(slot) { :unseen } else { :thin }
  }

  if painted == paused { return :off }
  if pool.cost == 0 { return :no_cost }
  if week.sales == 0 { :no_sales } else { :pooled_return(pool) }
}

fn paced(campaign: Campaign, schedule: Schedule, day: Day, pace: Pace, limit: Limit) -> Schedule {
  claim is_cautious(campaign, schedule, result)
  claim every slot, bid in schedule.bids {
    result.bids[slot]
      == if day_of(slot) == day { bid_at_pace(campaign, slot, bid, pace, limit) } else { bid }
  }

  week = campaign.report.totals()
  Schedule {
    bids: List.filled_by(hours_in_week, slot => {
      painted = schedule.bids[slot]
      if day_of(slot) != day { return painted }
      match footing_of(campaign, week, slot, painted) {
        :unseen | :thin | :off => painted
        :no_cost | :no_sales => painted.clamp(-limit, limit)
        :pooled_return(pool) => {
          bid = nearest_bid(i128(pace) * pool.sales * week.cost, i128(pool.cost) * week.sales)
          bid.clamp(-limit, limit)
        }
      }
    }),
  }
}

// Hourly returns are too noisy to justify steps of less than 10%.
fn nearest_bid(part: i128, whole: i128) -> Bid {
  require whole > 0
  claim result == bid_for_level(part, whole)
  claim result >= deepest_cut and result % 10 == 0
  claim result == deepest_cut or (95 + result) * whole <= part
  claim result == highest_bid or part <= (105 + result) * whole

  change = part - 100 * whole
  size = (change.abs() + 5 * whole) / (10 * whole) * 10
  Int(if change < 0 { max(-size, deepest_cut) } else { min(size, highest_bid) })
}
