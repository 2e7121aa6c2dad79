// Merges a day's most alike ranges until there are few enough for an ad platform to take.
import ./advice { is_cautious, keeps_unseen_hours, may_change }
import ./campaign { Campaign, lower_bids_last_as_long }
import ./evidence { counts_as_thin }
import ./ranges { TimeRange }
import ./schedule { Bid, Schedule, highest_bid, paused }
import ./week { Day, Slot, day_of, hours_in_week, slot_at }

part proofs/simplify

// This is the limit in Google Ads.
pub const max_ranges_a_day = 6

// One bid for the hours of two ranges that are next to each other.
data Merger { first: Slot, last: Slot, bid: Bid }

fn joining(earlier: TimeRange, later: TimeRange, bid: Bid) -> Merger {
  Merger { first: slot_at(earlier.day, earlier.from), last: slot_at(later.day, later.to - 1), bid }
}

// An hour is turned off by leaving it out of the platform's schedule, so it uses up no range.
pub fn is_crowded(schedule: Schedule, day: Day) -> Bool {
  ranges.of_day(schedule, day).count(range => range.bid != paused) > max_ranges_a_day
}

fn lasts_as_long(campaign: Campaign, after: Schedule, before: Schedule, day: Day) -> Bool {
  campaign.forecast(after, day).minutes_funded() >= campaign.forecast(before, day).minutes_funded()
}

spec fn has_thin_hour(campaign: Campaign, range: TimeRange) -> Bool {
  any hour in range.from..range.to {
    counts_as_thin(campaign.report, campaign.pooling, slot_at(range.day, hour))
  }
}

// The lower of two bids never costs more, so the budget only stands in the way if the higher one
// is on a thin hour and can't come down.
spec fn are_kept_apart(
  campaign: Campaign,
  schedule: Schedule,
  earlier: TimeRange,
  later: TimeRange,
) -> Bool {
  (low, high) = if earlier.bid < later.bid { (earlier, later) } else { (later, earlier) }
  raised = merged(schedule, joining(earlier, later, high.bid))
  low.bid == paused
    or (has_thin_hour(campaign, high) and has_thin_hour(campaign, low))
    or (has_thin_hour(campaign, high) and not lasts_as_long(campaign, raised, schedule, low.day))
}

// No two of the day's ranges can merge without changing a thin hour or which hours are off, or
// running dry earlier.
spec fn is_stuck(campaign: Campaign, schedule: Schedule, day: Day) -> Bool {
  found = ranges.of_day(schedule, day)
  every i in 1..found.size { are_kept_apart(campaign, schedule, found[i - 1], found[i]) }
}

spec fn gets_stuck(campaign: Campaign, painted: Schedule, day: Day) -> Bool {
  attempt = merged_down(campaign, painted, day)
  is_crowded(attempt, day) and is_stuck(campaign, attempt, day)
}

// A day stays as it's painted if its thin hours, and those that are off, keep its ranges apart.
pub fn simplified(campaign: Campaign, painted: Schedule) -> Schedule {
  claim is_cautious(campaign, painted, result)
  claim result.stays_off(painted)
  claim keeps_unseen_hours(campaign, painted, result)

  // No hour is turned off, and a day that fits is left alone.
  claim every slot, bid in result.bids { bid != paused or painted.bids[slot] == paused }
  claim every day: Day { is_crowded(painted, day) or result.agrees_on(day, painted) }

  // Any other day fits afterward, unless merging it gets stuck first.
  claim every day: Day {
    not is_crowded(result, day) or gets_stuck(campaign, painted, day)
  }

  // Nobody gives up their bids for a day that the platform still won't take.
  claim every day: Day {
    not is_crowded(result, day) or result.agrees_on(day, painted)
  }

  // No day runs dry any earlier, so one that lasted still does.
  claim every day: Day { lasts_as_long(campaign, result, painted, day) }

  by_day = Day.all.map(day => simplified_day(campaign, painted, day))
  schedule = Schedule {
    bids: List.filled_by(hours_in_week, slot => by_day[Int(day_of(slot))].bids[slot]),
  }

  prove every day: Day {
    ranges.of_day(schedule, day) == ranges.of_day(by_day[Int(day)], day)
  } by {
    ranges.other_days_make_no_difference(schedule, by_day[Int(day)], day)
  }

  prove every day: Day { lasts_as_long(campaign, schedule, by_day[Int(day)], day) } by {
    lower_bids_last_as_long(campaign, schedule, by_day[Int(day)], day)
  }

  schedule
}

pub proof fn a_day_with_no_thin_or_paused_hour_fits(
  campaign: Campaign,
  painted: Schedule,
  day: Day,
) {
  require every slot: Slot { day_of(slot) != day or may_change(campaign, painted, slot) }
  claim not is_crowded(simplified(campaign, painted), day)

  attempt = merged_down(campaign, painted, day)
  prove every range in ranges.of_day(attempt, day) {
    range.bid != paused and not has_thin_hour(campaign, range)
  } by {
    prove every hour in range.from..range.to { may_change(campaign, painted, slot_at(day, hour)) }
    prove attempt.at(day, range.from) == range.bid
    prove may_change(campaign, painted, slot_at(day, range.from))
  }
}

fn simplified_day(campaign: Campaign, painted: Schedule, day: Day) -> Schedule {
  attempt = merged_down(campaign, painted, day)
  if is_crowded(attempt, day) { painted } else { attempt }
}

fn merged_down(campaign: Campaign, painted: Schedule, day: Day) -> Schedule {
  claim is_cautious(campaign, painted, result)
  claim every slot, bid in result.bids {
    bid == painted.bids[slot] or (bid != paused and day_of(slot) == day)
  }

  claim is_crowded(painted, day) or result == painted
  claim not is_crowded(result, day) or is_stuck(campaign, result, day)
  claim lasts_as_long(campaign, result, painted, day)

  var schedule = painted
  while is_crowded(schedule, day) {
    merger = gentlest_merger(campaign, schedule, day) else break
    schedule = merged(schedule, merger)
  }

  schedule
}

fn gentlest_merger(campaign: Campaign, schedule: Schedule, day: Day) -> Merger? {
  claim if result is some(merger) {
    is_allowed(campaign, schedule, merger)
      and day_of(merger.first) == day
      and day_of(merger.last) == day
      and lasts_as_long(campaign, merged(schedule, merger), schedule, day)
  }

  claim if result is none { is_stuck(campaign, schedule, day) }

  found = mergers(campaign, schedule, day)
    .sorted_by(candidate => distortion(campaign, schedule, candidate))
    .first_where(candidate => is_safe(campaign, schedule, day, candidate))

  spec all = ranges.of_day(schedule, day)
  prove every i in 1..all.size {
    found is not none or are_kept_apart(campaign, schedule, all[i - 1], all[i])
  } by {
    neighbors_merge_unless_kept_apart(campaign, schedule, day, all[i - 1], all[i])
  }

  found
}

fn is_safe(campaign: Campaign, schedule: Schedule, day: Day, merger: Merger) -> Bool {
  is_allowed(campaign, schedule, merger)
    and lasts_as_long(campaign, merged(schedule, merger), schedule, day)
}

// Each pair can take its average bid, or the bid of either range, in case that one can't change.
fn mergers(campaign: Campaign, schedule: Schedule, day: Day) -> List<Merger> {
  claim every merger in result { day_of(merger.first) == day and day_of(merger.last) == day }
  spec all = ranges.of_day(schedule, day)
  claim every i in 1..all.size { offers_both_bids(result, all[i - 1], all[i]) }

  day_ranges = ranges.of_day(schedule, day)
  var found = List<Merger>()
  for i in 1..day_ranges.size {
    invariant every done in 1..i {
      offers_both_bids(found, day_ranges[done - 1], day_ranges[done])
    }

    (earlier, later) = (day_ranges[i - 1], day_ranges[i])
    (first, last) = (slot_at(day, earlier.from), slot_at(day, later.to - 1))
    found.push(Merger { first, last, bid: average_bid(campaign, schedule, first, last) })
    found.push(Merger { first, last, bid: earlier.bid })
    found.push(Merger { first, last, bid: later.bid })
  }

  found
}

spec fn offers_both_bids(found: [Merger], earlier: TimeRange, later: TimeRange) -> Bool {
  found.has(joining(earlier, later, earlier.bid)) and found.has(joining(earlier, later, later.bid))
}

fn is_allowed(campaign: Campaign, schedule: Schedule, merger: Merger) -> Bool {
  claim result
    == (merger.bid != paused and every slot in merger.first..=merger.last {
      schedule.bids[slot] == merger.bid or may_change(campaign, schedule, slot)
    })

  for slot in merger.first..=merger.last {
    if schedule.bids[slot] != merger.bid and not may_change(campaign, schedule, slot) {
      return false
    }
  }

  merger.bid != paused
}

fn merged(schedule: Schedule, merger: Merger) -> Schedule {
  Schedule {
    bids: List.filled_by(hours_in_week, slot => {
      if merger.first <= slot <= merger.last { merger.bid } else { schedule.bids[slot] }
    }),
  }
}

// A busy hour counts for more, and one with no clicks still counts for a little.
fn weight(campaign: Campaign, slot: Slot) -> Int { campaign.report.hours[slot].clicks + 1 }

fn average_bid(campaign: Campaign, schedule: Schedule, first: Slot, last: Slot) -> Bid {
  var sum = 0, total_weight = 0
  for slot in first..=last {
    sum += schedule.bids[slot] * weight(campaign, slot)
    total_weight += weight(campaign, slot)
  }

  fives = F64(sum) / F64(total_weight) / 5.0
  fives.round().to_int_clamped(paused / 5, highest_bid / 5) * 5
}

fn distortion(campaign: Campaign, schedule: Schedule, merger: Merger) -> Int {
  var sum = 0
  for slot in merger.first..=merger.last {
    sum += (schedule.bids[slot] - merger.bid).pow(2) * weight(campaign, slot)
  }

  sum
}
