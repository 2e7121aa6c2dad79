// Merges a day's most alike ranges until there are few enough for an ad platform to take.
import ./advice { is_cautious, may_change }
import ./campaign { Campaign }
import ./ranges
import ./schedule { Bid, Schedule, highest_bid, paused }
import ./week { Day, Slot, hours_in_week, slot_at }

// This is the limit in Google Ads.
pub const max_ranges_a_day = 6

// One bid for the hours of two ranges that are next to each other.
data Merger { first: Slot, last: Slot, bid: Bid }

pub fn is_crowded(schedule: Schedule, day: Day) -> Bool {
  ranges.of_day(schedule, day).size > max_ranges_a_day
}

// A day can stay crowded, if its thin hours and the hours that are off keep its ranges apart.
pub fn simplified(campaign: Campaign, painted: Schedule) -> Schedule {
  claim is_cautious(campaign, painted, result)

  var schedule = painted
  for day in Day.all {
    while is_crowded(schedule, day) {
      merger = mergers(campaign, schedule, day)
          .filter(candidate => is_allowed(campaign, schedule, candidate))
          .min_by(candidate => distortion(campaign, schedule, candidate))
        else break
      schedule = merged(schedule, merger)
    }
  }

  schedule
}

// Each pair can take its average bid, or the bid of either range, in case that one can't change.
fn mergers(campaign: Campaign, schedule: Schedule, day: Day) -> List<Merger> {
  day_ranges = ranges.of_day(schedule, day)
  var found = List<Merger>()
  for i in 1..day_ranges.size {
    (earlier, later) = (day_ranges[i - 1], day_ranges[i])
    (first, last) = (slot_at(day, earlier.from), slot_at(day, later.to - 1))
    for bid in [average_bid(campaign, schedule, first, last), earlier.bid, later.bid] {
      found.push(Merger { first, last, bid })
    }
  }

  found
}

fn is_allowed(campaign: Campaign, schedule: Schedule, merger: Merger) -> Bool {
  for slot in merger.first..=merger.last {
    if schedule.bids[slot] != merger.bid and not may_change(campaign, schedule, slot) {
      return false
    }
  }

  merger.bid != paused
}

fn merged(schedule: Schedule, merger: Merger) -> Schedule {
  Schedule {
    bids: List.filled_by(hours_in_week, slot => {
      if merger.first <= slot <= merger.last { merger.bid } else { schedule.bids[slot] }
    }),
  }
}

// A busy hour counts for more, and one with no clicks still counts for a little.
fn weight(campaign: Campaign, slot: Slot) -> Int { campaign.report.hours[slot].clicks + 1 }

fn average_bid(campaign: Campaign, schedule: Schedule, first: Slot, last: Slot) -> Bid {
  var sum = 0, total_weight = 0
  for slot in first..=last {
    sum += schedule.bids[slot] * weight(campaign, slot)
    total_weight += weight(campaign, slot)
  }

  fives = F64(sum) / F64(total_weight) / 5.0
  fives.round().to_int_clamped(paused / 5, highest_bid / 5) * 5
}

fn distortion(campaign: Campaign, schedule: Schedule, merger: Merger) -> Int {
  var sum = 0
  for slot in merger.first..=merger.last {
    sum += (schedule.bids[slot] - merger.bid).pow(2) * weight(campaign, slot)
  }

  sum
}
