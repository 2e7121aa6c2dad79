// The painted grid: a bid change for every hour of the week.
import json { Json }
import ./week { Day, Hour, Slot, day_of, hour_of, hours_in_week, slot_at }

// The lowest bid turns the ads off.
pub const paused = -100
pub const highest_bid = 100

// A change to the usual bid, in percent.
pub type Bid = Int where paused <= it <= highest_bid

pub data Schedule { bids: List<Bid> } where bids.size == hours_in_week
pub Schedule is Json

pub fn Schedule.unchanged() -> Schedule {
  claim every bid in result.bids { bid == 0 }

  Schedule { bids: List.filled(hours_in_week, 0) }
}

pub fn Schedule.at(self, day: Day, hour: Hour) -> Bid {
  // The ranges are claimed to match this, while the grid is painted and drawn by slot.
  claim result == @bids[Int(day) * 24 + hour]

  @bids[slot_at(day, hour)]
}

pub spec fn Schedule.agrees_on(self, day: Day, other: Schedule) -> Bool {
  every slot in 0..hours_in_week { day_of(slot) != day or @bids[slot] == other.bids[slot] }
}

// Each hour that was turned off still is.
pub spec fn Schedule.stays_off(self, before: Schedule) -> Bool {
  every slot in 0..hours_in_week { before.bids[slot] != paused or @bids[slot] == paused }
}

// The rectangle of days and hours that has these two corners, in either order.
pub data Block { anchor: Slot, corner: Slot }

pub fn Block.has(self, slot: Slot) -> Bool {
  is_between(Int(day_of(slot)), Int(day_of(@anchor)), Int(day_of(@corner)))
    and is_between(hour_of(slot), hour_of(@anchor), hour_of(@corner))
}

fn is_between(value: Int, one_end: Int, other_end: Int) -> Bool {
  min(one_end, other_end) <= value <= max(one_end, other_end)
}

pub fn Schedule.painted(self, block: Block, bid: Bid) -> Schedule {
  claim every slot in 0..hours_in_week {
    result.bids[slot] == if block.has(slot) { bid } else { @bids[slot] }
  }

  Schedule {
    bids: List.filled_by(hours_in_week, slot => if block.has(slot) { bid } else { @bids[slot] }),
  }
}

test "a block is painted whichever corner it starts from" {
  block = Block { anchor: slot_at(:wednesday, 9), corner: slot_at(:tuesday, 11) }
  schedule = Schedule.unchanged().painted(block, 20)
  expect schedule.bids.count(bid => bid == 20) == 6
  expect schedule.at(:tuesday, 9) == 20 and schedule.at(:wednesday, 11) == 20
  expect schedule.at(:tuesday, 12) == 0 and schedule.at(:wednesday, 8) == 0
}
