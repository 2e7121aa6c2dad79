// The brush, the hour that it's on, and the stroke that's under way.
import ./advice { deepest_cut }
import ./plan
import ./schedule { Bid, Block, Schedule, highest_bid, paused }
import ./week { Slot, slot_at }

pub const step = 5

// With no bid, pressing an hour only looks at it.
pub var bid: Bid? = -40
pub var cursor: Slot = slot_at(:monday, 20)

// The hour where the stroke began. The cursor is its other corner.
var anchor: Slot? = none

var hovered: Slot? = none

pub live inspected = @hovered else @cursor
pub live stroke = @anchor.map(start => Block { anchor: start, corner: @cursor })

// A stroke shows in the forecast at once, but isn't saved until it's finished.
pub live preview = with_stroke(plan.saved_schedule)

fn with_stroke(saved: Schedule) -> Schedule {
  if @stroke is some(block) and @bid is some(bid) { saved.painted(block, bid) } else { saved }
}

pub fn choose(choice: Bid?) { @bid = choice }

pub fn raise() {
  @bid = ((@bid else 0) + step).clamp(deepest_cut, highest_bid)
}

pub fn lower() {
  lowered = (@bid else 0) - step
  @bid = if lowered < deepest_cut { paused } else { lowered }
}

pub fn hover(slot: Slot?) { @hovered = slot }

pub fn move_to(slot: Slot) {
  @cursor = slot
  @hovered = none
}

pub fn begin_stroke() {
  if @anchor is none and @bid is not none { @anchor = @cursor }
}

pub fn cancel_stroke() { @anchor = none }

pub fn finish_stroke() {
  plan.change_schedule(saved => with_stroke(saved))
  @anchor = none
}
