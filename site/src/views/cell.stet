// One hour of the grid.
import ../brush
import ../plan
import ../results
import ../schedule { paused }
import ../week { Slot }
import ../wording

pub view Cell(slot: Slot) {
  live bid = brush.preview.bids[slot]
  live minutes_live = results.after.at(slot).minutes_live
  live pool = plan.campaign.pool(slot)
  live is_missed = results.missed_hours.has(slot)
  live reach_note = if @is_missed {
    ", a good hour that's never reached"
  } else if @minutes_live == 0 {
    ", never reached"
  } else {
    ""
  }

  live evidence_note = if @pool.strength == :thin { ", too few clicks" } else { "" }

  <div
    id="hour-{slot}"
    role="gridcell"
    aria-label="{wording.hour(slot)}, {wording.bid(@bid)}{@reach_note}{@evidence_note}"
    aria-selected={brush.stroke?.has(slot) else false}
    class="cell bid-color"
    class.lowered={@bid < 0}
    class.paused={@bid == paused}
    class.thin={@pool.strength == :thin}
    class.unreached={@minutes_live == 0}
    class.dusk={0 < @minutes_live < 60}
    class.missed={@is_missed}
    class.current={brush.cursor == slot}
    style.--strength={@bid.abs()}
  >
    if @minutes_live < 60 {
      <span class="night" style.--dusk="{@minutes_live * 100 / 60}%"></span>
    }
    <span class="figure">{wording.short_bid(@bid)}</span>
  </div>
}
