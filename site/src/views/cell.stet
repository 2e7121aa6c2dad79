// One hour of the grid, as each layer shows it.
import ../brush
import ../plan
import ../results
import ../schedule { Bid, paused }
import ../week { Slot }
import ../wording
import ./bid_tag { BidTag }

pub table Layer | label: Str {
  bids          | "Your bids"
  returns       | "Return"
  evidence      | "Evidence"
  suggested     | "Suggested"
}

pub view Cell(slot: Slot, layer: Layer) {
  live painted = brush.preview.bids[slot]
  live pool = plan.campaign.pool(slot)
  live is_thin = @pool.strength == :thin
  live is_unseen = plan.campaign.report.is_unseen(slot)

  // The suggested schedule keeps what's painted on a thin hour, which isn't to recommend it.
  live bid: Bid = match layer {
    :suggested => if @is_thin { 0 } else { results.suggestion.schedule.bids[slot] }
    :bids | :returns | :evidence => @painted
  }

  // Night would hide the colors of the layers that describe the report.
  live minutes_live = match layer {
    :bids => results.after.at(slot).minutes_live
    :suggested => results.if_followed.at(slot).minutes_live
    :returns | :evidence => 60
  }

  live is_missed = match layer {
    :bids => results.missed_hours.has(slot)
    :suggested => results.missed_if_followed.has(slot)
    :returns | :evidence => false
  }

  live figure: Text = match layer {
    :bids | :suggested => wording.short_bid(@bid)
    :returns => @pool.trusted_return().map(earned => wording.short_return(earned)) else ""
    :evidence => wording.short_count(@pool.clicks)
  }

  <div
    id="hour-{slot}"
    role="gridcell"
    aria-label={describe(slot, @painted, @minutes_live, @is_missed, @is_thin, @is_unseen)}
    aria-description={
      if layer == :bids or @figure.is_empty() { none } else { "{layer.label} {@figure}" }
    }
    aria-selected={brush.stroke?.has(slot) else false}
    class="cell bid-color layer-{layer.name} evidence-{@pool.strength.name}"
    class.lowered={@bid < 0}
    class.paused={@bid == paused}
    class.unseen={@is_unseen}
    class.unfounded={plan.campaign.is_unfounded(slot, @painted)}
    class.unreached={@minutes_live == 0}
    class.dusk={0 < @minutes_live < 60}
    class.missed={@is_missed}
    class.current={brush.cursor == slot}
    style.--strength={@bid.abs()}
    style.--worth="{worth(@pool.trusted_return(), results.average_return)}%"
    on.pointerenter={brush.hover(slot)}
  >
    if @minutes_live < 60 {
      <span class="night" style.--dusk="{@minutes_live * 100 / 60}%"></span>
    }
    if layer == :bids {
      <span class="worth"></span>
    } else if @painted != 0 {
      <BidTag class="tag" bid={@painted}>{wording.short_bid(@painted)}</BidTag>
    }
    <span class="figure">{@figure}</span>
  </div>
}

// An hour's return on a scale from 0 to 100, where the week's average is 50.
fn worth(earned: F64?, average: F64?) -> Int {
  (some(hour), some(usual)) = (earned, average) else return 0
  if usual > 0.0 { (50.0 * hour / usual).round().to_int_clamped(0, 100) } else { 0 }
}

fn describe(
  slot: Slot,
  bid: Bid,
  minutes_live: Int,
  is_missed: Bool,
  is_thin: Bool,
  is_unseen: Bool,
) -> Text {
  var text = "{wording.hour(slot)}, {wording.bid(bid)}"
  if is_missed {
    text.add(", a good hour that's never reached")
  } else if minutes_live == 0 {
    text.add(", never reached")
  }

  if is_unseen {
    text.add(", unseen, so its traffic is estimated")
  } else if is_thin {
    text.add(", too few clicks")
  }

  text
}
