// The brushes, and the buttons that take strokes back.
import icons { Icon }
import ../advice { deepest_cut }
import ../brush
import ../plan
import ../schedule { Bid, Schedule, highest_bid, paused }
import ../wording

const swatches: List<Bid> = [paused, -60, -40, -20, 0, 20, 40, 60]

pub view Toolbar() {
  live slider_bid = max(brush.bid else 0, deepest_cut)

  <div class="toolbar">
    <div class="swatches" role="group" aria-label="Brush">
      for bid in swatches {
        <button
          class="swatch bid-color"
          class.lowered={bid < 0}
          class.paused={bid == paused}
          style.--strength={bid.abs()}
          aria-pressed={brush.bid == bid}
          on.click={brush.choose(bid)}
        >
          {wording.bid(bid)}
        </button>
      }
      <button
        class="swatch"
        aria-label="Look without painting"
        data-tip="Look without painting"
        aria-pressed={brush.bid is none}
        on.click={brush.choose(none)}
      >
        <Icon name={icons.eye}/>
      </button>
    </div>
    <div class="fine">
      <input
        type="range"
        aria-label="Bid change"
        min={deepest_cut}
        max={highest_bid}
        step={brush.step}
        value={@slider_bid}
        on.input={brush.choose(Bid.of(value))}
      />
      <output id="brush">
        <Icon name={icons.paintbrush}/>{brush.bid.map(bid => wording.bid(bid)) else "None"}
      </output>
    </div>
    <div class="history">
      <button
        class="ghost icon"
        aria-label="Undo"
        data-tip="Undo"
        disabled={not plan.can_undo}
        on.click={plan.step_back()}
      >
        <Icon name={icons.undo_2}/>
      </button>
      <button
        class="ghost icon"
        aria-label="Redo"
        data-tip="Redo"
        disabled={not plan.can_redo}
        on.click={plan.step_forward()}
      >
        <Icon name={icons.redo_2}/>
      </button>
      <button
        class="ghost"
        disabled={plan.saved_schedule == Schedule.unchanged()}
        on.click={plan.change_schedule(_ => Schedule.unchanged())}
      >
        "Clear bids"
      </button>
    </div>
  </div>
}
