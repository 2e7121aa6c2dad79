// The response curve, with points to drag.
import widgets/dialog
import ../curve { Curve, Point, Shape, bid_at, is_movable, max_level, point_count }
import ../plan
import ../wording

const width = 270
const height = 190
const left = 38
const bottom = 168
const point_gap = 27
const plot_height = 160.0

fn x_of(point: Int) -> Int { left + point * point_gap }

fn y_of(level: Int) -> F64 { F64(bottom) - F64(level) * plot_height / F64(max_level) }

fn level_under(event: PointerEvent) -> Int {
  rise = F64(bottom) - event.y * F64(height) / event.height
  (rise * F64(max_level) / plot_height).round().to_int_clamped(0, max_level)
}

live levels = plan.campaign.curve.levels

action choose_shape(shape: Shape) {
  skip if running

  if Shape.all.all(preset => @levels != Curve(preset).levels) {
    is_sure = await dialog.confirm(
      "Replace the curve that you drew?",
      detail: "Undo won't bring it back.",
      accept: "Replace it",
      is_destructive: true,
    )

    if not is_sure { return }
  }

  plan.set_shape(shape)
}

pub view CurveEditor() {
  live share = plan.campaign.curve.price_share

  <section class="panel">
    <h2>"How clicks follow bids"</h2>
    <div class="segmented" role="group" aria-label="Shape">
      for shape in Shape.all {
        <button aria-pressed={@levels == Curve(shape).levels} on.click={choose_shape(shape)}>
          {shape.label}
        </button>
      }
    </div>
    <Plot/>
    <label>
      <span id="price-rule">
        "A 10% higher bid costs " <b>"{(F64(@share) / 10.0).to_fixed(1)}%"</b> " more a click"
      </span>
      <input
        id="price-share"
        type="range"
        min="0"
        max="100"
        step="5"
        value={@share}
        on.input={plan.set_price_share(value)}
      />
    </label>
  </section>
}

view Plot() {
  var held: Point? = none
  live line = List.filled_by(point_count, point => "{x_of(point)},{y_of(@levels[point])}").join(" ")
  right = x_of(point_count - 1)

  <svg
    id="curve"
    viewBox="0 0 {width} {height}"
    role="group"
    aria-label="Clicks at each bid"
    on.pointermove={if @held is some(point) { plan.move_curve_point(point, level_under(event)) }}
    on.pointerup={@held = none}
    on.pointercancel={@held = none}
  >
    for level in 0..=max_level by 50 {
      <line class="rule" x1={left} x2={right} y1={y_of(level)} y2={y_of(level)}/>
      <text x={left - 6} y={y_of(level) + 3.0} text-anchor="end">"{level}%"</text>
    }
    for point in 0..point_count by 2 {
      <text x={x_of(point)} y={bottom + 16} text-anchor="middle">{wording.bid(bid_at(point))}</text>
    }
    <polygon class="area" points="{@line} {right},{bottom}"/>
    <polyline class="line" points={@line}/>
    for point in 0..point_count {
      if is_movable(point) { <Handle point={point} on.grab={@held = point}/> }
    }
  </svg>
}

view Handle(point: Point, on.grab) {
  live level = @levels[point]

  // With an empty on.pointermove beside on.pointerdown, the handle keeps the pointer until it's let
  // go, even outside the plot. Its moves bubble up to the plot, which does the work.
  <g
    class="handle"
    role="slider"
    tabindex="0"
    aria-label="Clicks at {wording.bid(bid_at(point))}"
    aria-orientation="vertical"
    aria-valuemin="0"
    aria-valuemax={max_level}
    aria-valuenow={@level}
    on.pointerdown={if event.button == 0 { on.grab() }}
    on.pointermove={}
    on.keydown.up.prevent={plan.move_curve_point(point, @level + 1)}
    on.keydown.down.prevent={plan.move_curve_point(point, @level - 1)}
  >
    <circle class="reach" cx={x_of(point)} cy={y_of(@level)} r="13"/>
    <circle class="dot" cx={x_of(point)} cy={y_of(@level)} r="5"/>
    <text x={x_of(point)} y={y_of(@level) - 10.0} text-anchor="middle">{@level}</text>
  </g>
}
