// The week's 168 hours, with the point in each day where its budget runs dry.
import ../brush
import ../results
import ../week { Day, Slot, day_of, days_in_week, hour_of, hours_in_day, nearest_slot, slot_at }
import ./budgets { BudgetsHeading, DayBudget }
import ./cell { Cell, Layer }

pub view Grid(layer: Layer) {
  live outlook = if layer == :suggested { results.if_followed } else { results.after }

  <div class="board">
    <div class="hour-labels" aria-hidden="true">
      for hour in 0..hours_in_day { <span>{hour.zero_pad(2)}</span> }
    </div>
    <div class="day-labels" aria-hidden="true">
      for day in Day.all { <span>{day.short}</span> }
    </div>
    <Hours layer={layer}/>
    <BudgetsHeading class="ends-heading"/>
    <div class="day-ends">
      for day in Day.all { <DayBudget day={day} outlook={@outlook}/> }
    </div>
  </div>
}

// A click may wander by this many pixels, which is less than half of the smallest cell.
const click_slack = 8.0

// `x` and `y` say where in the window the pointer went down.
data Press { pointer: Int, x: F64, y: F64, is_drag: Bool = false }

view Hours(layer: Layer) {
  // The press that's painting. Any other pointer is ignored until it lifts.
  var held: Press? = none

  // A press takes what was typed in a field, which may move the grid before this runs. So the hour
  // comes from the element that was hit, and not from the pointer's position.
  fn press(event: PointerEvent, slot: Slot) {
    if event.button != 0 or @held is not none { return }
    @held = Press { pointer: event.id, x: event.client_x, y: event.client_y }
    brush.cancel_stroke()
    brush.move_to(slot)
    brush.begin_stroke()
  }

  fn follow(event: PointerEvent) {
    start = @held else return
    if start.pointer != event.id { return }
    distance = max((event.client_x - start.x).abs(), (event.client_y - start.y).abs())
    if not start.is_drag and distance <= click_slack { return }
    @held = Press { ..start, is_drag: true }
    brush.move_to(slot_under(event))
  }

  fn lift(event: PointerEvent) {
    if @held?.pointer != event.id { return }
    @held = none
    brush.finish_stroke()
  }

  fn abandon() {
    @held = none
    brush.cancel_stroke()
  }

  // With on.pointerdown beside on.pointermove, the grid follows a drag beyond its edges.
  <div
    id="hours"
    role="grid"
    tabindex="0"
    aria-label="Bids by hour"
    aria-multiselectable="true"
    aria-activedescendant="hour-{brush.cursor}"
    on.pointerdown={}
    on.pointermove={follow(event)}
    on.pointerup={lift(event)}
    on.pointercancel={abandon()}
    on.pointerleave={brush.hover(none)}
    on.blur={abandon()}
    on.keydown={press_key(event)}
  >
    for day in Day.all {
      <div role="row">
        for hour in 0..hours_in_day {
          slot = slot_at(day, hour)
          <div class="target" role="none" on.pointerdown={press(event, slot)}>
            <Cell slot={slot} layer={layer}/>
          </div>
        }
      </div>
    }
  </div>
}

fn slot_under(event: PointerEvent) -> Slot {
  (across, down) = (event.x / event.width, event.y / event.height)
  (of_week, of_day) = if is_upright() { (across, down) } else { (down, across) }
  nearest_slot(
    (of_week * F64(days_in_week)).floor().to_int_clamped(),
    (of_day * F64(hours_in_day)).floor().to_int_clamped(),
  )
}

table step_for(key: Str) -> (Int, Int)? {
  "ArrowUp"    => (-1, 0)
  "ArrowDown"  => (1, 0)
  "ArrowLeft"  => (0, -1)
  "ArrowRight" => (0, 1)
  "Home"       => (0, -hours_in_day)
  "End"        => (0, hours_in_day)
  else         => none
}

fn press_key(event: KeyEvent) {
  if event.ctrl or event.meta or event.alt { return }
  match event.key {
    "Escape" => brush.cancel_stroke()
    " " | "Enter" => {
      brush.begin_stroke()
      brush.finish_stroke()
    }
    else => {
      (down, across) = step_for(event.key) else return
      (days, hours) = if is_upright() { (across, down) } else { (down, across) }
      if event.shift { brush.begin_stroke() } else { brush.cancel_stroke() }
      brush.move_to(nearest_slot(Int(day_of(brush.cursor)) + days, hour_of(brush.cursor) + hours))
      Window.scroll_into_view("hour-{brush.cursor}")
    }
  }

  event.prevent_default()
}

// Whether grid.css has turned the grid so that its hours go down.
fn is_upright() -> Bool { Window.matches_media("(max-width: 860px)") }
