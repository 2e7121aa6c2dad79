// One day's spending as it climbs toward its budget, before and after the painted bids.
import ../brush
import ../forecast { DayForecast }
import ../plan
import ../results
import ../week { Day, clock, day_of, hour_of, hours_in_day, slot_at }
import ../wording

const left = 18.0
const hour_width = 16.0
const right = left + hour_width * F64(hours_in_day)
const top = 26.0
const bottom = 226.0

fn x_of(hours: F64) -> F64 { left + hours * hour_width }

// The top of the plot is the budget.
fn y_of(spent: Int, budget: Int) -> F64 {
  bottom - (bottom - top) * F64(spent) / F64(max(budget, 1))
}

// The line reaches the budget at the minute when the money runs out, and is level from there on.
fn line_of(day: DayForecast) -> Text {
  last_hour = F64(day.minutes_funded()) / 60.0
  var points = List<Text>()
  for hour, spent in day.running_spend() {
    points.push(
      "{x_of(min(F64(hour), last_hour)).round_to(1)},{y_of(spent, day.budget).round_to(1)}"
    )
    if F64(hour) >= last_hour { break }
  }

  if day.dry_minute() is not none { points.push("{right},{y_of(day.budget, day.budget)}") }
  points.join(" ")
}

pub view SpendChart() {
  live day = day_of(brush.cursor)

  <section id="spending" class="panel">
    <header>
      <h2>"Where the budget goes"</h2>
      <select
        aria-label="Day to chart"
        value={@day}
        on.change={brush.move_to(slot_at(value, hour_of(brush.cursor)))}
      >
        for choice in Day.all { <option value={choice.name}>{choice.title}</option> }
      </select>
    </header>
    <Plot day={@day}/>
    <ul>
      <li><i class="key-before"></i>"Before, until {wording.end_time(results.before, @day)}"</li>
      <li>
        <i class="key-after"></i>"Your bids, until {wording.end_time(results.after, @day)}"
      </li>
      <li><i class="key-good"></i>"Good hours"</li>
    </ul>
  </section>
}

view Plot(day: Day) {
  live after = results.after.on(day)
  live good_hours = results.after.good_hours.filter(slot => day_of(slot) == day)

  <svg viewBox="0 0 420 248" role="img" aria-label="Spending through {day.title}">
    for slot in @good_hours {
      <rect
        class="good"
        x={x_of(F64(hour_of(slot)))}
        y={top}
        width={hour_width}
        height={bottom - top}
      />
    }
    for hour in 0..=hours_in_day by 6 {
      x = x_of(F64(hour))
      <line class="rule" x1={x} x2={x} y1={top} y2={bottom}/>
      <text x={x} y={bottom + 17.0} text-anchor="middle">{clock(hour)}</text>
    }
    <line class="rule" x1={left} x2={right} y1={bottom} y2={bottom}/>
    <line class="limit" x1={left} x2={right} y1={top} y2={top}/>
    <text class="limit-label" x={left} y={top - 8.0}>"Budget {plan.money(@after.budget)}"</text>
    <polyline class="before" points={line_of(results.before.on(day))}/>
    <polyline class="after" points={line_of(@after)}/>
  </svg>
}
