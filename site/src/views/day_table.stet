// The forecast for each day, before and after the painted bids.
import fields
import extra/data_table
import ../plan
import ../results
import ../week { Day }
import ../wording

// The figures that the table sorts by, which are those with the painted bids.
data DayRow { day: Day, spend: Int, clicks: Int, sales: Int, ends: Int }
DayRow is fields.Fields

fn row_for(day: Day) -> DayRow {
  forecast = results.after.on(day)
  total = forecast.total()
  DayRow {
    day,
    spend: total.cost,
    clicks: total.click_hundredths,
    sales: total.sales,
    ends: forecast.dry_minute() else Int.max_value(),
  }
}

pub view DayTable() {
  live columns = [
    data_table.column("day", "Day"),
    data_table.column("ends", "Budget lasts until", numeric: true),
    data_table.column("spend", "Spend", numeric: true),
    data_table.column("clicks", "Clicks", numeric: true),
    data_table.column("sales", "Sales", numeric: true),
  ]
  live rows = Day.all.map(day => row_for(day))
  live table = data_table.table(@rows, row => row.day.name, @columns)

  <section id="days" class="panel">
    <h2>"Before and after, day by day"</h2>
    <data_table.Table table={@table} label="Forecast by day">
      view cell(row, field) { <DayCell day={row.day} field={field}/> }
    </data_table.Table>
  </section>
}

view DayCell(day: Day, field: Str) {
  live before = results.before.on(day).total()
  live after = results.after.on(day).total()

  match field {
    "ends" => <Pair
      was={wording.end_time(results.before, day)}
      now={wording.end_time(results.after, day)}
    />
    "spend" => <Pair was={plan.money(@before.cost)} now={plan.money(@after.cost)}/>
    "clicks" => <Pair was={wording.clicks(@before)} now={wording.clicks(@after)}/>
    "sales" => <Pair was={plan.money(@before.sales)} now={plan.money(@after.sales)}/>
    else => "{day.title}"
  }
}

view Pair(was: Str, now: Str) {
  <span class="pair">
    if was != now { <span class="muted">"{was} →"</span> " " }
    <span>{now}</span>
  </span>
}
