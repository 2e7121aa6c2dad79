// Reads the column that says which day each row is for, whether it has dates or weekdays.
import time { Date }
import ../cells
import ../dates { Order, needs_order, order_shown, read_date }
import ../report { Occurrences }
import ../week { Day, days_in_week }
import ./rows { Problem, Row }

// The rows' widths haven't been checked yet, so a cell may be missing.
pub fn gives_days(rows: [Row], column: Size) -> Bool {
  written: List<Text> = rows.map(row => row.cells.get(column) else "")
  order = order_shown(written)
  if order is none and written.any(cell => needs_order(cell)) { return false }
  day_in(written[0], order) is not none
}

// It's none if no date needs one.
pub fn date_order(rows: [Row], column: Size) -> Order? {
  if order_shown(rows.map(row => row.cells[column])) is some(order) { return order }
  unclear = try rows.first_where(row => needs_order(row.cells[column]))
  fail Problem {
    reason: "Line {unclear.line} has “{unclear.cells[column]}”, but the dates don't settle whether "
      + "the day or the month comes first. Write them like 2027-01-31 or 31 Jan 2027.",
  }
}

fn day_in(cell: Str, order: Order?) -> (Day, Date?)? {
  if read_date(cell, order) is some(date) {
    (Day.all[date.weekday() - 1], date)
  } else {
    (try cells.read_day(cell), none)
  }
}

pub fn day_of_row(row: Row, column: Size, order: Order?) -> (Day, Date?) {
  day_in(row.cells[column], order)
    else fail row.misread(column, "a weekday, or a date such as 2027-01-31")
}

pub fn date_span(rows: [Row], column: Size, order: Order?) -> (Date, Date)? {
  dates = rows.filter_map(row => read_date(row.cells[column], order))
  if 0 < dates.size < rows.size {
    if rows.first_where(row => read_date(row.cells[column], order) is none) is some(row) {
      fail row.misread(column, "a date, as the other rows have")
    }
  }

  (try dates.min(), try dates.max())
}

// A date with no rows still counts, since platforms leave out the hours when nothing happened.
pub fn count_weekdays(from: Date, to: Date) -> List<Occurrences> {
  days = time.days_between(from, to) + 1
  List.filled_by(days_in_week, index => {
    days_until_first = (index + 1 - from.weekday()).floor_mod(days_in_week)
    max(1, (days - days_until_first).ceil_div(days_in_week))
  })
}
