// Turns pasted text into a report. One bad row refuses it all, since a week with a hole in it would
// give a forecast that looks right and isn't.
import csv
import time { Date }
import ./cells { Notation }
import ./cutoff { Spending }
import ./paste/currency { currency_of }
import ./paste/days { count_weekdays, date_order, date_span, day_of_row }
import ./paste/headings { Columns, find_headings, separator_of }
import ./paste/rows { Problem, Row, split_off_notes, split_rows }
import ./report { Figure, Occurrences, Report, Tally }
import ./week { Day, slot_at }

pub data Options {
  // How many weeks the rows add up. It's ignored if they have dates.
  weeks: Occurrences = 1,
  // What a sale is worth in cents, if sales are to be read as a count and not as money.
  sale_value: Figure? = none,
}

// `totals` has the label of each row that was skipped as a total. A campaign's name may look like
// one, so the person has to be told. `notes` has the lines that were skipped below the figures.
pub data Reading {
  report: Report,
  spent: List<Spending>,
  row_count: Int,
  dates: (Date, Date)?,
  totals: List<Text>,
  notes: List<Text>,
}

pub fn read(text: Str, options: Options = Options {}) -> Reading fails Problem {
  separator = separator_of(text)
  lines = split_rows(text, separator)

  // A platform's export has a title above its headings, and totals and notes below its rows.
  (headings, header_at) = find_headings(lines)
  (rows, notes) = split_off_notes(lines[header_at + 1..].filter(row => row.total_label() is none))
  totals = lines[header_at + 1..].filter_map(row => row.total_label())
  if rows.is_empty() {
    fail Problem {
      reason: "There are {if totals.is_empty() { "no rows" } else { "only totals" }} under the headings.",
    }
  }

  columns = headings.columns(rows, options.sale_value is not none)
  for row in rows { row.check_width(headings.width()) }

  figures = rows.flat_map(row => columns.figures().map(at => row.cells[at]))
  notation = cells.guess_notation(figures) else usual_notation(separator, rows, columns)
  order = date_order(rows, columns.day)
  dates = date_span(rows, columns.day, order)
  currency = currency_of(lines[header_at + 1..], headings, columns)

  var report = Report { ..Report.empty(options.weeks), currency }
  if dates is some((from, to)) { report.days_covered = count_weekdays(from, to) }
  dates_per_row = if dates is none { options.weeks } else { 1 }
  var spent = Map<(Day, Date?), Spending>()
  for row in rows {
    hour = cells.read_hour(row.cells[columns.hour])
      else fail row.misread(columns.hour, "an hour from 0 to 23")
    (day, date) = day_of_row(row, columns.day, order)
    tally = tally_of(row, columns, notation, options)
    edit total = report.hours[slot_at(day, hour)]
    total = added(total, tally) else fail too_large(row)
    if tally.cost == 0 { continue }

    edit spending = spent.get_or_insert((day, date), Spending {
      day,
      dates: dates_per_row,
      cost: 0,
      last_hour: hour,
    })

    spending.cost += tally.cost
    spending.last_hour = max(spending.last_hour, hour)
  }

  Reading { report, spent: spent.values(), row_count: rows.size, dates, totals, notes }
}

// Google Ads writes its "CSV for Excel" in UTF-16.
pub fn decode_file(bytes: [u8]) -> Text? {
  wide = bytes.strip_prefix([0xff, 0xfe]) else return try bytes.utf8()
  Text.from_utf16(wide.chunks(2).filter_map(pair => pair.le16(0)))
}

// If no figure shows the notation, the separator suggests one. That's too little to go on for
// reading 1.250 as one and a quarter, since it more likely means a thousand times as much.
fn usual_notation(separator: csv.Separator, rows: [Row], columns: Columns) -> Notation {
  notation: Notation = if separator == ';' { :decimal_comma } else { :decimal_point }
  for row in rows {
    for column in columns.figures() {
      if row.cells[column].has(notation.decimal_mark)
          and cells.fits_both_notations(row.cells[column]) {
        fail row.misread(column, "clearly thousands or decimals, so give the amounts two decimals")
      }
    }
  }

  notation
}

fn tally_of(row: Row, columns: Columns, notation: Notation, options: Options) -> Tally {
  clicks = figure_of(row, columns.clicks, notation)
  if clicks % 100 != 0 { fail row.misread(columns.clicks, "a whole number of clicks") }

  var sales = figure_of(row, columns.sales, notation)
  if options.sale_value is some(value) {
    hundredths = sales.checked_mul(value) else fail too_large(row)
    sales = Figure.of(hundredths / 100) else fail too_large(row)
  }

  Tally { clicks: clicks / 100, cost: figure_of(row, columns.cost, notation), sales }
}

fn figure_of(row: Row, column: Size, notation: Notation) -> Figure {
  hundredths = cells.read_hundredths(row.cells[column], notation)
    else fail row.misread(column, "a number that's zero or more")
  Figure.of(hundredths) else fail too_large(row)
}

fn too_large(row: Row) -> Problem {
  Problem { reason: "Line {row.line} makes an hour's figures too large to forecast." }
}

fn added(one: Tally, other: Tally) -> Tally? {
  Tally {
    clicks: try Figure.of(one.clicks + other.clicks),
    cost: try Figure.of(one.cost + other.cost),
    sales: try Figure.of(one.sales + other.sales),
  }
}
