// Turns pasted text into a report. One bad row refuses it all, since a week with a hole in it would
// give a forecast that looks right and isn't.
import csv
import time { Date }
import ./cells { Notation }
import ./cutoff { Spending }
import ./dates { Order, needs_order, order_shown, read_date }
import ./report { Currency, Figure, Occurrences, Report, Tally, currencies_with_symbols }
import ./week { Day, days_in_week, slot_at }

pub data Options {
  // How many weeks the rows add up. It's ignored if they have dates.
  weeks: Occurrences = 1,
  // What a sale is worth in cents, if sales are to be read as a count and not as money.
  sale_value: Figure? = none,
}

// `totals` has the label of each row that was skipped as a total. A campaign's name may look like
// one, so the person has to be told. `notes` has the lines that were skipped below the figures.
pub data Reading {
  report: Report,
  spent: List<Spending>,
  row_count: Int,
  dates: (Date, Date)?,
  totals: List<Text>,
  notes: List<Text>,
}

// `reason` is a sentence for the person who pasted the text.
pub data Problem { reason: Text }

data Row { line: Int, cells: List<Text> }
data Columns { day: Size, hour: Size, clicks: Size, cost: Size, sales: Size }
data MoneyHeading { name: Text, currency: Currency }

const separators: List<csv.Separator> = [',', ';', '\t', '|']

// The headings that each column may have, with the most fitting first.
const day_names = ["date", "day", "day of the week", "day of week", "weekday"]
const hour_names = ["hour", "hour of the day", "hour of day", "time", "start time"]
const cost_names = ["cost", "costs", "spend", "amount spent"]
const revenue_names = ["conv. value", "conversion value", "revenue", "total sales", "sales"]
const count_names = ["conversions", "conv.", "orders", "purchases", "sales"]
const currency_names = ["currency code", "currency", "account currency", "account currency code"]

pub fn read(text: Str, options: Options = Options {}) -> Reading fails Problem {
  separator = separator_of(text)
  lines = split_rows(text, separator)

  // A platform's export has a title above its headings, and totals and notes below its rows.
  header_at = lines.find_where(row => row.missing_heading() is none) else fail no_headings(lines)
  (rows, notes) = split_off_notes(lines[header_at + 1..].filter(row => row.total_label() is none))
  totals = lines[header_at + 1..].filter_map(row => row.total_label())
  if rows.is_empty() {
    fail Problem {
      reason: "There are {if totals.is_empty() { "no rows" } else { "only totals" }} under the headings.",
    }
  }

  columns = find_columns(lines[header_at], rows, options)
  for row in rows { row.check_width(lines[header_at]) }

  figures = rows.flat_map(row => row.figures(columns))
  notation = cells.guess_notation(figures) else usual_notation(separator, rows, columns)
  order = date_order(rows, columns.day)
  dates = date_span(rows, columns.day, order)
  currency = currency_of(lines[header_at + 1..], lines[header_at], columns)

  var report = Report { ..Report.empty(options.weeks), currency }
  if dates is some((from, to)) { report.days_covered = count_weekdays(from, to) }
  dates_per_row = if dates is none { options.weeks } else { 1 }
  var spent = Map<(Day, Date?), Spending>()
  for row in rows {
    hour = cells.read_hour(row.cells[columns.hour])
      else fail row.misread(columns.hour, "an hour from 0 to 23")
    (day, date) = row.day(columns.day, order)
    tally = row.tally(columns, notation, options)
    edit total = report.hours[slot_at(day, hour)]
    total = added(total, tally) else fail row.too_large()
    if tally.cost == 0 { continue }

    edit spending = spent.get_or_insert((day, date), Spending {
      day,
      dates: dates_per_row,
      cost: 0,
      last_hour: hour,
    })

    spending.cost += tally.cost
    spending.last_hour = max(spending.last_hour, hour)
  }

  Reading { report, spent: spent.values(), row_count: rows.size, dates, totals, notes }
}

// Google Ads writes its "CSV for Excel" in UTF-16.
pub fn decode_file(bytes: [u8]) -> Text? {
  wide = bytes.strip_prefix([0xff, 0xfe]) else return try bytes.utf8()
  Text.from_utf16(wide.chunks(2).filter_map(pair => pair.le16(0)))
}

// The headings decide if they can, since the lines below may have more commas than separators.
fn separator_of(text: Str) -> csv.Separator {
  for line in text.lines() {
    if not line.lower_ascii().contains("clicks") { continue }
    separator = csv.guess_separator(line)

    // A quoted cell may go on to the next line, so a line that fails by itself isn't a fault.
    rows = split_rows(line, separator) catch _ { continue }
    if rows.any(row => row.missing_heading() is none) { return separator }
  }

  // The report will likely be refused, and the reason has to be about its headings, not a title.
  guesses = separators.filter(separator => text.has(separator)).filter_map(separator => {
    lines = split_rows(text, separator) catch _ { return none }
    (separator, (try likeliest_headings(lines)).rank())
  })

  guesses.max_by(guess => guess.1)?.0 else csv.guess_separator(text)
}

// Any line that lacks one of these three is a title, or else headings that won't do.
fn Row.missing_heading(self) -> Str? {
  if not @has_column(day_names) and not @has_column(["start date"]) { return "Day or Date" }
  if not @has_column(hour_names) { return "Hour" }
  if @has_column(["clicks"]) { none } else { "Clicks" }
}

fn no_headings(lines: [Row]) -> Problem {
  if likeliest_headings(lines) is some(guess) and guess.row.missing_heading() is some(title) {
    return no_column(title)
  }

  Problem { reason: "Start with a row of headings: Day, Hour, Clicks, Cost and Sales." }
}

// A line that may have been meant as the headings, and how many of the five it has.
data Candidate { row: Row, is_above_figures: Bool, known: Int }

fn Candidate.rank(self) -> (Bool, Int, Int) { (@is_above_figures, @known, @row.line) }

fn likeliest_headings(lines: [Row]) -> Candidate? {
  wanted: [[Str]] = [day_names, hour_names, ["clicks"], cost_names, revenue_names]
  var candidates = List<Candidate>()
  for at, row in lines {
    if row.has_figures() { continue }
    known = wanted.count(names => row.has_column(names))
    is_above_figures = lines.get(at + 1)?.has_figures() else false
    if known > 0 { candidates.push(Candidate { row, is_above_figures, known }) }
  }

  candidates.max_by(candidate => candidate.rank())
}

// One number by itself may be a title's, such as a year.
fn Row.has_figures(self) -> Bool {
  @cells.count(cell => {
    cell.bytes.any(byte => byte.is_digit())
      and not cell.bytes.any(byte => byte is 'a'..='z' | 'A'..='Z')
  }) > 1
}

fn split_rows(text: Str, separator: csv.Separator) -> List<Row> {
  leniency = csv.Leniency { quotes: :allow_stray, trim_around_quotes: true }
  repaired = csv.repair(text, separator, leniency)
  var reader = csv.reader(repaired, separator), rows = List<Row>()
  loop {
    has_row = reader.next() catch error {
      fail Problem {
        reason: "Line {error.line} has a quotation mark or a line break out of place.",
      }
    }

    if not has_row { return rows }
    if reader.row.all(cell => cell.is_blank()) { continue }
    rows.push(Row { line: reader.line, cells: reader.row.map(cell => "{cell.trim()}") })
  }
}

fn is_named(heading: Str, name: Str) -> Bool {
  heading.equals_no_case_ascii(name) or money_heading(heading)?.name == name
}

// The first column for each name, in the order of the names.
fn Row.columns_named(self, names: [Str]) -> List<Size> {
  names.filter_map(name => @cells.find_where(cell => is_named(cell, name)))
}

fn Row.every_column_named(self, names: [Str]) -> List<Size> {
  columns = List<Size>.filled_by(@cells.size, at => at)
  columns.filter(at => names.any(name => is_named(@cells[at], name)))
}

fn Row.has_column(self, names: [Str]) -> Bool { not @columns_named(names).is_empty() }

// Takes "Cost (USD)". Only a well-known code may be in lowercase, since "(net)" is no currency.
fn money_heading(cell: Str) -> MoneyHeading? {
  (before, some(code)) = (try cell.strip_suffix(")")).cut_last('(') else return none
  name = before.trim().lower_ascii()
  if not cost_names.has(name) and not revenue_names.has(name) { return none }
  currency = try Currency.from_code(code.upper_ascii())
  if currency is :other(capitals) and capitals != code { return none }
  MoneyHeading { name, currency }
}

fn Row.total_label(self) -> Text? {
  @cells.first_where(cell => {
    label = cell.lower_ascii()
    label.starts_with("total:") or label is "total" | "totals" | "grand total"
  })
}

// A line with one filled cell is only a note if it comes after the last row of figures.
fn split_off_notes(take rows: List<Row>) -> (List<Row>, List<Text>) {
  last = rows.find_last_where(row => row.filled_cells().size > 1) else return (rows, [])
  notes = rows[last + 1..].flat_map(row => row.filled_cells())
  rows.truncate(last + 1)
  (rows, notes)
}

fn Row.filled_cells(self) -> List<Text> { @cells.filter(cell => not cell.is_empty()) }

fn find_columns(header: Row, rows: [Row], options: Options) -> Columns {
  // If the dates are in a form that can't be read, a column of weekdays beside them will do. A
  // start date is the last resort, since beside another day it's the campaign's and not the row's.
  readable_day = header.columns_named(day_names).first_where(column => gives_days(rows, column))
  own_day = readable_day else header.columns_named(day_names).first()

  Columns {
    day: own_day else header.column(["start date"], "Day or Date"),
    hour: header.column(hour_names, "Hour"),
    clicks: header.column(["clicks"], "Clicks"),
    cost: header.column(cost_names, "Cost or Spend"),
    sales: sales_column(header, options),
  }
}

fn sales_column(header: Row, options: Options) -> Size {
  if options.sale_value is not none { return header.column(count_names, "Sales or Conversions") }
  if not header.has_column(revenue_names) and header.has_column(count_names) {
    fail Problem { reason: "This report counts its sales, so enter the value of one sale." }
  }

  header.column(revenue_names, "Sales or Revenue")
}

fn Row.column(self, names: [Str], title: Str) -> Size {
  @columns_named(names).first() else fail no_column(title)
}

fn no_column(title: Str) -> Problem { Problem { reason: "There's no column headed {title}." } }

// An unquoted 1,234 splits in two, and would shift every figure after it into the wrong column.
fn Row.check_width(self, header: Row) {
  if @cells.size == header.cells.size { return }
  found = @cells.size.with_noun("cell", "cells")
  fail Problem { reason: "Line {@line} has {found}, but there are {header.cells.size} headings." }
}

// If no figure shows the notation, the separator suggests one. That's too little to go on for
// reading 1.250 as one and a quarter, since it more likely means a thousand times as much.
fn usual_notation(separator: csv.Separator, rows: [Row], columns: Columns) -> Notation {
  notation: Notation = if separator == ';' { :decimal_comma } else { :decimal_point }
  for row in rows {
    for column in [columns.clicks, columns.cost, columns.sales] {
      if row.cells[column].has(notation.decimal_mark)
          and cells.fits_both_notations(row.cells[column]) {
        fail row.misread(column, "clearly thousands or decimals, so give the amounts two decimals")
      }
    }
  }

  notation
}

// The rows' widths haven't been checked yet, so a cell may be missing.
fn gives_days(rows: [Row], column: Size) -> Bool {
  written: List<Text> = rows.map(row => row.cells.get(column) else "")
  order = order_shown(written)
  if order is none and written.any(cell => needs_order(cell)) { return false }
  day_in(written[0], order) is not none
}

// It's none if no date needs one.
fn date_order(rows: [Row], column: Size) -> Order? {
  if order_shown(rows.map(row => row.cells[column])) is some(order) { return order }
  unclear = try rows.first_where(row => needs_order(row.cells[column]))
  fail Problem {
    reason: "Line {unclear.line} has “{unclear.cells[column]}”, but the dates don't settle whether "
      + "the day or the month comes first. Write them like 2027-01-31 or 31 Jan 2027.",
  }
}

fn day_in(cell: Str, order: Order?) -> (Day, Date?)? {
  if read_date(cell, order) is some(date) {
    (Day.all[date.weekday() - 1], date)
  } else {
    (try cells.read_day(cell), none)
  }
}

fn Row.day(self, column: Size, order: Order?) -> (Day, Date?) {
  day_in(@cells[column], order)
    else fail @misread(column, "a weekday, or a date such as 2027-01-31")
}

fn Row.figures(self, columns: Columns) -> List<Text> {
  [columns.clicks, columns.cost, columns.sales].map(at => @cells[at])
}

fn Row.tally(self, columns: Columns, notation: Notation, options: Options) -> Tally {
  clicks = @figure(columns.clicks, notation)
  if clicks % 100 != 0 { fail @misread(columns.clicks, "a whole number of clicks") }

  var sales = @figure(columns.sales, notation)
  if options.sale_value is some(value) {
    hundredths = sales.checked_mul(value) else fail @too_large()
    sales = Figure.of(hundredths / 100) else fail @too_large()
  }

  Tally { clicks: clicks / 100, cost: @figure(columns.cost, notation), sales }
}

fn Row.figure(self, column: Size, notation: Notation) -> Figure {
  hundredths = cells.read_hundredths(@cells[column], notation)
    else fail @misread(column, "a number that's zero or more")
  Figure.of(hundredths) else fail @too_large()
}

fn Row.misread(self, column: Size, expected: Str) -> Problem {
  Problem { reason: "Line {@line}: “{@cells[column].first_bytes(40)}” isn't {expected}." }
}

fn Row.too_large(self) -> Problem {
  Problem { reason: "Line {@line} makes an hour's figures too large to forecast." }
}

fn added(one: Tally, other: Tally) -> Tally? {
  Tally {
    clicks: try Figure.of(one.clicks + other.clicks),
    cost: try Figure.of(one.cost + other.cost),
    sales: try Figure.of(one.sales + other.sales),
  }
}

fn date_span(rows: [Row], column: Size, order: Order?) -> (Date, Date)? {
  dates = rows.filter_map(row => read_date(row.cells[column], order))
  if 0 < dates.size < rows.size {
    if rows.first_where(row => read_date(row.cells[column], order) is none) is some(row) {
      fail row.misread(column, "a date, as the other rows have")
    }
  }

  (try dates.min(), try dates.max())
}

// A date with no rows still counts, since platforms leave out the hours when nothing happened.
fn count_weekdays(from: Date, to: Date) -> List<Occurrences> {
  days = time.days_between(from, to) + 1
  List.filled_by(days_in_week, index => {
    days_until_first = (index + 1 - from.weekday()).floor_mod(days_in_week)
    max(1, (days - days_until_first).ceil_div(days_in_week))
  })
}

// Some reports put a symbol on each amount, and others name the currency by its code.
fn currency_of(lines: [Row], header: Row, columns: Columns) -> Currency {
  // An hour's row counts even if it's skipped as a total, since that may be a campaign's name.
  rows = lines.filter(row => {
    row.cells.size == header.cells.size and cells.read_hour(row.cells[columns.hour]) is not none
  })

  named = named_currency(rows, header)
  amounts = header.with_namesakes([columns.clicks, columns.cost, columns.sales])
  check_marks_agree(rows, row => row.symbols(amounts).map(currency => "{currency.symbol()}"))

  // The symbols agree, so one row that has any stands for them all.
  if rows.first_where(row => not row.symbols(amounts).is_empty()) is some(marked) {
    shown = marked.symbols(amounts)[0]
    currency = named else return shown
    marked.check_symbol_fits(shown.symbol(), currency)
  }

  named else :dollar
}

// Only the first of two columns with one name is read, but their order mustn't pick the currency.
fn Row.with_namesakes(self, columns: [Size]) -> List<Size> {
  columns.flat_map(at => {
    name = money_heading(@cells[at])?.name else @cells[at].lower_ascii()
    @every_column_named([name])
  })
}

fn named_currency(rows: [Row], header: Row) -> Currency? {
  var named = header.cells.filter_map(cell => money_heading(cell)?.currency)
  if currency_in_columns(rows, header) is some(currency) { named.push(currency) }
  first = try named.first()
  second = named.first_where(currency => currency != first) else return first
  fail Problem {
    reason: "This names both {first.code()} and {second.code()}, but a report has to be in one currency.",
  }
}

fn currency_in_columns(rows: [Row], header: Row) -> Currency? {
  columns = header.every_column_named(currency_names)

  // A word such as "Euro" is no code, but it still has to be the same all down its column. A row of
  // totals may have its label or a dash there.
  for column in columns {
    check_marks_agree(rows, row => {
      if row.cells[column].is_empty() or row.total_label() is not none { return [] }
      [row.cells[column].upper_ascii()]
    })
  }

  check_marks_agree(rows, row => row.currencies(columns).map(currency => "{currency.code()}"))
  filled = try rows.first_where(row => not row.currencies(columns).is_empty())
  filled.currencies(columns).first()
}

fn Row.currencies(self, columns: [Size]) -> List<Currency> {
  columns.filter_map(at => Currency.from_code(@cells[at].upper_ascii()))
}

// Many currencies are written with $, and some with £, so those say little against a code.
fn Row.check_symbol_fits(self, symbol: Str, currency: Currency) {
  is_shared = symbol == "$" or (symbol == "£" and currency is :other(_))
  if is_shared or symbol == currency.symbol() { return }
  fail Problem {
    reason: "Line {@line} has {symbol}, unlike the currency code, but a report has to be in one currency.",
  }
}

// The currencies whose symbols are in these columns.
fn Row.symbols(self, columns: [Size]) -> List<Currency> {
  currencies_with_symbols.filter(currency => {
    columns.any(at => @cells[at].contains(currency.symbol()))
  })
}

fn check_marks_agree(rows: [Row], marks_in: fn(Row) -> List<Text>) {
  var expected = ""
  for row in rows {
    for mark in marks_in(row) {
      if expected.is_empty() { expected = mark }
      if mark == expected { continue }
      fail Problem {
        reason: "Line {row.line} has {mark} after {expected}, but a report has to be in one currency.",
      }
    }
  }
}
