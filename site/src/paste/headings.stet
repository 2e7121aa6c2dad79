// Finds a report's headings, the separator that they show, and what each column holds.
import csv
import ../report { Currency }
import ./days { gives_days }
import ./rows { Problem, Row, split_rows }

const separators: List<csv.Separator> = [',', ';', '\t', '|']

// The headings that each column may have, with the most fitting first.
const day_names = ["date", "day", "day of the week", "day of week", "weekday"]
const hour_names = ["hour", "hour of the day", "hour of day", "time", "start time"]
const cost_names = ["cost", "costs", "spend", "amount spent"]
const revenue_names = ["conv. value", "conversion value", "revenue", "total sales", "sales"]
const count_names = ["conversions", "conv.", "orders", "purchases", "sales"]
const currency_names = ["currency code", "currency", "account currency", "account currency code"]

// The first line that has every key field is the headings. A report needs the money fields too,
// though a count of sales can stand in for their value.
type Role = key | money | stand_in

// A start date is a last resort, since beside another day it's the campaign's and not the row's.
table Field  | role: Role | title: Str             | names: [Str] | last_resorts: [Str] = [] {
  day        | :key       | "Day or Date"          | day_names    | ["start date"]
  hour       | :key       | "Hour"                 | hour_names
  clicks     | :key       | "Clicks"               | ["clicks"]
  cost       | :money     | "Cost or Spend"        | cost_names
  revenue    | :money     | "Sales or Revenue"     | revenue_names
  sale_count | :stand_in  | "Sales or Conversions" | count_names
}

fn Field.not_found(self) -> Problem { Problem { reason: "There's no column headed {@title}." } }

// A line that's read as headings. "Cost (USD)" is among the names as "cost", and among the
// currencies as the dollar.
pub type Headings { names: List<Text>, pub readonly currencies: List<Currency> }

fn Headings.new(row: Row) -> Headings {
  var headings = Headings { names: [], currencies: [] }
  for cell in row.cells {
    if money_heading(cell) is some((name, currency)) {
      headings.names.push(name)
      headings.currencies.push(currency)
    } else {
      headings.names.push(cell.lower_ascii())
    }
  }

  headings
}

// Takes "Cost (USD)". Only a well-known code may be in lowercase, since "(net)" is no currency.
fn money_heading(cell: Str) -> (Text, Currency)? {
  (before, some(code)) = (try cell.strip_suffix(")")).cut_last('(') else return none
  name = before.trim().lower_ascii()
  if not Field.all.any(field => field.role == :money and field.names.has(name)) { return none }
  currency = try Currency.from_code(code.upper_ascii())
  if currency is :other(capitals) and capitals != code { return none }
  (name, currency)
}

pub fn Headings.width(self) -> Size { @names.size }

// The columns that a field could be read from, best first. Of two with one name, only the first is.
fn Headings.choices_for(self, field: Field) -> List<Size> {
  found: List<Size> = field.names.filter_map(name => @names.find(name))
  if found.is_empty() { field.last_resorts.filter_map(name => @names.find(name)) } else { found }
}

fn Headings.missing_key(self) -> Field? {
  Field.all.first_where(field => field.role == :key and @choices_for(field).is_empty())
}

// The headings, and their position among the lines. Any line above them is a title.
pub fn find_headings(lines: [Row]) -> (Headings, Size) {
  if lines.find_where(are_headings) is some(at) { return (Headings(lines[at]), at) }
  if likeliest_headings(lines) is some(guess) and guess.headings.missing_key() is some(field) {
    fail field.not_found()
  }

  fail Problem { reason: "Start with a row of headings: Day, Hour, Clicks, Cost and Sales." }
}

fn are_headings(row: Row) -> Bool { Headings(row).missing_key() is none }

// A line that may have been meant as the headings, and how many of the usual five it has.
data Candidate { headings: Headings, line: Int, is_above_figures: Bool, known: Int }

fn Candidate.rank(self) -> (Bool, Int, Int) { (@is_above_figures, @known, @line) }

fn likeliest_headings(lines: [Row]) -> Candidate? {
  var candidates = List<Candidate>()
  for at, row in lines {
    if has_figures(row) { continue }
    headings = Headings(row)
    known = Field.all.count(field => {
      field.role != :stand_in and field.names.any(name => headings.names.has(name))
    })

    is_above_figures = lines.get(at + 1) is some(below) and has_figures(below)
    if known > 0 {
      candidates.push(Candidate { headings, line: row.line, is_above_figures, known })
    }
  }

  candidates.max_by(candidate => candidate.rank())
}

// One number by itself may be a title's, such as a year.
fn has_figures(row: Row) -> Bool {
  row.cells.count(cell => {
    cell.bytes.any(byte => byte.is_digit())
      and not cell.bytes.any(byte => byte is 'a'..='z' | 'A'..='Z')
  }) > 1
}

// The headings decide if they can, since the lines below may have more commas than separators.
pub fn separator_of(text: Str) -> csv.Separator {
  for line in text.lines() {
    if not line.lower_ascii().contains("clicks") { continue }
    separator = csv.guess_separator(line)

    // A quoted cell may go on to the next line, so a line that fails by itself isn't a fault.
    rows = split_rows(line, separator) catch _ { continue }
    if rows.any(are_headings) { return separator }
  }

  // The report will likely be refused, and the reason has to be about its headings, not a title.
  guesses = separators.filter(separator => text.has(separator)).filter_map(separator => {
    lines = split_rows(text, separator) catch _ { return none }
    (separator, (try likeliest_headings(lines)).rank())
  })

  guesses.max_by(guess => guess.1)?.0 else csv.guess_separator(text)
}

// The column that each field is read from.
pub data Columns { day: Size, hour: Size, clicks: Size, cost: Size, sales: Size }

pub fn Columns.figures(self) -> List<Size> { [@clicks, @cost, @sales] }

pub fn Headings.columns(self, rows: [Row], counts_sales: Bool) -> Columns {
  // If the dates are in a form that can't be read, a column of weekdays beside them will do.
  days = @choices_for(:day)
  readable = if days.size > 1 { days.first_where(column => gives_days(rows, column)) } else { none }

  Columns {
    day: readable else @required(:day),
    hour: @required(:hour),
    clicks: @required(:clicks),
    cost: @required(:cost),
    sales: if counts_sales { @required(:sale_count) } else { @revenue() },
  }
}

fn Headings.required(self, field: Field) -> Size {
  @choices_for(field).first() else fail field.not_found()
}

fn Headings.revenue(self) -> Size {
  if @choices_for(:revenue).is_empty() and not @choices_for(:sale_count).is_empty() {
    fail Problem { reason: "This report counts its sales, so enter the value of one sale." }
  }

  @required(:revenue)
}

// The columns that may give the currency: those for its code, and those with figures that could
// carry its symbol. A repeated heading counts here, or the columns' order would pick the currency.
pub data CurrencyColumns { codes: List<Size>, symbols: List<Size> }

pub fn Headings.currency_columns(self, columns: Columns) -> CurrencyColumns {
  all = List<Size>.filled_by(@names.size, at => at)
  CurrencyColumns {
    codes: all.filter(at => currency_names.has(@names[at])),
    symbols: all.filter(at => columns.figures().any(figure => @names[figure] == @names[at])),
  }
}
