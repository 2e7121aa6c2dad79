// A helper for paste.tests. It writes reports to paste, in the ways that ad platforms and
// spreadsheets do.
import random
import time { Date }
import ../cells { Notation }
import ../report { Currency }
import ../week { Day, Hour }

pub table Separator | text: Str {
  comma             | ","
  semicolon         | ";"
  tab               | "\t"
}

pub type Grouping = ungrouped | marks | spaces | narrow_spaces
pub type Decimals = always | when_needed | with_no_leading_zero
pub type Symbol = before | after | in_a_column | in_the_headings
pub type DayForm = date | month_named_first | month_named_second | title | short
pub type HourForm = number | clock | half_day

pub data Style {
  separator: Separator,
  notation: Notation,
  grouping: Grouping,
  decimals: Decimals,
  currency: Currency,
  symbol: Symbol,
  day_form: DayForm,
  hour_form: HourForm,
  has_title_and_total: Bool,
  has_hourly_totals: Bool,
  // Excel begins a file with a byte order mark, and ends its lines with CR LF.
  is_from_excel: Bool,
  column_order: u16,
}

// `day` counts from a Monday. `cost` and `sales` are in hundredths.
pub data Entry { day: Int, hour: Hour, clicks: Int, cost: Int, sales: Int }

pub fn date_on(day: Int) -> Date {
  Date { year: 2023, month: 12, day: 25 }.plus_days(day) else panic("the day should have a date")
}

pub fn Style.write(self, entries: [Entry], notes: [Text] = []) -> Text {
  var lines = List<Text>()
  if @has_title_and_total { lines.push(@quoted("Hourly report, all campaigns")) }
  code = if @symbol == :in_the_headings { " ({@currency.code()})" } else { "" }
  lines.push(@line([
    "Day",
    "Hour",
    "Clicks",
    "Cost{code}",
    "Sales{code}",
    "Currency code",
    "Campaign",
  ]))
  for entry in entries {
    lines.push(@row(entry, "Shoes; boots, \"new\""))
    if @has_hourly_totals { lines.push(@row(entry, "Total: Campaigns")) }
  }

  if @has_title_and_total {
    lines.push("Total: Account" + "{@separator.text}99".repeat(6))
  }

  // Excel pads a short line to the width of the others.
  padding = @separator.text.repeat(if @is_from_excel { 6 } else { 0 })
  for note in notes { lines.push("{@quoted(note)}{padding}") }

  if @is_from_excel { "\u{feff}{lines.join("\r\n")}\r\n" } else { lines.join("\n") }
}

fn Style.row(self, entry: Entry, campaign: Str) -> Text {
  @line([
    @day(entry.day),
    @hour(entry.hour),
    @whole(entry.clicks),
    @money(entry.cost),
    @money(entry.sales),
    if @placing() == :in_a_column { @currency.code() } else { "" },
    campaign,
  ])
}

fn Style.line(self, texts: [Text]) -> Text {
  var row = texts.map(cell => @quoted(cell)), order = random.new(Int(@column_order))
  order.shuffle(edit row)
  row.join(@separator.text)
}

fn Style.quoted(self, cell: Str) -> Text {
  if not cell.contains(@separator.text) and not cell.has('"') { return cell }
  "\"{cell.replace("\"", "\"\"")}\""
}

fn Style.day(self, day: Int) -> Text {
  date = date_on(day)
  month = time.month_names[date.month - 1]
  name = if day % 2 == 0 { month } else { month.first_bytes(3) }
  match @day_form {
    :date => "{date}"
    :month_named_first => "{name} {date.day}, {date.year}"
    :month_named_second => "{date.day} {name} {date.year}"
    :title => Day.all[day % 7].title
    :short => Day.all[day % 7].short
  }
}

fn Style.hour(self, hour: Hour) -> Text {
  match @hour_form {
    :number => "{hour}"
    :clock => "{hour.zero_pad(2)}:00"
    :half_day => "{(hour + 11) % 12 + 1} {if hour < 12 { "AM" } else { "PM" }}"
  }
}

fn Style.whole(self, number: Int) -> Text {
  number.with_commas().replace(",", match @grouping {
    :ungrouped => ""
    :marks => if @notation == :decimal_point { "," } else { "." }
    :spaces => " "
    :narrow_spaces => "\u{202f}"
  })
}

fn Style.money(self, hundredths: Int) -> Text {
  var figure = @whole(hundredths / 100)
  if @decimals == :with_no_leading_zero and hundredths < 100 { figure.clear() }
  if @decimals != :when_needed or hundredths % 100 != 0 {
    figure.add(if @notation == :decimal_point { "." } else { "," })
    figure.add((hundredths % 100).zero_pad(2))
  }

  match @placing() {
    :before => "{@currency.symbol()}{figure}"
    :after => "{figure}\u{a0}{@currency.symbol()}"
    :in_a_column | :in_the_headings => figure
  }
}

// A currency that has no symbol has to be named by its code.
fn Style.placing(self) -> Symbol {
  if @currency is :other(_) and @symbol is :before | :after { :in_a_column } else { @symbol }
}
