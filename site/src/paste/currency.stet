// Settles a report's currency. Some reports name it by its code, and others put a symbol on each
// amount. Whatever a report gives has to agree, or its amounts couldn't be added up.
import ../cells
import ../report { Currency, currencies_with_symbols }
import ./headings { Columns, Headings }
import ./rows { Problem, Row }

// A code, a word or a symbol that says what the currency is, and the first line that has it.
data Mark { text: Text, line: Int }

// It's the code's currency, or else the symbol's, or else dollars. `lines` are all those below the
// headings.
pub fn currency_of(lines: [Row], headings: Headings, columns: Columns) -> Currency {
  // An hour's row counts even if it's skipped as a total, since that may be a campaign's name.
  rows = lines.filter(row => {
    row.cells.size == headings.width() and cells.read_hour(row.cells[columns.hour]) is not none
  })

  sources = headings.currency_columns(columns)

  // A word such as "Euro" is no code, but it still has to be the same all down its column.
  for column in sources.codes { _ = only_mark(rows, row => words_in(row, column)) }

  // The codes in the headings and the columns have to be the same.
  var named = headings.currencies
  if only_mark(rows, row => codes_in(row, sources.codes)) is some(code) {
    named.push(Currency.from_code(code.text) else panic("codes_in only gives codes"))
  }

  if named.first_where(currency => currency != named[0]) is some(other) {
    fail mixed("This names both {named[0].code()} and {other.code()}")
  }

  // So do the symbols, and theirs has to suit the code.
  symbol =
    only_mark(rows, row => symbols_in(row, sources.symbols)) else return named.first() else :dollar
  currency = named.first() else with_symbol(symbol.text)
  if not may_stand_for(symbol.text, currency) {
    fail mixed("Line {symbol.line} has {symbol.text}, unlike the currency code")
  }

  currency
}

fn mixed(finding: Str) -> Problem {
  Problem { reason: "{finding}, but a report has to be in one currency." }
}

// The one mark that the rows have, if they have any. A second refuses the report.
fn only_mark(rows: [Row], marks_in: fn(Row) -> List<Text>) -> Mark? {
  var found: Mark? = none
  for row in rows {
    for text in marks_in(row) {
      if found is some(first) {
        if text != first.text { fail mixed("Line {row.line} has {text} after {first.text}") }
      } else {
        found = Mark { text, line: row.line }
      }
    }
  }

  found
}

// A row of totals may have its label or a dash in a column of currencies.
fn words_in(row: Row, column: Size) -> List<Text> {
  if row.cells[column].is_empty() or row.total_label() is not none { return [] }
  [row.cells[column].upper_ascii()]
}

fn codes_in(row: Row, columns: [Size]) -> List<Text> {
  columns
    .map(at => row.cells[at].upper_ascii())
    .filter(word => Currency.from_code(word) is not none)
}

fn symbols_in(row: Row, columns: [Size]) -> List<Text> {
  currencies_with_symbols
    .filter(currency => columns.any(at => row.cells[at].contains(currency.symbol())))
    .map(currency => "{currency.symbol()}")
}

fn with_symbol(symbol: Str) -> Currency {
  currencies_with_symbols.first_where(currency => currency.symbol() == symbol)
    else panic("symbols_in only gives these currencies' symbols")
}

// Many currencies are written with $, and some with £, so those say little against a code.
fn may_stand_for(symbol: Str, currency: Currency) -> Bool {
  symbol == currency.symbol() or symbol == "$" or (symbol == "£" and currency is :other(_))
}
