// Reads each row's clicks, cost and sales, and adds them to its hour's.
import csv
import ../cells { Notation }
import ../report { Figure, Tally }
import ./headings { Columns }
import ./rows { Problem, Row }

pub fn notation_of(rows: [Row], columns: Columns, separator: csv.Separator) -> Notation {
  figures = columns.figures()
  written = rows.flat_map(row => figures.map(at => row.cells[at]))
  cells.guess_notation(written) else usual_notation(separator, rows, columns)
}

// If no figure shows the notation, the separator suggests one. That's too little to go on for
// reading 1.250 as one and a quarter, since it more likely means a thousand times as much.
fn usual_notation(separator: csv.Separator, rows: [Row], columns: Columns) -> Notation {
  notation: Notation = if separator == ';' { :decimal_comma } else { :decimal_point }
  for row in rows {
    for column in columns.figures() {
      if row.cells[column].has(notation.decimal_mark)
          and cells.fits_both_notations(row.cells[column]) {
        fail row.misread(column, "clearly thousands or decimals, so give the amounts two decimals")
      }
    }
  }

  notation
}

// With a `sale_value`, the sales are a count, and each is worth that many cents.
pub fn tally_of(row: Row, columns: Columns, notation: Notation, sale_value: Figure?) -> Tally {
  clicks = figure_of(row, columns.clicks, notation)
  if clicks % 100 != 0 { fail row.misread(columns.clicks, "a whole number of clicks") }

  var sales = figure_of(row, columns.sales, notation)
  if sale_value is some(value) {
    hundredths = sales.checked_mul(value) else fail too_large(row)
    sales = Figure.of(hundredths / 100) else fail too_large(row)
  }

  Tally { clicks: clicks / 100, cost: figure_of(row, columns.cost, notation), sales }
}

fn figure_of(row: Row, column: Size, notation: Notation) -> Figure {
  hundredths = cells.read_hundredths(row.cells[column], notation)
    else fail row.misread(column, "a number that's zero or more")
  Figure.of(hundredths) else fail too_large(row)
}

// The row is named if its tally makes the total too large.
pub fn added(total: Tally, tally: Tally, row: Row) -> Tally {
  Tally {
    clicks: Figure.of(total.clicks + tally.clicks) else fail too_large(row),
    cost: Figure.of(total.cost + tally.cost) else fail too_large(row),
    sales: Figure.of(total.sales + tally.sales) else fail too_large(row),
  }
}

fn too_large(row: Row) -> Problem {
  Problem { reason: "Line {row.line} makes an hour's figures too large to forecast." }
}
