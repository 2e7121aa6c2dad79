// Splits pasted text into rows of cells, and tells the totals and notes from the rest.
import csv

// `reason` is a sentence for the person who pasted the text.
pub data Problem { reason: Text }

// `line` is where the row begins in the text. Its cells are trimmed.
pub data Row { line: Int, cells: List<Text> }

// Blank lines are left out.
pub fn split_rows(text: Str, separator: csv.Separator) -> List<Row> {
  leniency = csv.Leniency { quotes: :allow_stray, trim_around_quotes: true }
  repaired = csv.repair(text, separator, leniency)
  var reader = csv.reader(repaired, separator), rows = List<Row>()
  loop {
    has_row = reader.next() catch error {
      fail Problem {
        reason: "Line {error.line} has a quotation mark or a line break out of place.",
      }
    }

    if not has_row { return rows }
    if reader.row.all(cell => cell.is_blank()) { continue }
    rows.push(Row { line: reader.line, cells: reader.row.map(cell => "{cell.trim()}") })
  }
}

pub fn Row.total_label(self) -> Text? {
  @cells.first_where(cell => {
    label = cell.lower_ascii()
    label.starts_with("total:") or label is "total" | "totals" | "grand total"
  })
}

// The lines below the headings: the rows of figures, the labels of the totals, and the notes.
pub data Body { rows: List<Row>, totals: List<Text>, notes: List<Text> }

pub fn sort_out(lines: [Row]) -> Body {
  (rows, notes) = split_off_notes(lines.filter(row => row.total_label() is none))
  totals = lines.filter_map(row => row.total_label())
  if rows.is_empty() {
    found = if totals.is_empty() { "no rows" } else { "only totals" }
    fail Problem { reason: "There are {found} under the headings." }
  }

  Body { rows, totals, notes }
}

// A line with one filled cell is only a note if it comes after the last row of figures.
fn split_off_notes(take rows: List<Row>) -> (List<Row>, List<Text>) {
  last = rows.find_last_where(row => row.filled_cells().size > 1) else return (rows, [])
  notes = rows[last + 1..].flat_map(row => row.filled_cells())
  rows.truncate(last + 1)
  (rows, notes)
}

fn Row.filled_cells(self) -> List<Text> { @cells.filter(cell => not cell.is_empty()) }

// An unquoted 1,234 splits in two, and would shift every figure after it into the wrong column.
pub fn Row.check_width(self, width: Size) {
  if @cells.size == width { return }
  found = @cells.size.with_noun("cell", "cells")
  fail Problem { reason: "Line {@line} has {found}, but there are {width} headings." }
}

pub fn Row.misread(self, column: Size, expected: Str) -> Problem {
  Problem { reason: "Line {@line}: “{@cells[column].first_bytes(40)}” isn't {expected}." }
}
