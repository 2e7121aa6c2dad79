// Turns pasted text into a report. One bad row refuses it all, since a week with a hole in it would
// give a forecast that looks right and isn't.
import time { Date }
import ./cells
import ./cutoff { Ledger, Spending }
import ./paste/currency { currency_of }
import ./paste/days { count_weekdays, date_order, date_span, day_of_row }
import ./paste/figures { added, notation_of, tally_of }
import ./paste/headings { find_headings, separator_of }
import ./paste/rows { Body, Problem, sort_out, split_rows }
import ./report { Figure, Occurrences, Report }
import ./week { slot_at }

pub data Options {
  // How many weeks the rows add up. It's ignored if they have dates.
  weeks: Occurrences = 1,
  // What a sale is worth in cents, if sales are to be read as a count and not as money.
  sale_value: Figure? = none,
}

// `totals` has the label of each row that was skipped as a total. A campaign's name may look like
// one, so the person has to be told. `notes` has the lines that were skipped below the figures.
pub data Reading {
  report: Report,
  spent: List<Spending>,
  row_count: Int,
  dates: (Date, Date)?,
  totals: List<Text>,
  notes: List<Text>,
}

// Of several faults, the one that's named is the first that these steps come to.
pub fn read(text: Str, options: Options = Options {}) -> Reading fails Problem {
  separator = separator_of(text)
  lines = split_rows(text, separator)

  // A platform's export has a title above its headings, and totals and notes below its rows.
  (headings, headings_at) = find_headings(lines)
  below = lines[headings_at + 1..]
  Body { rows, totals, notes } = sort_out(below)
  columns = headings.columns(rows, options.sale_value is not none)
  for row in rows { row.check_width(headings.width()) }

  // These are settled for the whole report, since one row seldom shows them.
  notation = notation_of(rows, columns, separator)
  order = date_order(rows, columns.day)
  dates = date_span(rows, columns.day, order)
  currency = currency_of(below, headings, columns)

  var report = Report { ..Report.empty(options.weeks), currency }, ledger = Ledger(options.weeks)
  if dates is some((from, to)) { report.days_covered = count_weekdays(from, to) }
  for row in rows {
    hour = cells.read_hour(row.cells[columns.hour])
      else fail row.misread(columns.hour, "an hour from 0 to 23")
    (day, date) = day_of_row(row, columns.day, order)
    tally = tally_of(row, columns, notation, options.sale_value)
    edit total = report.hours[slot_at(day, hour)]
    total = added(total, tally, row)
    ledger.add(day, date, hour, tally.cost)
  }

  Reading { report, spent: ledger.by_date(), row_count: rows.size, dates, totals, notes }
}

// Google Ads writes its "CSV for Excel" in UTF-16.
pub fn decode_file(bytes: [u8]) -> Text? {
  wide = bytes.strip_prefix([0xff, 0xfe]) else return try bytes.utf8()
  Text.from_utf16(wide.chunks(2).filter_map(pair => pair.le16(0)))
}
