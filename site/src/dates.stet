// Reads a report's dates, as ad platforms and spreadsheets write them.
import time { Date }
import ./cells { with_plain_spaces }

// How to read a date such as 12/1/2026.
pub type Order = day_first | month_first

// Only a number over 12 shows the order. There's none if the dates show neither, or both.
pub fn order_shown(cells: [Text]) -> Order? {
  slashed = cells.filter_map(cell => slashed_numbers(cell))
  has_day_first = slashed.any(((first, _, _)) => first > 12)
  has_day_second = slashed.any(((_, second, _)) => second > 12)
  if has_day_first == has_day_second { return none }
  if has_day_first { :day_first } else { :month_first }
}

pub fn needs_order(cell: Str) -> Bool { slashed_numbers(cell) is not none }

// Takes "2026-12-01", "Dec 1, 2026" and "1 December 2026", and "12/1/2026" if it's given an order.
pub fn read_date(cell: Str, order: Order?) -> Date? {
  if Date.parse(cell) is some(date) { return date }
  (first, second, year) = slashed_numbers(cell) else return with_named_month(cell)
  match try order {
    :day_first => Date.of(year, second, first)
    :month_first => Date.of(year, first, second)
  }
}

fn slashed_numbers(cell: Str) -> (Int, Int, Int)? {
  [first, second, year] = cell.split('/').list() else return none
  (try day_or_month(first), try day_or_month(second), try read_year(year))
}

fn with_named_month(cell: Str) -> Date? {
  text = with_plain_spaces(cell)
  [first, second, year] = text.words().list() else return none
  if read_month(first) is some(month) {
    return Date.of(try read_year(year), month, try day_or_month(second.trim_suffix(",")))
  }

  Date.of(try read_year(year), try read_month(second), try day_or_month(first))
}

fn read_month(word: Str) -> Int? {
  1 + (try time.month_names.find_where(name => {
    word.equals_no_case_ascii(name) or word.equals_no_case_ascii(name.first_bytes(3))
  }))
}

fn day_or_month(digits: Str) -> Int? {
  if digits.size <= 2 { digits.parse_digits(10) } else { none }
}

fn read_year(digits: Str) -> Int? {
  if digits.size == 4 { digits.parse_digits(10) } else { none }
}

test "a month is named in full or in three letters" {
  cell = each("Dec 1, 2026", "december 01, 2026", "1 DEC 2026", "1\u{a0}December\u{a0}2026")
  expect read_date(cell, none) == Date { year: 2026, month: 12, day: 1 }
}

test "a date that doesn't exist, or has a short year, isn't guessed at" {
  cell = each(
    "Feb 29, 2027",
    "0 Dec 2026",
    "1 Decem 2026",
    "1 Dec 26",
    "12/1/26",
    "2026/12/1",
    "13/13/2026",
    "/1/2026",
    "+1/1/2026",
  )
  for order in Order.all { expect read_date(cell, order) is none }
}
