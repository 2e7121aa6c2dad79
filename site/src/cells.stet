// Reads single cells of a pasted report, as ad platforms and spreadsheets write them.
import ./report { currencies_with_symbols }
import ./week { Day, Hour }

// Takes a day's name in English, or its first three letters or more.
pub fn read_day(cell: Str) -> Day? {
  word = cell.trim().lower_ascii()
  if word.size < 3 { return none }
  Day.all.first_where(day => day.name.starts_with(word))
}

// Takes "14", "14:00" and "2 PM", but no time that's partway through an hour.
pub fn read_hour(cell: Str) -> Hour? {
  text = with_plain_spaces(cell).lower_ascii()
  if text.strip_suffix("am") is some(time) { return hour_of_half_day(time) }
  if text.strip_suffix("pm") is some(time) { return Hour.of(12 + try hour_of_half_day(time)) }
  Hour.of(try whole_hour(text))
}

fn hour_of_half_day(time: Str) -> Hour? {
  hour = try whole_hour(time.trim())
  if 1 <= hour <= 12 { Hour.of(hour % 12) } else { none }
}

fn whole_hour(time: Str) -> Int? {
  (hour, rest) = time.cut(':')
  if (rest else "00") is not "00" | "00:00" { return none }
  hour.parse_digits(10)
}

pub fn with_plain_spaces(cell: Str) -> Text {
  cell.replace("\u{a0}", " ").replace("\u{202f}", " ").trim()
}

pub table Notation | decimal_mark: Ascii | group_mark: Ascii {
  decimal_point    | '.'                 | ','
  decimal_comma    | ','                 | '.'
}

// "1,234" could be in either notation, so the cells that can only be in one decide for them all.
pub fn guess_notation(cells: [Text]) -> Notation? {
  with_point = cells.count(cell => read_hundredths(cell, :decimal_point) is not none)
  with_comma = cells.count(cell => read_hundredths(cell, :decimal_comma) is not none)
  if with_point == with_comma { return none }
  if with_point > with_comma { :decimal_point } else { :decimal_comma }
}

pub fn fits_both_notations(cell: Str) -> Bool {
  Notation.all.all(notation => read_hundredths(cell, notation) is not none)
}

// Reads a figure such as "$1,234.50" or ".50", to the nearest hundredth. A blank or a dash is zero.
pub fn read_hundredths(cell: Str, notation: Notation) -> Int? {
  var text = with_plain_spaces(cell)
  for currency in currencies_with_symbols {
    text = text.trim_prefix(currency.symbol()).trim_suffix(currency.symbol()).trim()
  }

  if text is "" | "-" | "--" | "–" | "—" { return 0 }

  (whole, fraction) = text.cut(notation.decimal_mark)
  decimals = (fraction else "").pad_end(3, '0')
  if not decimals.bytes.all(byte => byte.is_digit()) { return none }
  thousandths = try decimals.first_bytes(3).parse_digits(10)
  group_mark: Ascii = if whole.has(' ') { ' ' } else { notation.group_mark }
  units = if whole.is_empty() and fraction != "" { 0 } else { try read_grouped(whole, group_mark) }
  (try units.checked_mul(100)).checked_add((thousandths + 5) / 10)
}

fn read_grouped(digits: Str, mark: Ascii) -> Int? {
  groups = digits.split(mark).list()
  if groups.size > 1 {
    starts_well = 1 <= groups[0].size <= 3 and not groups[0].starts_with("0")
    if not starts_well or groups[1..].any(group => group.size != 3) { return none }
  }

  groups.join("").parse_digits(10)
}

test "days" {
  expect read_day(each("Tuesday", " TUE", "tues")) == :tuesday
  expect read_day(each("", "t", "2", "Tuesdays")) is none
}

test "hours" {
  expect read_hour(each("14", "14:00", "14:00:00", "2 PM", "2:00pm")) == 14
  expect read_hour(each("0", "00:00", "12 AM")) == 0
  expect read_hour("12pm") == 12
  expect read_hour(each("", "24", "-1", "14:30", "13pm", "0am", "9-17")) is none
}

test "figures" {
  expect read_hundredths(each("$1,234.50", "1234.5", "1234.495"), :decimal_point) == 123_450
  expect read_hundredths(each("1.234,50 €", "1\u{a0}234,5"), :decimal_comma) == 123_450
  expect read_hundredths(each("", " --", "0", " $ - "), :decimal_point) == 0
}

test "a figure needs no zero before its decimal mark, but does need a digit after it" {
  expect read_hundredths(each(".50", ".5", "$.50", ".495"), :decimal_point) == 50
  expect read_hundredths(each(",50", ",5 €"), :decimal_comma) == 50
  expect guess_notation([".500"]) == :decimal_point and guess_notation([",500"]) == :decimal_comma
  cell = each(".", ",", "$.", "-.50", "..5", ".5.0", "₹1,25,000")
  for notation in Notation.all { expect read_hundredths(cell, notation) is none }
}

test "a figure that's negative, malformed or too large isn't guessed at" {
  cell = each("-5", "(5)", "1,23", "0,125", "1.2.3", "1e3", "12€50", "n/a", "999999999999999999")
  expect read_hundredths(cell, :decimal_point) is none
}

test "the only thing that's ignored between digits is a space that groups thousands" {
  (before, after) = ("1".repeat(each(1..5)), "2".repeat(each(1..5)))
  gap = each(" ", "\u{a0}", "\u{202f}", "$", "€", "£", "₹")
  is_grouped = gap is " " | "\u{a0}" | "\u{202f}" and before.size <= 3 and after.size == 3
  cell = "{before}{gap}{after}"
  for notation in Notation.all {
    expect read_hundredths(cell, notation)
      == if is_grouped { "{before}{after}00".to_int() } else { none }
  }

  expect read_hour(cell) is none
}

test "the notation comes from the cells that show it" {
  expect guess_notation(["1,234", "5,20"]) == :decimal_comma
  expect guess_notation(["1,234", "5.20"]) == :decimal_point
  expect guess_notation(["1,234", "5"]) is none
}
