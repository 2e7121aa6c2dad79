import random
import ./paste/report_writer { Entry, Style, Symbol, date_on }
import ./report { Currency, Tally }
import ./week { Day, Hour }
import ./wording

const heading_row = "Day,Hour,Clicks,Cost,Sales\n"

fn refusal(text: Str) -> Text {
  _ = read(text) catch problem { return problem.reason }
  "It was accepted."
}

test "rows for the same hour are added up" {
  reading = read("{heading_row}Tue,3,10,5.50,20\nTuesday,3am,1,0.25,\n", Options { weeks: 4 })
  expect reading.report.hours[27] == Tally { clicks: 11, cost: 575, sales: 2000 }
  expect reading.report.hours.sum(hour => hour.clicks) == 11
  expect reading.row_count == 2 and reading.report.days_covered == [4, 4, 4, 4, 4, 4, 4]
}

test "a platform's export, with a title, other columns and totals" {
  text = """
    Day and hour report
    "January 1, 2027 - January 7, 2027"
    Hour of the day,Day of the week,Currency code,Conversions,Conv. value,Cost,Clicks
    23,Sunday,GBP,2.00,"1,200.00",30.10,"1,001"
    Total: Account,,GBP,2.00,"1,200.00",30.10,"1,001"
    """

  report = read(text).report
  expect report.hours[167] == Tally { clicks: 1001, cost: 3010, sales: 120_000 }
  expect report.currency == :pound
  expect read(text, Options { sale_value: 4550 }).report.hours[167].sales == 9100
}

test "tabs or semicolons, with decimal commas" {
  text = "Report\nDay;Hour;Clicks;Spend;Revenue\r\nMon;0;1.200;3,50 €;1.000,00 €\r\n;;;;\r\n"
  report = read(text.replace(";", each(";", "\t"))).report
  expect report.hours[0] == Tally { clicks: 1200, cost: 350, sales: 100_000 }
  expect report.currency == :euro
}

test "1.250 isn't taken for one and a quarter, unless another figure says so" {
  text = "Day\tHour\tClicks\tCost\tSales\nMon\t0\t90\t80 €\t1.250 €\n"
  expect refusal(text)
    == "Line 2: “1.250 €” isn't clearly thousands or decimals, so give the amounts two decimals."
  expect read(text.replace("80", "80,00")).report.hours[0].sales == 125_000
  expect read(text.replace("80", "80.00")).report.hours[0].sales == 125
  expect read(text.replace("1.250", "1,250")).report.hours[0].sales == 125_000
}

test "dates say how often each weekday is covered, in whatever order they come" {
  reading = read("{heading_row}2027-01-31,1,1,1,1\n2027-01-01,2,7,1,1\n", Options { weeks: 9 })
  expect reading.report.days_covered == [4, 4, 4, 4, 5, 5, 5]
  expect reading.report.hours[slot_at(:friday, 2)].clicks == 7
}

test "weekdays are used if the dates beside them are ambiguous" {
  expect read("Date,{heading_row}1/2/2027,Sat,0,3,1,1").report.hours[120].clicks == 3
}

test "a missing part is named" {
  expect refusal("Mon,0,1,1,1")
    == "Start with a row of headings: Day, Hour, Clicks, Cost and Sales."
  expect refusal(heading_row) == "There are no rows under the headings."
  expect refusal("{heading_row}Total,,1,1,1") == "There are only totals under the headings."
  expect refusal("Day,Hour,Clicks,Sales\nMon,0,1,1") == "There's no column headed Cost or Spend."
  expect refusal("Day,Hour,Clicks,Cost,Orders\nMon,0,1,1,1").contains("enter the value of one sale")
}

test "a title that mentions clicks is skipped" {
  title = each("Clicks, cost and sales by hour", "Clicks", "Sorted by,Clicks")
  reading = read("{title}\nDate,Hour,Clicks,Cost,Sales\n2026-12-07,9,100,50.00,200.00")
  expect reading.row_count == 1 and wording.reading(reading).contains(", $50.00 of cost")
  expect refusal("{title}\nDate,Clicks,Cost,Sales\n2026-12-07,100,50.00,200.00")
    == "There's no column headed Hour."
}

// Each title is made of headings and other words, with any separator, and lacks a day, an hour or
// clicks.
fn titles_from(seed: u32) -> Text {
  var noise = random.new(Int(seed)), titles = ""
  for _ in 0..noise.below(5) {
    var words: List<Text> = [
      ["Date", "Day"][noise.below(2)],
      ["Hour", "Time"][noise.below(2)],
      "Clicks",
    ]
    _ = words.remove(noise.below(3))
    words.extend(["Cost (EUR)", "Sales", "Currency", "Sorted by", "Total", "last week"])
    noise.shuffle(edit words)
    titles.add(words[..=noise.below(words.size)].join([",", ", ", ";", "\t"][noise.below(4)]))
    titles.add(["\n", "\n\n", "\n2026-12-01 to 2026-12-07\n"][noise.below(3)])
  }

  titles
}

test "whatever is above the headings changes nothing" (rows: Rows, style: Style, seed: u32) {
  entries = entries_from(rows, 0, false).map(entry => Entry { ..entry, cost: 150 })
  text = Style { ..style, is_from_excel: false }.write(entries)
  expect read("{titles_from(seed)}{text}") == read(text)
}

test "a refusal names the column that the headings lack, whatever is above them" (
  rows: Rows,
  style: Style,
  seed: u32,
) {
  text = Style { ..style, is_from_excel: false, has_title_and_total: false }.write(
    entries_from(rows, 0, false),
    ["Clicks", "Clicks, cost, hour"],
  )
  for (heading, named) in [
    ("Day", "Day or Date"), ("Hour", "Hour"), ("Clicks", "Clicks"), ("Cost", "Cost or Spend"),
  ] {
    (top, some(rest)) = text.cut('\n') else panic("there should be rows")
    expect refusal("{titles_from(seed)}{top.replace(heading, "Other")}\n{rest}")
      == "There's no column headed {named}."
  }
}

test "a bad row refuses the report, and its line is named" {
  (row, reason) = each(
    ("Mon,24,1,1,1", "Line 4: “24” isn't an hour from 0 to 23."),
    ("Someday,1,1,1,1", "Line 4: “Someday” isn't a weekday, or a date such as 2027-01-31."),
    ("Mon,1,1.5,1,1", "Line 4: “1.5” isn't a whole number of clicks."),
    ("Mon,1,1,-2,1", "Line 4: “-2” isn't a number that's zero or more."),
    ("Mon,1,1,1,234.00,1", "Line 4 has 6 cells, but there are 5 headings."),
    ("Mon,0,1,10000000000,1", "Line 4 makes an hour's figures too large to forecast."),
    ("2027-01-04,1,1,1,1", "Line 2: “Mon” isn't a date, as the other rows have."),
    ("Mon,1,1,\"1,1", "Line 4 has a quotation mark or a line break out of place."),
  )

  expect refusal("{heading_row}Mon,0,1,1,1\n\n{row}") == reason
}

test "a figure that's too large is refused, by itself or times the value of a sale" {
  (sales, sale_value) =
    each((10_000_000_001, 1), (10_000_000_000, 101), (10_000_000_000, 1_000_000_000_000))
  expect read("{heading_row}Mon,0,1,1,{sales}", Options { sale_value }) fails Problem {
    reason: "Line 2 makes an hour's figures too large to forecast.",
  }
}

test "no cells make the reader panic" (rows: List<List<Text>>) {
  _ = refusal(heading_row + rows.map(row => row.join(",")).join("\n"))
}

test "a file may be UTF-8 or UTF-16" {
  expect decode_file("5 €".bytes) == "5 €"
  expect decode_file([0xff, 0xfe, '5', 0, 0xac, 0x20]) == "5€"
}

data Drawn { days_in: u8, hour: Hour, clicks: u16, cost: u32, sales: u16, is_repeated: Bool }
type Rows = List<Drawn> where 1 <= it.size <= 40

fn entries_from(rows: Rows, first_day: Int, is_rounded: Bool) -> List<Entry> {
  rows.flat_map(row => {
    unit = if is_rounded { 100 } else { 1 }
    entry = Entry {
      day: first_day + row.days_in,
      hour: row.hour,
      clicks: row.clicks,
      cost: Int(row.cost) / unit * unit,
      sales: Int(row.sales) * unit,
    }

    List.filled(if row.is_repeated { 2 } else { 1 }, entry)
  })
}

// Thousands are grouped by the separator's usual decimal mark, and no figure gives that away by
// having decimals or a second mark.
fn is_unclear(entries: [Entry], style: Style) -> Bool {
  figures = entries.flat_map(entry => [entry.clicks * 100, entry.cost, entry.sales])
  style.grouping == :marks
    and (style.separator == :semicolon) == (style.notation == :decimal_point)
    and style.decimals == :when_needed
    and figures.all(hundredths => hundredths % 100 == 0 and hundredths / 100 < 1_000_000)
    and figures.any(hundredths => hundredths / 100 >= 1000)
}

test "every figure comes out in its own hour, however the report is written" (
  rows: Rows,
  first_day: u16,
  is_rounded: Bool,
  style: Style,
  sale_value: u16?,
) {
  entries = entries_from(rows, first_day, is_rounded)
  options = Options { sale_value: sale_value.map(value => Figure(value)) }
  if is_unclear(entries, style) {
    expect refusal(style.write(entries)).contains("isn't clearly thousands or decimals")
    return
  }

  reading = read(style.write(entries), options)
  expect reading.row_count == entries.size and reading.report.currency == style.currency
  for slot, tally in reading.report.hours {
    own = entries.filter(entry => entry.day % 7 * 24 + entry.hour == slot)
    expect tally.clicks == own.sum(entry => entry.clicks)
    expect tally.cost == own.sum(entry => entry.cost)
    expect tally.sales == own.sum(entry => entry.sales * (options.sale_value else 100) / 100)
  }
}

test "each weekday counts as often as the calendar has it, or else for the weeks given" (
  rows: Rows,
  first_day: u16,
  style: Style,
  weeks: Occurrences,
) {
  entries = entries_from(rows, first_day, false).map(entry => Entry { ..entry, cost: 150 })
  reading = read(style.write(entries), Options { weeks })
  if style.day_form is :title | :short {
    expect reading.dates is none and reading.report.days_covered == List.filled(7, weeks)
    return
  }

  days = entries.map(entry => entry.day).sorted()
  (from, to) = (days[0], days[days.size - 1])
  var counts = List.filled(7, 0)
  for day in from..=to { counts[day % 7] += 1 }
  expect reading.dates == (date_on(from), date_on(to))
  for weekday, count in counts { expect reading.report.days_covered[weekday] == max(1, count) }
}

test "a campaign's start date isn't taken for the day of its clicks" {
  text = "Start date,{heading_row}2026-03-04,2027-01-04,9,10,1,2\n2026-03-04,2027-01-05,9,20,1,2"
  report = read(text).report
  expect [9, 33].map(slot => report.hours[slot].clicks) == [10, 20]
}

test "a start date or time only counts if no other column says when" {
  day = each("Date", "Day", "Day of the week", "Day of week", "Weekday")
  hour = each("Hour", "Hour of the day", "Hour of day", "Time")
  (start_headings, start) = ("Start date,Start time,Clicks,Cost,Sales", "2026-03-04,00:00,7,1,2")
  expect read("{start_headings}\n{start}").report.hours[slot_at(:wednesday, 0)].clicks == 7

  both = "{start_headings},{day},{hour}\n{start}"
  expect read("{both},Friday,9").report.hours[slot_at(:friday, 9)].clicks == 7
  expect refusal("{both},1/8/2027,9")
    .starts_with("Line 2 has “1/8/2027”, but the dates don't settle")
}

test "an hour's row of totals isn't added to the rows that it totals" {
  text = """
    Day,Hour,Campaign,Clicks,Cost,Sales
    Mon,9,Shoes,60,30,90
    Mon,9,Total: Account,60,30,90
    """

  expect read(text).report.hours[9].clicks == 60
}

test "rupees aren't added to dollars" {
  expect refusal("Currency code,{heading_row}USD,Mon,9,10,1,2\nINR,Mon,9,10,800,2000")
    == "Line 3 has INR after USD, but a report has to be in one currency."
}

test "a report is accepted just when its rows share a currency" (style: Style, other: Currency) {
  plain = Style { ..style, has_title_and_total: false, is_from_excel: false }
  entry = Entry { day: 0, hour: 9, clicks: 1, cost: 150, sales: 250 }

  // The other report loses its headings, so its rows have to give its currency.
  symbol = if style.symbol == :in_the_headings { Symbol.in_a_column } else { style.symbol }
  other_report = Style { ..plain, currency: other, symbol }.write([entry])
  other_rows = other_report.cut('\n').1 else ""
  outcome = refusal("{plain.write([entry])}\n{other_rows}")

  // Rows with $ or £ and no code can't be told from those of a currency such as CAD or EGP.
  pair = [style.currency, other]
  look_alike = symbol != :in_a_column
    and pair.any(one => one is :other(_))
    and pair.any(one => one is :dollar | :pound)
  is_one_currency = other == style.currency or look_alike
  expect outcome.ends_with(if is_one_currency { "accepted." } else { "one currency." })
}

test "rupees aren't added to yen, or shown as them" {
  expect refusal("Currency code,{heading_row},Mon,9,10,₹1,₹2\nJPY,Mon,9,10,800,2000")
    == "Line 2 has ₹, unlike the currency code, but a report has to be in one currency."
}

test "a campaign's name may have quotation marks, which a spreadsheet copies as they are" {
  name = each(`27" monitors`, `"Chef" knives`)
  text = "Campaign,{heading_row}{name},Mon,9,10,1,2".replace(",", "\t")
  expect read(text).report.hours[9] == Tally { clicks: 10, cost: 100, sales: 200 }
}

type Capital = u8 where 'A' <= it <= 'Z'

test "amounts are shown in the currency that the report names, whichever row names it" (
  letters: (Capital, Capital, Capital),
  is_lowercase: Bool,
  is_on_first_row: Bool,
  has_dollar_signs: Bool,
) {
  code = "{Char(letters.0)}{Char(letters.1)}{Char(letters.2)}"
  prefix = match code {
    "USD" => "$"
    "EUR" => "€"
    "GBP" => "£"
    "INR" => "₹"
    else => "{code} "
  }

  cell = if is_lowercase { code.lower_ascii() } else { code }
  sign = if has_dollar_signs { "$" } else { "" }
  row = "SEO,MON,3,5,{sign}2,{sign}10"
  for heading in ["Currency code", "Currency", "Account currency"] {
    text = "{heading},Campaign,{heading_row}{if is_on_first_row { cell } else { "" }},{row}\n{cell},{row}"
    expect wording.reading(read(text)).contains(", {prefix}4.00 of cost and {prefix}20.00 of sales")
  }
}

test "a code after either money heading gives the currency" {
  (cost, sales, code) = each(
    ("Cost (JPY)", "Sales", "JPY"),
    ("Cost", "Conv. value(GBP)", "GBP"),
    ("amount spent (eur)", "Revenue (EUR)", "EUR"),
  )

  report = read("Day,Hour,Clicks,{cost},{sales}\nMon,0,1,2,3").report
  expect report.currency.code() == code
    and report.hours[0] == Tally { clicks: 1, cost: 200, sales: 300 }
}

test "two codes refuse the report, wherever they are" {
  text = each(
    "Day,Hour,Clicks,Spend (EUR),Revenue (USD)\nMon,0,1,2,3",
    "Day,Hour,Clicks,Spend (EUR),Revenue,Currency\nMon,0,1,2,3,USD",
    "Day,Hour,Clicks,Spend (EUR),Spend (USD),Revenue\nMon,0,1,2,2,3",
  )

  expect refusal(text) == "This names both EUR and USD, but a report has to be in one currency."
}

test "every currency column counts, and a blank cell says nothing" {
  account = each("Account currency", "Account currency code")
  top = "Currency,{account},Date,Hour,Clicks,Cost,Sales\n"
  for code in ["USD", ""] {
    rows = "{code},USD,2026-12-07,9,100,50.00,200.00\n{code},INR,2026-12-07,10,100,4000.00,16000.00"
    expect refusal("{top}{rows}")
      == "Line 3 has INR after USD, but a report has to be in one currency."
  }

  expect wording.reading(read("{top},JPY,2026-12-07,9,100,50.00,200.00"))
    .contains(", JPY 50.00 of cost")
}

test "a currency's name doesn't clash with its code in another column" {
  top = "Currency,Currency code,{heading_row}Euro,EUR,Mon,0,1,2,3\n"
  expect read(top).report.currency == :euro
  expect refusal("{top}Rupee,,Mon,1,1,2,3")
    == "Line 3 has RUPEE after EURO, but a report has to be in one currency."
}

test "a campaign's name isn't taken for its currency" {
  top = "Campaign,Date,Hour,Clicks,Cost,Sales\n"
  (first, second) = each(("EUR", "UK"), ("UK", "EUR"))
  text = "{top}{first},2026-12-07,9,100,£50.00,£200.00\n{second},2026-12-07,10,100,£50.00,£200.00"
  expect wording.reading(read(text)).contains(", £100.00 of cost and £400.00 of sales")
  expect wording.reading(read(text.replace("£", "")))
    .contains(", $100.00 of cost and $400.00 of sales")
  expect wording.reading(read("{top}USD,2026-12-07,9,100,€50.00,€200.00"))
    .contains(", €50.00 of cost and €200.00 of sales")
}

test "a total only has a say in the currency if it could be a campaign's row" {
  top = "Currency,Campaign,{heading_row}GBP,Shoes,Mon,9,1,2,3\n"
  for total in ["EUR,Total,,,1,€2,€3", "--,Total,Mon,9,1,2,3", "Total,,Mon,9,1,2,3", "Total,1,€2"] {
    expect read("{top}{total}").report.currency == :pound
  }

  expect refusal("{top}EUR,Total,Mon,9,1,2,3")
    == "Line 3 has EUR after GBP, but a report has to be in one currency."
}

test "other words after a heading aren't taken for a code" {
  cost = each("Cost (net)", "Cost (MICROS)", "Cost (000)", "Cost ()", "Cost per click (USD)")
  expect refusal("Day,Hour,Clicks,{cost},Sales\nMon,0,1,2,3")
    == "There's no column headed Cost or Spend."
  expect read("Time (UTC),{heading_row}5,Mon,0,1,2,3").report.currency == :dollar
}

test "notes below the figures are named, and change nothing else" (
  rows: Rows,
  style: Style,
  count: u8,
) {
  entries = entries_from(rows, 0, false).map(entry => Entry { ..entry, cost: 150 })
  texts: List<Text> = [
    "©2027 Ads, Inc.",
    "Made on Jan 8, 2027",
    "Clicks, cost and sales",
    "Draft 1, of 2; private",
  ]
  notes = List.filled_by(count % 9, at => texts[at % texts.size])
  expect read(style.write(entries, notes)) == Reading { ..read(style.write(entries)), notes }
}

test "a line is only skipped if it has one filled cell, and comes after the figures" {
  row = "Mon,0,1,1,1\n"
  expect read("{heading_row}{row},,Draft,,\nTotal,,1,1,1").notes == ["Draft"]
  expect refusal("{heading_row}{row}Draft\n{row}") == "Line 3 has 1 cell, but there are 5 headings."
  expect refusal("{heading_row}{row}Tue,,,,\n{row}") == "Line 3: “” isn't an hour from 0 to 23."
  expect refusal("{heading_row}{row}Tue,3") == "Line 3 has 2 cells, but there are 5 headings."
  expect refusal("{heading_row}Draft") == "Line 2 has 1 cell, but there are 5 headings."
}

test "the commas in a short report's notes aren't taken for its separator" {
  text = "Day;Hour;Clicks;Cost;Sales\nMon;0;1;,50;1,50\n" + "©2027 Ads, Inc.\n".repeat(each(1..5))
  expect read(text.replace(";", each(";", "\t"))).report.hours[0].sales == 150
}

fn on_dates(written: [Text]) -> Text {
  "Date,Hour,Clicks,Cost,Sales\n" + written.map(date => "\"{date}\",3,5,4.00,8.00").join("\n")
}

test "the same dates give the same report, however they're written" {
  (first, last) = each(
    ("12/1/2026", "12/13/2026"),
    ("1/12/2026", "13/12/2026"),
    ("Dec 1, 2026", "13 December 2026"),
    ("2026-12-01", "13/12/2026"),
  )

  expect read(on_dates([first, last])) == read(on_dates(["2026-12-01", "2026-12-13"]))
}

test "dates are refused if they show neither order or both, or don't exist" {
  for (first, last) in [
    ("12/1/2026", "12/2/2026"), ("13/12/2026", "12/14/2026"), ("1/1/2027", "2027-01-13"),
  ] {
    expect refusal(on_dates([first, last]))
      == "Line 2 has “{first}”, but the dates don't settle whether the day or the month comes "
        + "first. Write them like 2027-01-31 or 31 Jan 2027."
  }

  expect refusal(on_dates(["2/28/2026", "2/30/2026"]))
    == "Line 3: “2/30/2026” isn't a date, as the other rows have."
}

test "dates with slashes are read as they were meant, or else weekdays are, or nothing is" (
  first_day: u16,
  gaps: (u8, u8),
  is_day_first: Bool,
  is_padded: Bool,
) {
  days: List<Int> = [first_day, Int(first_day) + gaps.0, Int(first_day) + gaps.1]
  width = if is_padded { 2 } else { 1 }
  var slashed = "{heading_row}"
  var plain = "{heading_row}"
  var weekdays = "{heading_row}"
  var both = "Date,{heading_row}"
  for day in days {
    date = date_on(day)
    (first, second) = if is_day_first {
      (Int(date.day), Int(date.month))
    } else {
      (Int(date.month), Int(date.day))
    }

    cell = "{first.zero_pad(width)}/{second.zero_pad(width)}/{date.year}"
    (weekday, figures) = (Day.all[day % 7].short, "3,{day},4.00,8.00\n")
    slashed.add("{cell},{figures}")
    plain.add("{date},{figures}")
    weekdays.add("{weekday},{figures}")
    both.add("{cell},{weekday},{figures}")
  }

  if days.any(day => date_on(day).day > 12) {
    expect read(slashed) == read(plain) and read(both) == read(plain)
  } else {
    expect refusal(slashed).contains("don't settle") and read(both) == read(weekdays)
  }
}

test "weekdays are used if later dates leave the order unsettled" {
  (first, last) = each(("13/12/2026", "12/14/2026"), ("2026-12-06", "12/7/2026"))
  reading = read("Date,{heading_row}{first},Sun,0,3,1,1\n{last},Mon,0,4,1,1")
  expect reading.dates is none and [144, 0].map(slot => reading.report.hours[slot].clicks) == [3, 4]
}

test "a vertical bar separates cells too" {
  reading = read("Date|Hour|Clicks|Cost|Sales\n2026-12-07|9|100|50.00|200.00")
  expect reading.row_count == 1
  expect wording.reading(reading).contains(", $50.00 of cost and $200.00 of sales")
}

test "the first of two columns with one heading is read, but the symbols of both count" {
  text = "Date,Hour,Clicks,Cost,Cost,Sales\n2026-12-07,9,100,50.00,£70.00,200.00"
  expect wording.reading(read(text)).contains(", £50.00 of cost and £200.00 of sales")
  expect refusal(text.replace("50.00", "€50.00"))
    == "Line 2 has £ after €, but a report has to be in one currency."
}

test "a subtotal is added in, and a grand total is skipped" {
  rows = ["Shoes", "Subtotal", "Grand total"].map(name => "{name},2026-12-07,9,100,50.00,200.00\n")
  reading = read("Campaign,Date,Hour,Clicks,Cost,Sales\n{rows.join("")}")
  expect reading.row_count == 2 and wording.reading(reading).contains(", $100.00 of cost")
  expect wording.reading(reading).ends_with("Skipped 1 row as totals: “Grand total”.")
}

test "a date outranks the weekday beside it" {
  report = read("Day,Date,Hour,Clicks,Cost,Sales\nTuesday,2026-12-07,9,100,50.00,200.00").report
  expect report.hours[slot_at(:monday, 9)].clicks == 100
  expect report.hours[slot_at(:tuesday, 9)].clicks == 0
}

test "a refusal is about the line above figures, or else the one with most headings, or the last" {
  two_lines = "Hour,Clicks,Cost,Sales\nDate,Clicks"
  expect refusal("{two_lines}\n2026-12-07,100") == "There's no column headed Hour."
  expect refusal(two_lines) == "There's no column headed Day or Date."
  expect refusal("Hour,Clicks\nDate,Clicks") == "There's no column headed Hour."
}

test "a start date alone doesn't make a line look like the headings" {
  expect refusal("Start date\n2026-12-07")
    == "Start with a row of headings: Day, Hour, Clicks, Cost and Sales."
}
