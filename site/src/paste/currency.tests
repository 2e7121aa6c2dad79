// Draws reports that give their currency in any mix of ways, and works out what each should be.
import random
import ../paste

const code_headings = ["Currency", "Currency code", "Account currency", "Account currency code"]
const codes = ["USD", "EUR", "GBP", "INR", "JPY", "CAD"]
const symbols = ["$", "€", "£", "₹"]
const campaigns = ["Shoes", "USD", "EUR", "GBP", "INR", "JPY", "€ sale", "Cost (EUR)", "Currency"]

// `lines` begins with the headings. `codes` and `symbols` have those that were put where they
// count.
data Drawn { lines: List<List<Text>>, codes: Set<Text>, symbols: Set<Text> }

// A mark is mostly the report's usual one or none, so that many reports have just one currency.
fn draw_mark(edit noise: random.Rng, marks: [Str], usual: Int, edit seen: Set<Text>) -> Text {
  roll = noise.below(16)
  if roll < 11 { return "" }
  mark = marks[if roll == 15 { noise.below(marks.size) } else { usual }]
  seen.add(mark)
  mark
}

fn draw_report(seed: u32) -> Drawn {
  var noise = random.new(Int(seed)), named = Set<Text>(), written = Set<Text>()
  usual = noise.below(codes.size)

  var headings: List<Text> = ["Campaign", "Date", "Hour", "Clicks"]
  money_names = ["Cost", "Sales", "Cost"][..2 + noise.below(2)]
  for name in money_names {
    code = if noise.below(2) == 0 { draw_mark(edit noise, codes, usual, edit named) } else { "" }
    headings.push(if code.is_empty() { "{name}" } else { "{name} ({code})" })
  }

  code_columns = max(0, noise.below(5) - 1)
  for _ in 0..code_columns {
    headings.push(code_headings[noise.below(code_headings.size)])
  }

  var lines: List<List<Text>> = [headings]
  for hour in 0..=noise.below(4) {
    // A campaign named Total has its figures skipped, so one row always has another name.
    is_total = hour > 0 and noise.below(3) == 0
    campaign = if is_total { "Total" } else { campaigns[noise.below(campaigns.size)] }
    var row: List<Text> = [campaign, "2026-12-07", "{hour}", "100"]
    for _ in money_names {
      row.push("{draw_mark(edit noise, symbols, usual % symbols.size, edit written)}50.00")
    }

    for _ in 0..code_columns {
      code = draw_mark(edit noise, codes, usual, edit named)
      row.push(if noise.below(4) == 0 { code.lower_ascii() } else { code })
    }

    lines.push(row)
  }

  Drawn { lines, codes: named, symbols: written }
}

// The report's text, with its rows and its columns in any order.
fn Drawn.shuffled(self, seed: u32) -> Text {
  var noise = random.new(Int(seed)), columns = List.filled_by(@lines[0].size, at => at)
  noise.shuffle(edit columns)
  var lines = @lines.map(cells => columns.map(at => cells[at]).join(","))
  noise.shuffle(edit lines[1..])
  lines.join("\n")
}

// A blank stands for no code, or no symbol.
table outcome(code: Str, symbol: Str) -> Str {
  ""                      | "" or "$" => "USD"
  ""                      | "€"       => "EUR"
  ""                      | "£"       => "GBP"
  ""                      | "₹"       => "INR"
  _                       | "" or "$" => code
  "EUR"                   | "€"       => code
  "INR"                   | "₹"       => code
  "GBP" or "JPY" or "CAD" | "£"       => code
  _                       | _         => "refused"
}

fn Drawn.expected(self) -> Text {
  if @codes.size > 1 or @symbols.size > 1 { return "refused" }
  outcome(only(@codes), only(@symbols))
}

fn only(marks: Set<Text>) -> Text {
  for mark in marks { return mark }
  ""
}

fn currency_read(text: Str) -> Text {
  reading = paste.read(text) catch problem {
    return if problem.reason.ends_with("one currency.") { "refused" } else { problem.reason }
  }

  reading.report.currency.code()
}

test "only codes and symbols decide the currency, whatever the campaigns and the order" (
  seed: u32,
  orders: (u32, u32),
) {
  drawn = draw_report(seed)
  for order in [orders.0, orders.1] {
    expect currency_read(drawn.shuffled(order)) == drawn.expected()
  }
}
