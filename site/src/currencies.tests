// Draws reports that give their currency in any mix of ways, and works out what each should be.
import random
import ./paste

const code_headings = ["Currency", "Currency code", "Account currency", "Account currency code"]
const codes = ["USD", "EUR", "GBP", "INR", "JPY", "CAD"]

// `lines` begins with the headings. `codes` has those that were put where they count.
data Drawn { lines: List<List<Text>>, codes: Set<Text> }

// A mark is mostly the report's usual one or none, so that many reports have just one currency.
fn draw_mark(edit noise: random.Rng, marks: [Str], usual: Int, edit seen: Set<Text>) -> Text {
  roll = noise.below(16)
  if roll < 11 { return "" }
  mark = marks[if roll == 15 { noise.below(marks.size) } else { usual }]
  seen.add(mark)
  mark
}

fn draw_report(seed: u32) -> Drawn {
  var noise = random.new(Int(seed)), named = Set<Text>()
  usual = noise.below(codes.size)

  var headings: List<Text> = ["Date", "Hour", "Clicks"]
  for name in ["Cost", "Sales"] {
    code = draw_mark(edit noise, codes, usual, edit named)
    headings.push(if code.is_empty() { "{name}" } else { "{name} ({code})" })
  }

  code_columns = noise.below(4)
  for _ in 0..code_columns {
    headings.push(code_headings[noise.below(code_headings.size)])
  }

  var lines: List<List<Text>> = [headings]
  for hour in 0..=noise.below(4) {
    var row: List<Text> = ["2026-12-07", "{hour}", "100", "50.00", "200.00"]
    for _ in 0..code_columns {
      code = draw_mark(edit noise, codes, usual, edit named)
      row.push(if noise.below(4) == 0 { code.lower_ascii() } else { code })
    }

    lines.push(row)
  }

  Drawn { lines, codes: named }
}

// The report's text, with its rows and its columns in any order.
fn Drawn.shuffled(self, seed: u32) -> Text {
  var noise = random.new(Int(seed)), columns = List.filled_by(@lines[0].size, at => at)
  noise.shuffle(edit columns)
  var lines = @lines.map(cells => columns.map(at => cells[at]).join(","))
  noise.shuffle(edit lines[1..])
  lines.join("\n")
}

fn Drawn.expected(self) -> Text {
  if @codes.size > 1 { return "refused" }
  for code in @codes { return code }
  "USD"
}

fn currency_read(text: Str) -> Text {
  reading = paste.read(text) catch problem {
    return if problem.reason.ends_with("one currency.") { "refused" } else { problem.reason }
  }

  reading.report.currency.code()
}

test "two codes refuse a report and one gives its currency, in any order of rows and columns" (
  seed: u32,
  orders: (u32, u32),
) {
  drawn = draw_report(seed)
  for order in [orders.0, orders.1] {
    expect currency_read(drawn.shuffled(order)) == drawn.expected()
  }
}
