import test_tabs { css }
import ./steps { open_short_report, open_small_week, paint }

with test_tabs

test "with no bids painted, the totals are what the budgets buy of an average week" {
  tab = open_small_week()

  // Monday sells $115 at 03:00 and 95% of $150 at 09:00. Tuesday sells $150 for $50.
  expect tab.texts(css(".now")) == ["$407.50", "$150.00", "160", "2.72×", "1", "1"]
  expect tab.texts(css(".was")) == List.filled(6, "unchanged")
  expect tab.texts(css(".summary .badge")) == ["$540.00 in sales"]
}

test "turning off a poor morning lets the budget reach the evening" {
  tab = open_small_week()
  paint(tab, "Off", 9, 9)

  // The $95 now buys 95% of the $540 at 20:00.
  expect tab.texts(css(".now")) == ["$778.00", "$150.00", "160", "5.19×", "1", "0"]
  expect tab.texts(css(".was"))
    == ["was $407.50", "unchanged", "unchanged", "was 2.72×", "unchanged", "was 1"]
  expect tab.texts(css(".summary .badge.success")) == ["+90.9%"]
}

test "the totals and the table show a loss too" {
  tab = open_small_week()
  paint(tab, "Off", 4, 23)
  expect tab.texts(css(".summary .badge")) == ["−35.0%", "−63.3%", "−59.4%"]
  expect tab.texts(css(".summary .badge.danger")) == ["−35.0%"]
  expect tab.texts(css(".was"))[1..5] == ["was $150.00", "was 160", "was 2.72×", "was 1"]

  // The ads are off from 04:00, so it's only the budget that lasts until 24:00.
  expect tab.texts(css("#days th"))[1] == "Budget lasts until"
  cells = tab.texts(css("#days tbody td"))
  expect cells[..5]
    == ["Monday", "09:57 → 24:00", "$100.00 → $5.00", "100 → 5", "$257.50 → $115.00"]
  expect cells[5..10] == ["Tuesday", "24:00", "$50.00", "60", "$150.00"]
}

test "each of the table's columns sorts by its own figures" {
  tab = open_small_week()
  tab.type("Monday's budget", "40")
  tab.press("enter")

  // Monday now sells $167.50 for $40, and Tuesday $150 for $50.
  for (heading, highest) in [("Sales", "Monday"), ("Spend", "Tuesday")] {
    tab.click(css("#days th button", text: heading))
    expect tab.texts(css("#days tbody td"))[30] == highest
  }
}

test "the weekly sales and the offer each say how much of their own sales is estimated" {
  tab = open_short_report(1000)
  expect tab.texts(css(".summary .note")) == ["$1,440.00 is estimated"]
  tab.type("Monday's budget", "480")
  tab.press("enter")
  expect tab.texts(css(".ending"))[0] == "Dry 20:00 (est.)"
    and tab.texts(css(".now"))[0] == "$1,920.00"
  expect tab.texts(css(".summary .note")) == ["$960.00 is estimated"]
  expect tab.texts(css("#offer"))
    == ["Would sell $2,075.52 for $474.30, with $1,440.00 of those sales estimated"]
  tab.click("Suggested")
  expect tab.texts(css(".ending"))[0] == "Lasts (est.)"
  expect tab.texts(css(".cell"))[..12] == List.filled(12, "−40")
  expect tab.texts(css(".cell"))[12..] == List.filled(156, "")
}
