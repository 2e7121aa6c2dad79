import test_tabs { BrowserTab, css }
import ../fixtures { mixed_report, split_report }
import ./steps { enter, go_to, open_report, open_short_report, open_small_week, paint }

with test_tabs

test "a good hour that's never reached" {
  tab = open_small_week()
  expect tab.texts(css("#inspector dd")) == [
    "Over 2 weeks, 200 clicks cost $200.00 and sold $1,080.00.",
    "Solid. Its own clicks returned 5.40×, against the week's 3.00×.",
    "Never reached. It would sell $540.00 for $100.00.",
    "−20%, from its return, with Monday's bids scaled to 47% to stretch the budget.",
  ]
}

test "a lucky hour with too few clicks" {
  tab = open_small_week()
  go_to(tab, 3)
  expect tab.texts(css("#inspector dd"))[1..] == [
    "Too thin. It has 10 clicks within 2 hours, and needs 100.",
    "Sells $115.00 for $5.00.",
    "None, on so few clicks.",
  ]
}

test "the hour that runs dry, and then is turned off" {
  tab = open_small_week()
  go_to(tab, 9)
  expect tab.is_visible("Sells $142.50 for $95.00, and runs dry after 57 minutes.")
  paint(tab, "Off", 9, 9)
  expect tab.texts(css("#inspector dd"))[2..]
    == ["The ads are off.", "None, since you turned it off."]
}

test "the pointer shows an hour only while it's there" {
  tab = open_small_week()
  tab.hover(css("#hour-34"))
  expect tab.is_visible("Tuesday 10:00")
    and tab.is_visible("None that would raise Tuesday's profit at your 100% margin.")
  expect tab.is_visible(
    "Pooled. The 120 clicks within 1 hour returned 3.00×, against the week's 3.00×."
  )
  tab.hover(css("h1"))
  expect tab.texts(css("#inspector .title")) == ["Monday 20:00"]
}

test "a day that's left alone is told the reason that applies" {
  tab = open_report("Day,Hour,Clicks,Cost,Sales\nMon,20,100,100,200", 5, weeks: 1)

  // Now no bid under −50% gets a click, and no bid that gets one lets $5 last.
  curve = `{"levels":[0,0,0,80,100,117,131,142,150],"price_share":70}`
  tab.store(:local, "assumptions", "\{\"curve\":{curve},\"pooling\":\{}}")
  for (margin, reason) in [
    ("50", "None that would raise Monday's profit at your 50% margin."),
    ("49", "None, since Monday would spend nothing and lose sales."),
  ] {
    tab.type("Profit margin", margin)
    tab.press("enter")
    tab.hover(css("#hour-20"))
    expect tab.texts(css("#inspector dd"))[3] == reason and tab.is_visible("Nothing to suggest")
  }
}

test "a seen hour gives the number of dates that saw it" {
  tab = open_report(mixed_report, 240, old_budget: 240)
  expect tab.texts(css("#inspector dd"))[0]
    == "Seen on 1 date. In all, 50 clicks cost $10.00 and sold $100.00."
  go_to(tab, 11)
  expect tab.texts(css("#inspector dd"))[0]
    == "Seen on 2 dates. In all, 150 clicks cost $30.00 and sold $120.00."
  expect tab.texts(css(".ending"))[0] == "Dry 18:00" and not tab.screen().contains("(est.)")
  expect tab.count(css(".cell.missed")) == 6 and tab.is_visible("$600.00 in sales")
}

test "an unseen hour explains its estimate, and a bid on it is flagged and reset" {
  tab = open_short_report(1000)
  paint(tab, "+20%", 12, 12)
  expect tab.texts(css("#inspector dd")) == [
    "No date saw this hour. It's estimated at 100% of the average hour from 06:00 to 12:00, "
      + "or $120.00 of sales for $30.00 at the usual bid.",
    "Unseen. An estimate is no evidence, so it counts as thin.",
    "Sells $136.32 for $38.85.",
    "None, on an estimate.",
  ]

  expect tab.is_visible("Forecast (est.)")
  expect tab.is_visible(css("#hour-12.unfounded")) and tab.is_visible("1 thin hour")
  tab.click("Reset to 0%")
  expect tab.texts(css("#hour-12")) == [""] and tab.count(css(".cell.unfounded")) == 0
}

fn suggestion_at(tab: BrowserTab, hour: Int) -> Text {
  tab.hover(css("#hour-{hour}"))
  tab.texts(css("#inspector dd"))[3]
}

test "an hour names the limit only if that held its bid back" {
  tab = open_report(split_report, 240)
  enter(tab, "Largest suggested change", "30")
  pacing = "with Monday's bids scaled to 71%"
  expect suggestion_at(tab, 9) == "−30%, held back by your 30% limit, {pacing}."
  expect suggestion_at(tab, 20) == "+20%, from its return, {pacing} to stretch the budget."
  expect tab.texts(css("#offer")) == ["Would sell $1,044.72 for $226.80"]

  tab.click("Apply suggestions")
  reason = "that would raise Monday's profit at your 100% margin."
  expect suggestion_at(tab, 9) == "None within your 30% limit {reason}"
  expect suggestion_at(tab, 20) == "None {reason}" and tab.texts(css(".ending"))[0] == "Lasts"
}

test "an hour that cost nothing says when the limit pulls its painted bid back" {
  set_time_limit(120s)  // It paints with dozens of keys, and each redraws the grid.
  tab = open_report(split_report.replace(",23,100,10,", ",23,100,0,"), 1000)
  enter(tab, "Largest suggested change", "30")
  paint(tab, "+60%", 23, 23)
  expect suggestion_at(tab, 23) == "+30%, since your 30% limit pulls your own bid back."
  expect suggestion_at(tab, 20) == "+30%, held back by your 30% limit."
  expect tab.texts(css("#offer")) == ["Would sell $1,096.80 for $230.79"]
  paint(tab, "+20%", 23, 23)
  expect suggestion_at(tab, 23) == "None, since its clicks cost nothing."
}

test "in a week with no sales, no bid is said to come from its return" {
  tab = open_report("Day,Hour,Clicks,Cost,Sales\nMon,9,100,10,0\nMon,20,100,10,0", 100, weeks: 1)
  paint(tab, "+60%", 9, 9)
  expect suggestion_at(tab, 20) == "None that would raise Monday's profit at your 100% margin."
  enter(tab, "Largest suggested change", "30")
  expect suggestion_at(tab, 9) == "+30%, since your 30% limit pulls your own bid back."
  expect suggestion_at(tab, 20) == "None, since the week has no sales."
}
