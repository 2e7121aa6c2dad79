import test_tabs { BrowserTab, css, open_tab, role }
import ../fixtures { even_report, short_report, split_report }
import ./steps { enter, open_report, open_short_report, paint, painted_hours }

with test_tabs

test "selling less is only suggested at a margin that makes it pay" {
  tab = open_report(even_report, 2390)
  expect tab.value("Profit margin") == "100" and tab.is_visible("Nothing to suggest")
  enter(tab, "Profit margin", "47")
  expect tab.is_visible("Nothing to suggest")
  enter(tab, "Profit margin", "46")
  expect tab.texts(css("#offer")) == ["Would sell $8,832.00 for $2,053.44"]
  expect tab.texts(css(".ending"))[0] == "Dry 23:54" and tab.texts(css(".now"))[0] == "$9,560.00"
  tab.click("Apply suggestions")
  expect tab.texts(css(".cell"))[..24] == List.filled(24, "−10")
}

test "spending more is only suggested at a margin that makes it pay" {
  tab = open_report(even_report, 5000)
  tab.type("Bid change", "-50")
  tab.drag(css("#hour-0"), css("#hour-23"))
  expect tab.texts(css(".now"))[..2] == ["$5,472.00", "$889.20"]
  enter(tab, "Profit margin", "36")
  expect tab.is_visible("Nothing to suggest")
  enter(tab, "Profit margin", "37")
  expect tab.texts(css("#offer")) == ["Would sell $9,600.00 for $2,400.00"]
  tab.click("Apply suggestions")
  expect tab.texts(css(".cell"))[..24] == List.filled(24, "")
}

test "the margin is a whole number from 1 to 100, and the last good one is saved" {
  tab = open_tab("/")
  for good in ["1", "100", "46"] {
    enter(tab, "Profit margin", good)
    expect tab.value("Profit margin") == good
  }

  for bad in ["0", "101", "", "-5", "46.5", "half"] {
    enter(tab, "Profit margin", bad)
    expect tab.value("Profit margin") == "46"
  }

  expect tab.is_disabled("Undo")
  tab.reload()
  expect tab.value("Profit margin") == "46"
}

fn figures(tab: BrowserTab) -> List<Text> { tab.texts(css(".cell")) }

fn split_figures(morning: Text, rest: Text) -> List<Text> {
  List.filled(12, morning) + List.filled(12, rest) + List.filled(144, Text())
}

test "the Suggested tab and the offer follow the limit" {
  tab = open_report(split_report, 1000)
  tab.click("Suggested")
  expect tab.value("Largest suggested change") == "100"
  for (limit, size, offer) in [
    ("100", 80, "Would sell $1,235.04 for $281.40"),
    ("30", 30, "Would sell $1,096.80 for $245.28"),
    ("10", 10, "Would sell $1,007.52 for $239.64"),
  ] {
    enter(tab, "Largest suggested change", limit)
    expect figures(tab) == split_figures("−{size}", "+{size}")
    expect tab.texts(css("#offer")) == [offer]
  }
}

test "a tight limit leaves Monday running dry once it's applied" {
  tab = open_report(split_report, 100)
  enter(tab, "Largest suggested change", "30")
  expect tab.texts(css("#offer")) == ["Would sell $344.17 for $100.00"]
  tab.click("Apply suggestions")
  expect figures(tab) == split_figures("−30", "−30") and tab.texts(css(".ending"))[0] == "Dry 16:48"
}

test "the limit alone changes no bid, forecast or export, and Undo doesn't cover it" {
  tab = open_report(split_report, 1000)
  paint(tab, "+60%", 0, 11)
  (saved, export) = (tab.stored(:local, "work"), tab.texts(css("#export tbody td")))
  for limit in ["10", "100", "30"] {
    enter(tab, "Largest suggested change", limit)
    expect figures(tab) == split_figures("+60", "") and tab.stored(:local, "work") == saved
    expect tab.texts(css(".now"))[..2] == ["$1,002.48", "$350.64"]
    expect tab.texts(css("#export tbody td")) == export
  }

  tab.click("Apply suggestions")
  expect figures(tab) == split_figures("−30", "+30")
  tab.click("Undo")
  expect figures(tab) == split_figures("+60", "") and tab.value("Largest suggested change") == "30"
}

test "merging gives the same bids whatever the limit" {
  tab = open_tab("/")
  tab.click("Apply suggestions")
  tab.click("Merge similar hours")
  merged = painted_hours(tab)
  tab.click("Undo")
  enter(tab, "Largest suggested change", "10")
  tab.click("Merge similar hours")
  expect painted_hours(tab) == merged
}

test "the limit is a multiple of 10 from 10 to 100, and the last good one is saved" {
  tab = open_tab("/")
  enter(tab, "Largest suggested change", "30")
  offer = tab.texts(css("#offer"))
  for bad in ["0", "25", "110", "-30", "−30", "", "30.5", "half"] {
    enter(tab, "Largest suggested change", bad)
    expect tab.value("Largest suggested change") == "30" and tab.texts(css("#offer")) == offer
  }

  expect tab.is_disabled("Undo")
  tab.reload()
  expect tab.value("Largest suggested change") == "30" and tab.texts(css("#offer")) == offer
}

test "How it works explains the limit" {
  tab = open_tab("/")
  tab.click("How it works")
  expect tab.has_text(role(:dialog, "How it works"), "Largest suggested change is a multiple of 10")
}

test "the unseen traffic scales the estimates, in the forecast from before too" {
  tab = open_short_report(1000)
  expect tab.texts(css(".now"))[..2] == ["$2,400.00", "$600.00"]
  for (percent, spend) in [("50", "$420.00"), ("0", "$240.00")] {
    enter(tab, "Traffic in unseen hours", percent)
    expect tab.texts(css(".now"))[1] == spend and tab.texts(css(".was"))[1] == "unchanged"
    expect tab.texts(css(".ending"))[0] == "Lasts (est.)"
  }
}

test "the unseen traffic is a whole number from 0 to 200, and the last good one is saved" {
  tab = open_tab("/")
  totals = tab.texts(css(".now"))
  for good in ["0", "200", "50"] {
    enter(tab, "Traffic in unseen hours", good)
    expect tab.value("Traffic in unseen hours") == good and tab.texts(css(".now")) == totals
  }

  for bad in ["201", "", "-1", "46.5", "half"] {
    enter(tab, "Traffic in unseen hours", bad)
    expect tab.value("Traffic in unseen hours") == "50"
  }

  expect tab.is_disabled("Undo")
  tab.reload()
  expect tab.value("Traffic in unseen hours") == "50"
}

test "the old budget is shown, and today's budgets don't alter it" {
  tab = open_short_report(100)
  tab.type("Monday's budget", "1000")
  tab.press("enter")
  tab.click("Give every day Monday's budget")
  expect tab.is_visible("Old daily budget: $240.00.") and tab.texts(css(".now"))[1] == "$600.00"
}

test "an old budget that cuts no date is shown, and changes nothing else" {
  without = open_report(short_report, 200).screen()
  expect open_report(short_report, 200, old_budget: 253).screen()
    == without.replace("This report has no old daily budget.", "Old daily budget: $253.00.")
}
