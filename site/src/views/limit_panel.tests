import test_tabs { BrowserTab, css, open_tab, role }
import ../fixtures { split_report }
import ./steps { enter, open_report, paint, painted_hours }

with test_tabs

fn figures(tab: BrowserTab) -> List<Text> { tab.texts(css(".cell")) }

fn split_figures(morning: Text, rest: Text) -> List<Text> {
  List.filled(12, morning) + List.filled(12, rest) + List.filled(144, Text())
}

test "the Suggested tab and the offer follow the limit" {
  tab = open_report(split_report, 1000)
  tab.click("Suggested")
  expect tab.value("Largest suggested change") == "100"
  for (limit, size, offer) in [
    ("100", 80, "Would sell $1,235.04 for $281.40"),
    ("30", 30, "Would sell $1,096.80 for $245.28"),
    ("10", 10, "Would sell $1,007.52 for $239.64"),
  ] {
    enter(tab, "Largest suggested change", limit)
    expect figures(tab) == split_figures("−{size}", "+{size}")
    expect tab.texts(css("#offer")) == [offer]
  }
}

test "a tight limit leaves Monday running dry once it's applied" {
  tab = open_report(split_report, 100)
  enter(tab, "Largest suggested change", "30")
  expect tab.texts(css("#offer")) == ["Would sell $344.17 for $100.00"]
  tab.click("Apply suggestions")
  expect figures(tab) == split_figures("−30", "−30") and tab.texts(css(".ending"))[0] == "Dry 16:48"
}

test "the limit alone changes no bid, forecast or export, and Undo doesn't cover it" {
  tab = open_report(split_report, 1000)
  paint(tab, "+60%", 0, 11)
  (saved, export) = (tab.stored(:local, "work"), tab.texts(css("#export tbody td")))
  for limit in ["10", "100", "30"] {
    enter(tab, "Largest suggested change", limit)
    expect figures(tab) == split_figures("+60", "") and tab.stored(:local, "work") == saved
    expect tab.texts(css(".now"))[..2] == ["$1,002.48", "$350.64"]
    expect tab.texts(css("#export tbody td")) == export
  }

  tab.click("Apply suggestions")
  expect figures(tab) == split_figures("−30", "+30")
  tab.click("Undo")
  expect figures(tab) == split_figures("+60", "") and tab.value("Largest suggested change") == "30"
}

test "merging gives the same bids whatever the limit" {
  tab = open_tab("/")
  tab.click("Apply suggestions")
  tab.click("Merge similar hours")
  merged = painted_hours(tab)
  tab.click("Undo")
  enter(tab, "Largest suggested change", "10")
  tab.click("Merge similar hours")
  expect painted_hours(tab) == merged
}

test "the limit is a multiple of 10 from 10 to 100, and the last good one is saved" {
  tab = open_tab("/")
  enter(tab, "Largest suggested change", "30")
  offer = tab.texts(css("#offer"))
  for bad in ["0", "25", "110", "-30", "−30", "", "30.5", "half"] {
    enter(tab, "Largest suggested change", bad)
    expect tab.value("Largest suggested change") == "30" and tab.texts(css("#offer")) == offer
  }

  expect tab.is_disabled("Undo")
  tab.reload()
  expect tab.value("Largest suggested change") == "30" and tab.texts(css("#offer")) == offer
}

test "How it works explains the limit" {
  tab = open_tab("/")
  tab.click("How it works")
  expect tab.has_text(role(:dialog, "How it works"), "Largest suggested change is a multiple of 10")
}
