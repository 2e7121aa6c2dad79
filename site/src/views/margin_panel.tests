import test_tabs { BrowserTab, css, open_tab }
import ./steps { open_report }

with test_tabs

// Each of Monday's hours costs $100 and sells $400, and the other days have nothing.
fn open_even_monday(budget: Int) -> BrowserTab {
  rows = List.filled_by(24, hour => "Mon,{hour},100,100,400")
  open_report("Day,Hour,Clicks,Cost,Sales\n{rows.join("\n")}", budget, weeks: 1)
}

fn enter_margin(tab: BrowserTab, text: Str) {
  tab.type("Profit margin", text)
  tab.focus(css("#reach"))
}

test "selling less is only suggested at a margin that makes it pay" {
  set_time_limit(120s)
  tab = open_even_monday(2390)
  expect tab.value("Profit margin") == "100" and tab.is_visible("Nothing to suggest")
  enter_margin(tab, "47")
  expect tab.is_visible("Nothing to suggest")
  enter_margin(tab, "46")
  expect tab.texts(css("#offer")) == ["Would sell $8,832.00 for $2,053.44"]
  expect tab.texts(css(".ending"))[0] == "Dry 23:54" and tab.texts(css(".now"))[0] == "$9,560.00"
  tab.click("Apply suggestions")
  expect tab.texts(css(".cell"))[..24] == List.filled(24, "−10")
}

test "spending more is only suggested at a margin that makes it pay" {
  set_time_limit(120s)
  tab = open_even_monday(5000)
  tab.type("Bid change", "-50")
  tab.drag(css("#hour-0"), css("#hour-23"))
  expect tab.texts(css(".now"))[..2] == ["$5,472.00", "$889.20"]
  enter_margin(tab, "36")
  expect tab.is_visible("Nothing to suggest")
  enter_margin(tab, "37")
  expect tab.texts(css("#offer")) == ["Would sell $9,600.00 for $2,400.00"]
  tab.click("Apply suggestions")
  expect tab.texts(css(".cell"))[..24] == List.filled(24, "")
}

test "the margin is a whole number from 1 to 100, and the last good one is saved" {
  set_time_limit(120s)
  tab = open_tab("/")
  for good in ["1", "100", "46"] {
    enter_margin(tab, good)
    expect tab.value("Profit margin") == good
  }

  for bad in ["0", "101", "", "-5", "46.5", "half"] {
    enter_margin(tab, bad)
    expect tab.value("Profit margin") == "46"
  }

  expect tab.is_disabled("Undo")
  tab.reload()
  expect tab.value("Profit margin") == "46"
}
