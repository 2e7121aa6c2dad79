import test_tabs { css, open_tab }
import ../fixtures { even_report }
import ./steps { enter, open_report }

with test_tabs

test "selling less is only suggested at a margin that makes it pay" {
  tab = open_report(even_report, 2390)
  expect tab.value("Profit margin") == "100" and tab.is_visible("Nothing to suggest")
  enter(tab, "Profit margin", "47")
  expect tab.is_visible("Nothing to suggest")
  enter(tab, "Profit margin", "46")
  expect tab.texts(css("#offer")) == ["Would sell $8,832.00 for $2,053.44"]
  expect tab.texts(css(".ending"))[0] == "Dry 23:54" and tab.texts(css(".now"))[0] == "$9,560.00"
  tab.click("Apply suggestions")
  expect tab.texts(css(".cell"))[..24] == List.filled(24, "−10")
}

test "spending more is only suggested at a margin that makes it pay" {
  tab = open_report(even_report, 5000)
  tab.type("Bid change", "-50")
  tab.drag(css("#hour-0"), css("#hour-23"))
  expect tab.texts(css(".now"))[..2] == ["$5,472.00", "$889.20"]
  enter(tab, "Profit margin", "36")
  expect tab.is_visible("Nothing to suggest")
  enter(tab, "Profit margin", "37")
  expect tab.texts(css("#offer")) == ["Would sell $9,600.00 for $2,400.00"]
  tab.click("Apply suggestions")
  expect tab.texts(css(".cell"))[..24] == List.filled(24, "")
}

test "the margin is a whole number from 1 to 100, and the last good one is saved" {
  tab = open_tab("/")
  for good in ["1", "100", "46"] {
    enter(tab, "Profit margin", good)
    expect tab.value("Profit margin") == good
  }

  for bad in ["0", "101", "", "-5", "46.5", "half"] {
    enter(tab, "Profit margin", bad)
    expect tab.value("Profit margin") == "46"
  }

  expect tab.is_disabled("Undo")
  tab.reload()
  expect tab.value("Profit margin") == "46"
}
