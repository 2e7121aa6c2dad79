import test_tabs { BrowserTab, css }
import ./steps { open_small_week, paint }

with test_tabs

fn points(tab: BrowserTab, line: Str) -> Text {
  tab.attribute(css("polyline.{line}"), "points") else ""
}

test "each line meets the budget when its money runs out" {
  tab = open_small_week()
  paint(tab, "Off", 9, 9)

  // An hour is 16 wide and a dollar is 2 high, so $5 at 09:00 is at 162,216.
  expect points(tab, "before").starts_with("18,226 34,226 50,226 66,226 82,216")
  expect points(tab, "before").ends_with("162,216 177.2,26 402,26")
  expect points(tab, "after").ends_with("338,216 353.2,26 402,26")
  expect tab.attribute(css("rect.good"), "x") == "338"
  expect tab.texts(css("#spending li"))[..2] == ["Before, until 09:57", "Your bids, until 20:57"]
}

test "a day that spends a quarter of its budget ends a quarter of the way up" {
  tab = open_small_week()
  tab.type("Tuesday's budget", "200")
  tab.type("Day to chart", "Tuesday")
  expect points(tab, "after").ends_with("386,176 402,176")
  expect tab.is_visible("Budget $200.00") and tab.count(css("rect.good")) == 0
}
