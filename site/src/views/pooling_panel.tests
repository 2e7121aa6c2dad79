import test_tabs { css }
import ./steps { enter, open_short_report, open_small_week }

with test_tabs

test "the reach and the minimum decide which hours have enough evidence" {
  tab = open_small_week()
  expect tab.texts(css("#strengths")) == ["Hours: 3 solid, 13 pooled, 152 too thin."]
  tab.type(css("#reach"), "No others")
  expect tab.texts(css("#strengths")) == ["Hours: 3 solid, 0 pooled, 165 too thin."]
  expect tab.is_enabled("Apply suggestions")
  tab.type("Minimum clicks", "201")
  tab.press("enter")
  expect tab.texts(css("#strengths")) == ["Hours: 0 solid, 0 pooled, 168 too thin."]
  expect tab.is_disabled("Apply suggestions")
}

test "a minimum that isn't a count of clicks is turned down" {
  tab = open_small_week()
  enter(tab, "Minimum clicks", each("", "0", "-3", "2.5"))
  expect tab.value("Minimum clicks") == "100"
}

test "unseen hours have their own count, look, legend entry and spoken name" {
  tab = open_short_report(1000)
  expect tab.texts(css("#strengths")) == ["Hours: 12 solid, 2 pooled, 142 too thin, 12 unseen."]
  expect tab.count(css(".cell.unseen")) == 12 and tab.is_visible("Unseen, so estimated")
  expect tab.name_of(css("#hour-11")) == "Monday 11:00, 0%"
  expect tab.name_of(css("#hour-12")) == "Monday 12:00, 0%, unseen, so its traffic is estimated"
  tab.click("Undo")
  expect tab.count(css(".cell.unseen")) == 0 and not tab.is_visible("Unseen, so estimated")
}
