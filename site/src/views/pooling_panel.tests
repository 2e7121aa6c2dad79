import test_tabs { css }
import ./steps { open_small_week }

with test_tabs

test "the reach and the minimum decide which hours have enough evidence" {
  tab = open_small_week()
  expect tab.texts(css("#strengths")) == ["Hours: 3 solid, 13 pooled, 152 too thin."]
  tab.type(css("#reach"), "No others")
  expect tab.texts(css("#strengths")) == ["Hours: 3 solid, 0 pooled, 165 too thin."]
  expect tab.is_enabled("Apply suggestions")
  tab.type("Minimum clicks", "201")
  tab.press("enter")
  expect tab.texts(css("#strengths")) == ["Hours: 0 solid, 0 pooled, 168 too thin."]
  expect tab.is_disabled("Apply suggestions")
}

test "a minimum that isn't a count of clicks is turned down" {
  set_time_limit(120s)
  tab = open_small_week()
  tab.type("Minimum clicks", each("", "0", "-3", "2.5"))
  tab.focus(css("#reach"))
  expect tab.value("Minimum clicks") == "100"
}
