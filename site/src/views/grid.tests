import test_tabs { css, open_tab }

with test_tabs

test "the first visit shows a week whose evenings go dark" {
  tab = open_tab("/")
  expect tab.count(css(".cell")) == 168
  expect tab.count(css(".ending.dry")) == 6
  expect tab.is_visible(css("#hour-20.missed")) and tab.is_visible(css("#hour-3.thin"))
}
