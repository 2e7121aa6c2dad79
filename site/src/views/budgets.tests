import test_tabs { css, open_tab }

with test_tabs

test "a budget changes only its own day, until it's given to all of them" {
  tab = open_tab("/")
  tab.type("Monday's budget", "9000")
  tab.type("Tuesday's budget", "0")
  tab.press("enter")
  expect tab.texts(css(".ending"))[..3] == ["Lasts", "Dry 00:00", "Dry 17:43"]
  tab.click("Give every day Monday's budget")
  expect tab.count(css(".ending.dry")) == 0 and tab.value("Sunday's budget") == "9000.00"
  tab.click("Undo")
  expect tab.value("Sunday's budget") == "400.00"
}

test "a budget that isn't an amount is turned down" {
  set_time_limit(120s)
  tab = open_tab("/")
  tab.type("Monday's budget", each("", "-5", "lots", "1.005", "99999999999999"))
  tab.focus("Tuesday's budget")
  expect tab.value("Monday's budget") == "400.00" and tab.is_disabled("Undo")
}

test "a budget of up to seven digits shows whole with its cents, on a phone too" {
  set_time_limit(120s)
  tab = open_tab("/")
  tab.type("Monday's budget", "250000")
  tab.type("Sunday's budget", "8888888.88")
  tab.press("enter")
  tab.reload()
  expect tab.value("Monday's budget") == "250000.00"
    and tab.value("Sunday's budget") == "8888888.88"
  for width in [320, 390, 600, 601, 860, 861, 1250] {
    tab.resize(width, 800)
    expect not tab.overflows_horizontally("Monday's budget")
    expect not tab.overflows_horizontally("Sunday's budget")
    expect not tab.overflows_horizontally(css("html"))
  }
}
