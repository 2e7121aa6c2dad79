import test_tabs { css, open_tab }
import ./steps { open_short_report, paint }

with test_tabs

test "a budget changes only its own day, until it's given to all of them" {
  tab = open_tab("/")
  tab.type("Monday's budget", "9000")
  tab.type("Tuesday's budget", "0")
  tab.press("enter")
  expect tab.texts(css(".ending"))[..3] == ["Lasts", "Dry 00:00", "Dry 17:43"]
  tab.click("Give every day Monday's budget")
  expect tab.count(css(".ending.dry")) == 0 and tab.value("Sunday's budget") == "9000.00"
  tab.click("Undo")
  expect tab.value("Sunday's budget") == "400.00"
}

test "a budget that isn't an amount is turned down" {
  tab = open_tab("/")
  tab.type("Monday's budget", each("", "-5", "lots", "1.005", "99999999999999"))
  tab.focus("Tuesday's budget")
  expect tab.value("Monday's budget") == "400.00" and tab.is_disabled("Undo")
}

test "a budget of up to seven digits shows whole with its cents, on a phone too" {
  set_time_limit(120s)  // It lays the page out at seven widths.
  tab = open_tab("/")
  tab.type("Monday's budget", "250000")
  tab.type("Sunday's budget", "8888888.88")
  tab.press("enter")
  tab.reload()
  expect tab.value("Monday's budget") == "250000.00"
    and tab.value("Sunday's budget") == "8888888.88"
  for width in [320, 390, 600, 601, 860, 861, 1250] {
    tab.resize(width, 800)
    expect not tab.overflows_horizontally("Monday's budget")
    expect not tab.overflows_horizontally("Sunday's budget")
    expect not tab.overflows_horizontally(css("html"))
  }
}

test "an ending is marked, in the table and the chart too, unless it comes in a seen hour" {
  tab = open_short_report(1)
  for (budget, ending, until) in [
    ("1000", "Lasts (est.)", "24:00 (est.)"),
    ("300", "Dry 14:00 (est.)", "14:00 (est.)"),
    ("239.99", "Dry 11:59", "11:59"),
    ("225", "Dry 11:30", "11:30"),
  ] {
    tab.type("Monday's budget", budget)
    tab.press("enter")
    expect tab.texts(css(".ending"))[..2] == [ending, "Lasts"]
    expect tab.texts(css("#days tbody td"))[1] == until and tab.count(css(".cell.missed")) == 0
    expect tab.texts(css("#spending li"))[..2]
      == ["Before, until {until}", "Your bids, until {until}"]
  }
}

test "the mark goes once every unseen hour is off, though the forecast from before keeps it" {
  tab = open_short_report(1000)
  paint(tab, "Off", 12, 22)
  expect tab.texts(css(".ending"))[0] == "Lasts (est.)"
  expect tab.texts(css(".summary .note")) == ["$120.00 is estimated"]
  tab.click(css("#hour-23"))
  expect tab.texts(css(".ending"))[0] == "Lasts" and tab.texts(css(".now"))[1] == "$240.00"
  expect not tab.has_text(css(".summary"), "estimated")
  expect tab.texts(css("#days tbody td"))[1] == "24:00 (est.) → 24:00"
  expect tab.texts(css("#spending li"))[..2]
    == ["Before, until 24:00 (est.)", "Your bids, until 24:00"]
}

test "the grid stays put while a stroke takes the marks away" {
  tab = open_short_report(300)
  tab.click(css("button.swatch", text: "Off"))
  for width in [1400, 390] {
    tab.resize(width, 2000)
    before = tab.bounding_box(css("#hours"))
    tab.point_at(css("#hour-12"), 5.0, 5.0)
    tab.pointer_down()
    tab.point_at(css("#hour-23"), 5.0, 5.0)
    expect tab.texts(css(".ending"))[0] == "Lasts" and tab.bounding_box(css("#hours")) == before
    tab.press("escape")
    tab.pointer_up()
  }
}
