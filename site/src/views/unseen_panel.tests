import test_tabs { css, open_tab }
import ../fixtures { short_report }
import ./steps { enter, open_report, open_short_report }

with test_tabs

test "the setting scales the estimates, in the forecast from before too" {
  tab = open_short_report(1000)
  expect tab.texts(css(".now"))[..2] == ["$2,400.00", "$600.00"]
  for (percent, spend) in [("50", "$420.00"), ("0", "$240.00")] {
    enter(tab, "Traffic in unseen hours", percent)
    expect tab.texts(css(".now"))[1] == spend and tab.texts(css(".was"))[1] == "unchanged"
    expect tab.texts(css(".ending"))[0] == "Lasts (est.)"
  }
}

test "it's a whole number from 0 to 200, and the last good one is saved" {
  tab = open_tab("/")
  totals = tab.texts(css(".now"))
  for good in ["0", "200", "50"] {
    enter(tab, "Traffic in unseen hours", good)
    expect tab.value("Traffic in unseen hours") == good and tab.texts(css(".now")) == totals
  }

  for bad in ["201", "", "-1", "46.5", "half"] {
    enter(tab, "Traffic in unseen hours", bad)
    expect tab.value("Traffic in unseen hours") == "50"
  }

  expect tab.is_disabled("Undo")
  tab.reload()
  expect tab.value("Traffic in unseen hours") == "50"
}

test "the old budget is shown, and today's budgets don't alter it" {
  tab = open_short_report(100)
  tab.type("Monday's budget", "1000")
  tab.press("enter")
  tab.click("Give every day Monday's budget")
  expect tab.is_visible("Old daily budget: $240.00.") and tab.texts(css(".now"))[1] == "$600.00"
}

test "an old budget that cuts no date is shown, and changes nothing else" {
  without = open_report(short_report, 200).screen()
  expect open_report(short_report, 200, old_budget: 253).screen()
    == without.replace("This report has no old daily budget.", "Old daily budget: $253.00.")
}
