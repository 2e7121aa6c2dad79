import test_tabs { css, open_tab }
import time
import ../fixtures { dated_headings, mixed_report, short_report, small_report }
import ../week { Day }
import ./steps { open_report, open_small_week, paint, painted_hours }

with test_tabs

test "a pasted report is spent against its budget, and is still there after a reload" {
  tab = open_small_week()
  tab.reload()

  // 03:00 takes $5, and the other $95 lasts for 57 minutes of 09:00.
  expect tab.texts(css(".ending"))[..2] == ["Dry 09:57", "Lasts"]
  expect tab.count(css(".cell.unreached")) == 14 and tab.count(css(".cell.missed")) == 1
  expect tab.name_of(css("#hour-20")) == "Monday 20:00, 0%, a good hour that's never reached"
  expect (tab.attribute(css("#hour-9 .night"), "style") else "").contains("95%")
}

test "the dialog says what it read, or what's wrong, and keeps a draft" {
  tab = open_tab("/")
  tab.click("Paste a report")
  tab.type("Report", small_report.replace("Mon,9", "Mon,99"))
  expect tab.texts(css("#reading")) == ["Line 3: “99” isn't an hour from 0 to 23."]
  expect tab.is_disabled("Use this report")
  tab.type("Report", small_report)
  tab.click("Cancel")
  expect tab.is_visible("Sample data")
  tab.click("Paste a report")
  expect tab.texts(css("#reading"))
    == ["6 rows, with 730 clicks, $710.00 of cost and $2,130.00 of sales. 162 hours had no clicks."]
}

test "a report with no dates needs its weeks, and gets an average day as its budget" {
  tab = open_tab("/")
  paint(tab, "Off", 0, 0)
  tab.click("Paste a report")
  tab.type("Report", small_report)
  tab.click("Use this report")
  expect tab.is_visible("Cancel")
  tab.type(css("#weeks"), "2")
  tab.click("Use this report")
  expect tab.value("Friday's budget") == "177.50"
  expect painted_hours(tab) == "" and not tab.is_visible("Sample data")
}

test "a newer report keeps the bids and budgets, and can be undone" {
  tab = open_small_week()
  paint(tab, "Off", 0, 0)
  tab.click("Paste a report")
  tab.type("Report", "Date,Hour,Clicks,Cost,Orders\n2027-01-04,5,9,€200,3")
  tab.type(css("#sale-value"), "20")
  expect tab.has_text(css("#reading"), "1 row from 2027-01-04 to 2027-01-04")
  expect tab.has_text(css("#reading"), "€60.00 of sales")
  tab.click("Use this report")
  expect painted_hours(tab) == "0:Off" and tab.texts(css(".ending"))[0] == "Dry 05:30"
  tab.click("Undo")
  expect tab.texts(css(".ending"))[0] == "Dry 09:57"
}

test "going back to the sample forgets the report" {
  tab = open_small_week()
  expect (tab.stored(:local, "work") else "").contains("108000")
  tab.click("Back to the sample")
  tab.click("Remove them")
  expect tab.is_visible("Sample data")
    and not (tab.stored(:local, "work") else "").contains("108000")
  tab.click("Undo")
  expect tab.texts(css(".ending"))[0] == "Dry 09:57"
}

test "a year of hourly rows averages out to one week" {
  var year = "Date,Hour,Clicks,Cost,Sales\n"
  for hour in 0..365 * 24 {
    date = time.Date.of(2026, 1, 1)?.plus_days(hour / 24) else panic("that's a date")
    year.add("{date},{hour % 24},3,1.00,2.50\n")
  }

  tab = open_tab("/")
  tab.click("Paste a report")
  tab.add_file("year.csv", "text/csv", year.bytes)
  tab.drop_files("Report", ["year.csv"])
  tab.click("Use this report")
  expect tab.texts(css(".now")) == ["$420.00", "$168.00", "504", "2.50×", "0", "0"]
}

test "a dropped file is read, unless it isn't text" {
  tab = open_tab("/")
  tab.click("Paste a report")
  tab.add_file("hours.csv", "text/csv", small_report.bytes)
  tab.drop_files("Report", ["hours.csv"])
  expect tab.value("Report") == small_report
  tab.add_file("hours.xlsx", "application/zip", [0x50, 0x4b, 0xff])
  tab.drop_files("Report", ["hours.xlsx"])
  expect tab.has_text(css(".toast"), "isn't text") and tab.value("Report") == small_report
}

test "the dialog names the rows that it took for totals" {
  tab = open_tab("/")
  tab.click("Paste a report")
  tab.paste(
    "Report",
    """
      Campaign,Day,Hour,Clicks,Cost,Sales
      Shoes,Mon,9,1,1,1
      Total: Gym,Mon,9,5,5,5
      Total: Gym,Mon,10,5,5,5
      Total,,,11,11,11
      """,
  )
  expect tab.has_text(css("#reading"), "Skipped 3 rows as totals: “Total: Gym”, “Total”.")
}

test "a CSV file that isn't UTF-8 gets advice that works" {
  tab = open_tab("/")
  tab.click("Paste a report")

  // This is how Excel's plain CSV writes £.
  tab.add_file("hours.csv", "text/csv", concat([
    "Day,Hour,Clicks,Cost,Sales\nMon,1,1,",
    [0xa3],
    "5,6",
  ]))
  tab.drop_files("Report", ["hours.csv"])
  expect tab.has_text(css(".toast"), "Save it as “CSV UTF-8”")
}

test "yen are shown as yen, before and after a reload" {
  report = "Day,Hour,Currency code,Clicks,Cost,Sales\nMon,3,JPY,5,400,2000"
  tab = open_report(report, 1000, weeks: 1)
  expect tab.texts(css(".now"))[..2] == ["JPY 2,000.00", "JPY 400.00"]
  tab.reload()
  expect tab.texts(css(".now"))[..2] == ["JPY 2,000.00", "JPY 400.00"]
  expect tab.screen().contains("Daily budget (JPY)") and not tab.screen().contains("$")
}

test "an export with codes in its headings, a total and a copyright notice" {
  set_time_limit(120s)  // It types two reports, a key at a time.
  tab = open_tab("/")
  tab.click("Paste a report")
  report = """
    Date,Hour,Clicks,Spend (EUR),Revenue (EUR)
    2026-12-01,3,5,.50,2.00
    Total,-,5,.50,2.00

    ©2027 All rights reserved.
    """

  tab.type("Report", report.replace("Revenue (EUR)", "Revenue (USD)"))
  expect tab.has_text(css("#reading"), "EUR and USD") and tab.is_disabled("Use this report")
  tab.type("Report", report)
  expect tab.texts(css("#reading")) == [
    "1 row from 2026-12-01 to 2026-12-01, with 5 clicks, €0.50 of cost and €2.00 of sales. "
      + "167 hours had no clicks. Skipped 1 row as totals: “Total”. "
      + "Skipped 1 row below the figures: “©2027 All rights reserved.”.",
  ]

  tab.type(css("#daily-budget"), "100")
  tab.click("Use this report")
  expect tab.texts(css("#days tbody td"))[5..10] == ["Tuesday", "24:00", "€0.50", "5", "€2.00"]
}

test "1 to 13 December has two Tuesdays and two Sundays to average over" {
  report = "Date,Hour,Clicks,Cost,Sales\n12/1/2026,3,5,4.00,8.00\n12/13/2026,3,5,4.00,8.00"
  tab = open_report(report, 100)
  expect tab.texts(css("#days tbody td")).chunks(5).map(row => row[2]).join(" ")
    == "$0.00 $2.00 $0.00 $0.00 $0.00 $0.00 $2.00"
}

test "the dialog counts the cut dates and the unseen hours" {
  tab = open_tab("/")
  tab.click("Paste a report")
  undated = short_report.replace("2026-12-07", "Monday")
  tab.paste("Report", undated)
  tab.type(css("#old-budget"), "240")
  expect not tab.has_text(css("#reading"), "cut")
  tab.type(css("#weeks"), "2")
  for (report, old_budget, counts) in [
    (undated, "240", "0 dates were cut, and 0 hours"),
    (undated, "120", "2 dates were cut, and 12 hours"),
    (mixed_report, "240", "1 date was cut, and 0 hours"),
    (short_report, "252.63", "1 date was cut, and 12 hours"),
    (short_report, "252.64", "0 dates were cut, and 0 hours"),
  ] {
    tab.type("Report", "")
    tab.paste("Report", report)
    tab.type(css("#old-budget"), old_budget)
    expect tab.texts(css("#reading"))[0].ends_with(". {counts} are unseen.")
  }
}

test "an old budget of zero is refused, as is one that isn't an amount" {
  tab = open_tab("/")
  tab.click("Paste a report")
  tab.paste("Report", short_report)
  for bad in ["0", "0.00", "-5", "lots", "10000000000.01"] {
    tab.type(css("#old-budget"), bad)
    tab.click("Use this report")
    expect tab.value(css("#old-budget")) == bad and tab.stored(:local, "work") is none
  }

  tab.type(css("#old-budget"), "0.01")
  tab.click("Use this report")
  expect tab.stored(:local, "work") is not none
}

test "an old budget is saved and undone with its report, and a blank budget is what was spent" {
  tab = open_tab("/")
  tab.click("Paste a report")
  tab.paste("Report", short_report)
  tab.type(css("#old-budget"), "240")
  tab.click("Use this report")
  if each(false, true) { tab.reload() }
  for day in Day.all { expect tab.value("{day.title}'s budget") == "240.00" }
  expect tab.texts(css(".ending"))[0] == "Dry 12:00 (est.)"

  tab.click("Paste a report")
  tab.paste("Report", short_report)
  tab.click("Use this report")
  expect tab.texts(css(".ending"))[0] == "Lasts" and tab.count(css(".cell.unseen")) == 0
  tab.click("Undo")
  expect tab.texts(css(".ending"))[0] == "Dry 12:00 (est.)" and tab.count(css(".cell.unseen")) == 12
}

test "kept budgets aren't converted to a new report's currency" {
  tab = open_report("{dated_headings}2026-12-07,9,100,50.00,200.00", 500)
  tab.click("Paste a report")
  tab.type("Report", "Currency,{dated_headings}JPY,2026-12-07,9,100,5000,20000")
  tab.click("Use this report")
  expect tab.texts(css(".now"))[..2] == ["JPY 2,000.00", "JPY 500.00"]
  expect tab.texts(css(".ending"))[0] == "Dry 09:06"
}
