import test_tabs { css, open_tab }
import ./steps { open_small_week, paint }

with test_tabs

test "the table, the file and the clipboard all have the painted ranges" {
  tab = open_small_week()
  paint(tab, "−20%", 5, 11)
  paint(tab, "Off", 9, 9)
  expect tab.is_visible("Your schedule, in 11 ranges")
  expect tab.texts(css("#export tbody td"))[..12].chunks(4).map(row => row.join("|"))
    == ["Mon|00:00–05:00|0%|", "Mon|05:00–09:00|−20%|2 thin hours", "Mon|09:00–10:00|Off|"]

  tab.click("Download CSV")
  file = tab.downloads()[0].text()
  expect file.lines().size == 12
  expect file.lines()[1..7] == [
    "Monday,00:00,05:00,0%",
    "Monday,05:00,09:00,-20%",
    "Monday,09:00,10:00,-100%",
    "Monday,10:00,12:00,-20%",
    "Monday,12:00,24:00,0%",
    "Tuesday,00:00,24:00,0%",
  ]

  tab.click("Copy")
  expect tab.copied() == file.replace(",", "\t") and tab.is_visible("The schedule is copied.")
}

test "the suggestions can be merged down to six ranges a day, and still last" {
  tab = open_tab("/")
  tab.click("Apply suggestions")
  expect tab.has_text(css("#crowded"), "7 days have more than the 6 ranges")
  tab.click("Merge similar hours")
  expect not tab.is_visible(css("#crowded")) and tab.count(css(".cell.unfounded")) == 0
  expect tab.texts(css(".ending")) == List.filled(7, "Lasts")
  tab.click("Download CSV")
  lines = tab.downloads()[0].text().lines().map(line => "{line}")
  expect Day.all.all(day => 1 <= lines.count(line => line.starts_with(day.title)) <= 6)
}

test "a day that can't be merged says why" {
  tab = open_small_week()
  for hour in [1, 3, 5] { paint(tab, "+20%", hour, hour) }
  expect tab.has_text(css("#crowded"), "repaint") and not tab.is_visible("Merge similar hours")
}
