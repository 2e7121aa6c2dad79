import json
import random
import test_tabs { BrowserTab, css, open_tab }
import ../fixtures { dated_headings, office_report, rows_on, varied_week }
import ../report { Report, Tally }
import ../schedule { Block, Schedule }
import ./steps { open_report, open_small_week, paint }

with test_tabs

fn listed_ranges(tab: BrowserTab) -> List<Text> {
  tab.texts(css("#export tbody td")).chunks(4).map(row => row.join("|"))
}

// The count in the warning about empty hours, or none if there's no warning.
fn warned_hours(tab: BrowserTab) -> Text? {
  warning = try tab.texts(css("#export #empty-hours")).first()
  "{try warning.words().list().first_where(word => word.to_int() is not none)}"
}

test "the table, the file and the clipboard all have the painted ranges" {
  tab = open_small_week()
  paint(tab, "−20%", 5, 11)
  paint(tab, "Off", 9, 9)
  expect tab.is_visible("Your schedule, in 11 ranges")
  expect listed_ranges(tab)[..3] == [
    "Mon|00:00–05:00|0%|4 empty hours",
    "Mon|05:00–09:00|−20%|2 thin hours 4 empty hours",
    "Mon|09:00–10:00|Off|",
  ]

  tab.click("Download CSV")
  file = tab.downloads()[0].text()
  expect file.lines().size == 12
  expect file.lines()[1..7] == [
    "Monday,00:00,05:00,0%",
    "Monday,05:00,09:00,-20%",
    "Monday,09:00,10:00,-100%",
    "Monday,10:00,12:00,-20%",
    "Monday,12:00,24:00,0%",
    "Tuesday,00:00,24:00,0%",
  ]

  tab.click("Copy")
  expect tab.copied() == file.replace(",", "\t") and tab.is_visible("The schedule is copied.")
}

test "the suggestions can be merged down to six ranges a day, and still last" {
  tab = open_tab("/")
  tab.click("Apply suggestions")
  expect tab.has_text(css("#crowded"), "7 days have more than the 6 ranges")
  tab.click("Merge similar hours")
  expect not tab.is_visible(css("#crowded")) and tab.count(css(".cell.unfounded")) == 0
  expect tab.texts(css(".ending")) == List.filled(7, "Lasts")
  tab.click("Download CSV")
  lines = tab.downloads()[0].text().lines().map(line => "{line}")
  expect Day.all.all(day => 1 <= lines.count(line => line.starts_with(day.title)) <= 6)
}

test "a day that can't be merged says why" {
  tab = open_small_week()
  for hour in [1, 3, 5] { paint(tab, "+20%", hour, hour) }
  expect tab.has_text(css("#crowded"), "repaint") and not tab.is_visible("Merge similar hours")
}

test "an office-hours campaign is warned that its schedule would run all week" {
  tab = open_report(office_report, 1000)
  expect tab.texts(css("#empty-hours")) == [
    "This schedule would run ads in 160 empty hours, where your report has no clicks and no cost. "
      + "The forecast counts no spend there. If your ads weren't scheduled then, paint those hours Off.",
  ]

  other_days = Day.all[1..].map(day => "{day.short}|00:00–24:00|0%|24 empty hours")
  expect listed_ranges(tab) == ["Mon|00:00–24:00|0%|16 empty hours"] + other_days

  tab.click("Apply suggestions")
  expect warned_hours(tab) == "160" and tab.texts(css(".now"))[..2] == ["$411.68", "$93.80"]
  expect listed_ranges(tab)
    == [
      "Mon|00:00–07:00|0%|7 empty hours",
      "Mon|07:00–13:00|−80%|2 empty hours",
      "Mon|13:00–19:00|+80%|2 empty hours",
      "Mon|19:00–24:00|0%|5 empty hours",
    ] + other_days
}

test "the warning goes once every empty hour is off, and the sample has none" {
  set_time_limit(120s)  // It paints with dozens of keys, and each redraws the grid.
  tab = open_report(office_report, 1000)
  tab.resize(1400, 1000)
  paint(tab, "Off", 0, 8)
  paint(tab, "Off", 17, 23)
  expect warned_hours(tab) == "144"
  expect listed_ranges(tab)[..3] == [
    "Mon|00:00–09:00|Off|7 thin hours",
    "Mon|09:00–17:00|0%|",
    "Mon|17:00–24:00|Off|5 thin hours",
  ]

  tab.drag(css("#hour-24"), css("#hour-167"))
  expect warned_hours(tab) is none
  tab.click("Undo")
  expect warned_hours(tab) == "144"

  for _ in 0..3 { tab.click("Undo") }
  expect tab.is_visible("Sample data") and not tab.has_text(css("#export"), "empty")
}

test "an unseen hour isn't empty" {
  tab = open_report(office_report, 1000, old_budget: 80)
  expect warned_hours(tab) == "153" and listed_ranges(tab)[0] == "Mon|00:00–24:00|0%|9 empty hours"
}

test "an hour with only a cost isn't empty, and one with only sales is" {
  tab = open_report("{office_report}2026-12-07,3,0,5,0\n2026-12-07,4,0,0,40", 1000)
  expect warned_hours(tab) == "159"
  paint(tab, "Off", 3, 3)
  expect warned_hours(tab) == "159"
  paint(tab, "Off", 4, 4)
  expect warned_hours(tab) == "158"
}

test "a range's two cautions both show whole" {
  tab = open_report(office_report, 1000)
  tab.drag(css("#hour-24"), css("#hour-47"))
  expect listed_ranges(tab)[1] == "Tue|00:00–24:00|−40%|24 thin hours 24 empty hours"
  for width in [320, 880, 1400] {
    tab.resize(width, 800)
    expect not tab.overflows_horizontally(css("#export td"))
  }
}

test "Caution sorts by thin hours, and then by empty ones" {
  tab = open_report(office_report, 1000)
  paint(tab, "Off", 0, 0)
  tab.click(css("#export th button", text: "Caution"))
  expect listed_ranges(tab).map(row => row.cut_last('|').1 else "")
    == ["15 empty hours"] + List.filled(6, "24 empty hours") + ["1 thin hour"]
}

// Some weeks have many hours with no traffic, and others have one or none. The schedule has few
// ranges, since a long list only draws those in sight.
fn gappy_week(seed: u32) -> (Report, Schedule) {
  var noise = random.new(Int(seed)), report = varied_week(seed).0.report
  rarity = [2, 10, 200][seed % 3]
  for edit tally in report.hours {
    tally = Tally { clicks: noise.below(2), cost: noise.below(2), sales: noise.below(2) }
    if noise.below(rarity) > 0 and tally.cost == 0 { tally.clicks = 1 }
  }

  var schedule = Schedule.unchanged()
  for bid in [[-90, 5, 100][noise.below(3)], -100] {
    day = noise.below(6) * 24
    block = Block { anchor: day + noise.below(24), corner: day + noise.below(48) }
    schedule = schedule.painted(block, bid)
  }

  (report, schedule)
}

test "the warning and each range count the empty hours that the copied schedule runs in" {
  set_time_limit(120s)  // It draws 18 different weeks.
  tab = open_tab("/")
  for seed in 0..18 {
    (report, schedule) = gappy_week(u32(seed))
    work = `{"budgets":[1,1,1,1,1,1,1],"report":`
      + "{json.encode(report)},\"schedule\":{json.encode(schedule)}}"
    tab.store(:local, "work", work)
    tab.click("Copy")

    copied = tab.copied() else panic("the schedule should be copied")
    counts = copied.lines()[1..].map(line => {
      [title, start, end, bid] = line.split('\t').list() else panic("a range has four cells")
      midnight = (Day.all.find_where(day => day.title == title) else panic("a day")) * 24
      [from, to] = [start, end].map(time => time.first_bytes(2).to_int() else panic("an hour"))
        else panic("two times")
      List.filled_by(to - from, at => midnight + from + at).count(slot => {
        is_seen = report.cutoff?.dates_seen[slot] != 0
        bid != "-100%" and is_seen and report.hours[slot].clicks + report.hours[slot].cost == 0
      })
    })

    expect warned_hours(tab) == if counts.sum() > 0 { some("{counts.sum()}") } else { none }
    cautions = tab.texts(css("#export tbody td")).chunks(4).map(row => row[3])
    expect cautions.size == counts.size
    for at, count in counts {
      words = cautions[at].words().list()
      expect words.find("empty").map(after => "{words[after - 1]}")
        == if count > 0 { some("{count}") } else { none }
    }
  }
}

test "README.md's example goes from a report to a schedule as it says" {
  report = """
    Date,Hour,Clicks,Cost,Sales
    2026-12-07,9,100,100.00,150.00
    2026-12-07,20,100,100.00,650.00
    """

  tab = open_report(report, 100)
  expect tab.texts(css(".now"))[..2] == ["$150.00", "$100.00"]
  expect tab.texts(css(".ending"))[0] == "Dry 20:00"
  expect tab.count(css(".cell.missed")) == 1 and tab.is_visible(css("#hour-20.missed"))

  tab.click("Apply suggestions")
  expect tab.texts(css(".now"))[..2] == ["$634.00", "$96.12"]
  expect tab.texts(css(".ending"))[0] == "Lasts" and warned_hours(tab) == "166"

  tab.click("Download CSV")
  expect tab.downloads()[0].text().lines()[..7] == [
    "Day,Start,End,Bid adjustment",
    "Monday,00:00,07:00,0%",
    "Monday,07:00,12:00,-80%",
    "Monday,12:00,18:00,0%",
    "Monday,18:00,23:00,-10%",
    "Monday,23:00,24:00,0%",
    "Tuesday,00:00,24:00,0%",
  ]
}

test "one empty hour is warned of in the singular, and leaves no caution once it's off" {
  days = List.filled_by(7, at => rows_on("2026-12-{(7 + at).zero_pad(2)}", 0, 23, "100,10,40"))
  tab = open_report(dated_headings + days.join("").replace("2026-12-09,3,100,10,40\n", ""), 240)
  warning = tab.texts(css("#empty-hours"))[0]
  expect warning.contains(" 1 empty hour,") and warning.ends_with("paint that hour Off.")
  expect listed_ranges(tab).filter(row => not row.ends_with("|"))
    == ["Wed|00:00–24:00|0%|1 empty hour"]

  tab.click(css("button.swatch", text: "Off"))
  tab.click(css("#hour-51"))
  expect listed_ranges(tab)[3] == "Wed|03:00–04:00|Off|"
  expect listed_ranges(tab).all(row => row.ends_with("|"))
  expect warned_hours(tab) is none and not tab.is_visible(css("#unfounded"))
}
