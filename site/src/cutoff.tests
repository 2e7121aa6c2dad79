import random
import time { Date }
import ./fixtures {
  dated_headings, gapped_report, mixed_report, report_from, rows_on, short_report,
}
import ./wording

fn seen_on(report: Report, day: Day) -> List<Int> {
  List.filled_by(24, hour => Int(report.dates_seen(slot_at(day, hour))))
}

test "an evening that one of two dates missed was seen on the other" {
  report = report_from(mixed_report, 24_000)
  expect seen_on(report, :monday) == List.filled(12, 2) + List.filled(12, 1)
  expect cut_dates(report, :monday) == 1 and report.unseen_count() == 0
}

test "a date is cut from 95% of the old budget" {
  expect report_from(short_report, each(1, 24_000, 25_263)).unseen_count() == 12
  expect report_from(short_report, 25_264).unseen_count() == 0
  expect report_from("{dated_headings}2026-12-07,0,1,95,0", 10_000).unseen_count() == 23
}

test "only a cost at 23:00 keeps a date from being cut" {
  until_ten = "{dated_headings}2026-12-07,22,1,100,0\n"
  expect report_from("{until_ten}2026-12-07,23,500,0,900", 10_000).unseen_count() == 1
  expect report_from("{until_ten}2026-12-07,23,0,0.01,0", 10_000).unseen_count() == 0
}

test "without dates, each of a weekday's has its cost divided by the weeks, unrounded" {
  text = short_report.replace("2026-12-07", "Monday")
  expect cut_dates(report_from(text, 24_000, weeks: 2), :monday) == 0
  report = report_from(text, 12_000, weeks: 2)
  expect cut_dates(report, :monday) == 2
  expect seen_on(report, :monday) == List.filled(12, 2) + List.filled(12, 0)

  // 95% of 10 cents is just half of 19, and 95% of 21 cents is a little over half of 39.
  expect cut_dates(report_from("{dated_headings}Mon,0,1,0.19,0", 10, weeks: 2), :monday) == 2
  expect cut_dates(report_from("{dated_headings}Mon,0,1,0.39,0", 21, weeks: 2), :monday) == 0
  expect report_from(text, 1_000_000_000_000, weeks: Int.max_value()).unseen_count() == 0
}

test "a date with no cost saw nothing, but only on a weekday with a cut date" {
  report = report_from(gapped_report + each("", "2026-12-14,9,5,0,20"), 10_000)
  expect seen_on(report, :monday) == [2, 2, 1, 1] + List.filled(20, 0)
  expect seen_on(report, :tuesday) == List.filled(24, 2)
  expect seen_on(report_from(gapped_report, 20_000), :monday) == List.filled(24, 3)
}

test "a date's rows count together, however it's written" {
  text = "{dated_headings}7 Dec 2026,9,1,50,0\n2026-12-08,1,1,1,0\n2026-12-07,3,1,50,0"
  expect report_from(text, 10_000).unseen_count() == 14
}

test "an average day's cost is still what was really spent" {
  expect report_from(gapped_report, 10_000).average_daily_cost() == 6666
}

test "the most dates that could be cut can be counted" {
  rows = Day.all.map(day => rows_on(day.title, 0, 22, "1,10000000000,0"))
  report = report_from(dated_headings + rows.join(""), 1, weeks: 24_210_526_315_789)
  expect wording.cuts(report) == "169,473,684,210,523 dates were cut, and 7 hours are unseen."
}

// The hours that a date with these costs saw, if it was cut.
fn hours_before_cut(costs: [Int], old_budget: Int) -> Int? {
  last = try costs.find_last_where(cost => cost > 0)
  if last < 23 and costs.sum() * 20 >= old_budget * 19 { last + 1 } else { none }
}

test "each hour was seen on the dates that a walk through the calendar finds" (seed: u32) {
  var noise = random.new(Int(seed)), rows = List<Text>()
  var calendar = List.filled(7, List<List<Int>>())
  first = noise.below(7)
  for offset in first..first + 7 + noise.below(25) {
    date = Date.of(2026, 12, 7)?.plus_days(offset) else panic("that's a date")
    var costs = List.filled(24, 0)
    rows.push("{date},{noise.below(24)},3,0,5")
    for _ in 0..noise.below(8) {
      (hour, dollars) = (noise.below(24), noise.below(8))
      costs[hour] += dollars * 100
      rows.push("{date},{hour},1,{dollars},9")
    }

    calendar[offset % 7].push(costs)
  }

  noise.shuffle(edit rows)
  old_budget = 100 * (1 + noise.below(25))
  report = report_from(dated_headings + rows.join("\n"), old_budget)
  for day in Day.all {
    cut = calendar[Int(day)].count(costs => hours_before_cut(costs, old_budget) is not none)
    var seen = List.filled(24, 0)
    for costs in calendar[Int(day)] {
      if cut > 0 and costs.sum() == 0 { continue }
      for hour in 0..(hours_before_cut(costs, old_budget) else 24) { seen[hour] += 1 }
    }

    expect seen_on(report, day) == seen and cut_dates(report, day) == cut
  }
}
