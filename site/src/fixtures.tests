// A campaign and reports that are small enough to work out by hand, and two ways to generate
// others.
import random
import ./campaign { Campaign }
import ./curve { Curve, Shape }
import ./cutoff { with_old_budget }
import ./evidence { Pooling }
import ./paste { Options }
import ./report { Cutoff, DateCount, Figure, Occurrences, OldBudget, Report, Tally }
import ./schedule { Bid, Block, Schedule }

// Only Monday has traffic. It has a lucky sale at 03:00, poor hours at 09:00 and 22:00, and a good
// one at 20:00. It costs $305 in all, and returns 3 times that.
pub fn small_campaign(budget: Figure) -> Campaign {
  var report = Report.empty()
  report.hours[3] = Tally { clicks: 5, cost: 500, sales: 11_500 }
  report.hours[9] = Tally { clicks: 100, cost: 10_000, sales: 15_000 }
  report.hours[20] = Tally { clicks: 100, cost: 10_000, sales: 54_000 }
  report.hours[22] = Tally { clicks: 100, cost: 10_000, sales: 11_000 }
  Campaign {
    report,
    budgets: List.filled(7, budget),
    curve: Curve(:typical),
    pooling: Pooling { minimum_clicks: 100, reach: 0 },
    unseen_traffic: 100,
  }
}

// A few generated values, from which to build a whole week and its bids.
pub data Sketch {
  tallies: List<(u8, u16, u16)>,
  strokes: List<(Block, Bid)>,
  budget: u16,
  pooling: Pooling,
}

pub fn Sketch.campaign(self) -> Campaign {
  var report = Report.empty()
  for slot in 0..if @tallies.is_empty() { 0 } else { 168 } {
    (clicks, cost, sales) = @tallies[slot % @tallies.size]
    report.hours[slot] = Tally { clicks, cost, sales }
  }

  Campaign { ..small_campaign(Int(@budget) * 10), report, pooling: @pooling }
}

pub fn Sketch.schedule(self) -> Schedule {
  var schedule = Schedule.unchanged()
  for (block, bid) in @strokes { schedule = schedule.painted(block, bid) }
  schedule
}

// A week in which everything differs from day to day. A Sketch's days share a budget that's seldom
// near their cost, so its advice seldom has to pace them, and it has only the one curve.
pub fn varied_week(seed: u32) -> (Campaign, Schedule) {
  var noise = random.new(Int(seed)), report = Report.empty()
  for edit times in report.days_covered { times = 1 + noise.below(5) }
  for edit tally in report.hours {
    clicks = noise.below(120)
    tally = Tally {
      clicks,
      cost: clicks * (1 + noise.below(200)),
      sales: clicks * noise.below(900),
    }

    match noise.below(12) {
      0 => tally = Tally {}
      1 => tally.cost = 0
      2 => tally.sales = 0
      3 => tally.clicks = 0
      else => {}
    }
  }

  var budgets = List<Figure>()
  for day, times in report.days_covered {
    usual_cost = report.hours[day * 24..day * 24 + 24].sum(tally => tally.cost) / times
    budgets.push(usual_cost * noise.below([10, 100, 200][noise.below(3)]) / 100)
  }

  var curve = Curve(Shape.all[noise.below(3)], price_share: noise.below(101))
  if noise.below(2) == 0 { curve.move_point(1 + noise.below(3), noise.below(3) * 50) }

  var schedule = Schedule.unchanged()
  for _ in 0..noise.below(8) {
    block = Block { anchor: noise.below(168), corner: noise.below(168) }
    schedule = schedule.painted(block, max(-100, noise.below(49) * 5 - 140))
  }

  pooling = Pooling { minimum_clicks: 1 + noise.below(200), reach: noise.below(4) }
  if noise.below(2) == 0 {
    report.cutoff = varied_cutoff(report, noise.below(1_000_000))
  }

  (Campaign { report, budgets, curve, pooling, unseen_traffic: noise.below(201) }, schedule)
}

// Fewer dates see each day as it goes on. Its unseen hours keep their figures, to tempt the rules.
fn varied_cutoff(report: Report, seed: Int) -> Cutoff {
  var noise = random.new(seed), dates_seen = List<DateCount>()
  for covered in report.days_covered {
    var dates = 1 + noise.below(covered)
    for _ in 0..24 {
      dates_seen.push(dates)
      if noise.below(8) == 0 { dates = noise.below(dates + 1) }
    }
  }

  Cutoff { old_budget: 1, dates_seen }
}

pub const dated_headings = "Date,Hour,Clicks,Cost,Sales\n"

// A row for each hour from `first` to `last`, all with the same clicks, cost and sales.
pub fn rows_on(date: Str, first: Int, last: Int, figures: Str) -> Text {
  List.filled_by(last - first + 1, at => "{date},{first + at},{figures}\n").join("")
}

// These two weeks average out to a Monday that costs $305, and a Tuesday that costs $50. Monday has
// a lucky sale at 03:00, poor hours at 09:00 and 22:00, and a good one at 20:00.
pub const small_report = """
  Day,Hour,Clicks,Cost,Sales
  Mon,3,10,10,230
  Mon,9,200,200,300
  Mon,20,200,200,1080
  Mon,22,200,200,220
  Tue,10,60,40,200
  Tue,11,60,60,100
  """

// Each of Monday's hours costs $100 and sells $400.
pub const even_report = dated_headings + rows_on("2026-12-07", 0, 23, "100,100,400")

// Each of Monday's hours costs $10. The morning's each sell $10, and the rest $70.
pub const split_report = dated_headings
  + rows_on("2026-12-07", 0, 11, "100,10,10")
  + rows_on("2026-12-07", 12, 23, "100,10,70")

// A Monday that runs from 09:00 to 17:00, and sells better after lunch.
pub const office_report = dated_headings
  + rows_on("2026-12-07", 9, 12, "100,10,10")
  + rows_on("2026-12-07", 13, 16, "100,10,70")

// A Monday that has spent $240 by noon, and has nothing after that.
pub const short_report = dated_headings
  + rows_on("2026-12-07", 0, 5, "100,10,40")
  + rows_on("2026-12-07", 6, 11, "100,30,120")

// Two Mondays that cost $240 each. The first runs all day, and the second stops at noon.
pub const mixed_report = dated_headings
  + rows_on("2026-12-07", 0, 17, "50,10,40")
  + rows_on("2026-12-07", 18, 23, "50,10,100")
  + rows_on("2026-12-14", 0, 11, "100,20,80")

// Two Mondays that cost $100 each, by 02:00 and by 04:00, with a silent one between them.
pub const gapped_report = dated_headings
  + rows_on("2026-12-07", 0, 1, "10,50,100")
  + rows_on("2026-12-21", 0, 3, "10,25,50")

// The report that the page would make of this text. The old budget is in cents.
pub fn report_from(text: Str, old_budget: OldBudget? = none, weeks: Occurrences = 1) -> Report {
  reading = paste.read(text, Options { weeks })
  with_old_budget(reading.report, reading.spent, old_budget else return reading.report)
}

// That report with a daily budget in cents, and the settings that the page starts with.
pub fn campaign_from(text: Str, budget: Figure, old_budget: OldBudget? = none) -> Campaign {
  Campaign { ..small_campaign(budget), report: report_from(text, old_budget), pooling: Pooling {} }
}
