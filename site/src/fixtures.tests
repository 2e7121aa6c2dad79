// A campaign that's small enough to work out by hand.
import ./campaign { Campaign }
import ./curve { Curve }
import ./evidence { Pooling }
import ./report { Figure, Report, Tally }
import ./schedule { Bid, Block, Schedule }

// Only Monday has traffic. It has a lucky sale at 03:00, poor hours at 09:00 and 22:00, and a good
// one at 20:00. It costs $305 in all, and returns 3 times that.
pub fn small_campaign(budget: Figure) -> Campaign {
  var report = Report.empty()
  report.hours[3] = Tally { clicks: 5, cost: 500, sales: 11_500 }
  report.hours[9] = Tally { clicks: 100, cost: 10_000, sales: 15_000 }
  report.hours[20] = Tally { clicks: 100, cost: 10_000, sales: 54_000 }
  report.hours[22] = Tally { clicks: 100, cost: 10_000, sales: 11_000 }
  Campaign {
    report,
    budgets: List.filled(7, budget),
    curve: Curve(:typical),
    pooling: Pooling { minimum_clicks: 100, reach: 0 },
  }
}

// A few generated values, from which to build a whole week and its bids.
pub data Sketch {
  tallies: List<(u8, u16, u16)>,
  strokes: List<(Block, Bid)>,
  budget: u16,
  pooling: Pooling,
}

pub fn Sketch.campaign(self) -> Campaign {
  var report = Report.empty()
  for slot in 0..if @tallies.is_empty() { 0 } else { 168 } {
    (clicks, cost, sales) = @tallies[slot % @tallies.size]
    report.hours[slot] = Tally { clicks, cost, sales }
  }

  Campaign { ..small_campaign(Int(@budget) * 10), report, pooling: @pooling }
}

pub fn Sketch.schedule(self) -> Schedule {
  var schedule = Schedule.unchanged()
  for (block, bid) in @strokes { schedule = schedule.painted(block, bid) }
  schedule
}
