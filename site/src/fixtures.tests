// A campaign that's small enough to work out by hand.
import ./campaign { Campaign }
import ./curve { Curve }
import ./evidence { Pooling }
import ./forecast { Amount }
import ./report { Report, Tally }

// Only Monday has traffic. It has a lucky sale at 03:00, poor hours at 09:00 and 22:00, and a good
// one at 20:00. It costs $305 in all, and returns 3 times that.
pub fn small_campaign(budget: Amount) -> Campaign {
  var report = Report.empty()
  report.hours[3] = Tally { clicks: 5, cost: 500, sales: 11_500 }
  report.hours[9] = Tally { clicks: 100, cost: 10_000, sales: 15_000 }
  report.hours[20] = Tally { clicks: 100, cost: 10_000, sales: 54_000 }
  report.hours[22] = Tally { clicks: 100, cost: 10_000, sales: 11_000 }
  Campaign {
    report,
    budgets: List.filled(7, budget),
    curve: Curve(:typical),
    pooling: Pooling { minimum_clicks: 100, reach: 0 },
  }
}
