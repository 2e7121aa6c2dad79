// A made-up shop, so that the first visit has something to paint. Its customers browse at work and
// buy in the evening, by which time its budget is usually gone.
import random
import ./campaign { Budgets }
import ./report { Report, Tally }
import ./week { day_of, hour_of }

pub const history = make_report()
pub const budgets: Budgets = List.filled(7, 40_000)

const weeks = 4

const clicks_by_hour = [
  9, 5, 3, 2, 2, 4, 9, 17, 29, 38, 43, 45, 49, 47, 43, 40, 37, 35, 37, 42, 45, 40, 29, 17,
]

// How many clicks in a thousand end in a sale.
const buyers_by_hour = [
  34, 26, 22, 22, 22, 26, 34, 40, 32, 24, 22, 26, 40, 30, 22, 24, 30, 42, 56, 68, 76, 72, 60, 44,
]

const traffic_by_day = [1.15, 1.06, 1.0, 0.93, 0.8, 0.56, 0.86]

fn make_report() -> Report {
  var made = Report.empty(weeks), noise = random.new(7)
  for slot, edit tally in made.hours {
    hour = hour_of(slot)
    usual_clicks = F64(weeks * clicks_by_hour[hour]) * traffic_by_day[Int(day_of(slot))]
    clicks = (usual_clicks * (0.88 + 0.24 * noise.float())).round()

    // Sales come whole, so a quiet hour looks either worthless or wonderful.
    expected_orders = clicks * F64(buyers_by_hour[hour]) / 1000.0
    orders = (expected_orders * (0.85 + 0.3 * noise.float()) + noise.float()).floor()
    tally = Tally {
      clicks: clicks.to_int_clamped(),
      cost: (clicks * (82.0 + 14.0 * noise.float())).to_int_clamped(),
      sales: (orders * (6400.0 + 1400.0 * noise.float())).to_int_clamped(),
    }
  }

  made
}
