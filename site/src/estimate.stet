// Finds the seen hours that a day's unseen ones are estimated from.
import ./report { Report, max_figure }
import ./week { Day, hours_in_day, slot_at }

// An unseen hour's traffic, as a percentage of that in the last hours that were seen.
pub type UnseenTraffic = Int where 0 <= it <= 200, "Enter a whole percentage from 0 to 200."

const hours_in_basis = 6

// The totals of a day's hours in `from..to`, and the sum of their numbers of dates.
pub data Basis {
  from: Int,
  to: Int,
  clicks: Int = 0,
  cost: Int = 0,
  sales: Int = 0,
  dates: i128 = 0,
}

pub fn basis_for(report: Report, day: Day) -> Basis {
  claim never panics
  claim terminates
  claim 1 <= result.dates <= 6 * Int.max_value()
  claim 0 <= result.clicks <= 6 * max_figure
    and 0 <= result.cost <= 6 * max_figure
    and 0 <= result.sales <= 6 * max_figure

  // They're the day's last six seen hours, or all if it has fewer.
  claim result.to == hours_seen(report, day) and result.from == max(0, result.to - 6)

  spec hours = range_list(result.from, result.to)
  claim result.clicks == hours.sum(hour => report.hours[slot_at(day, hour)].clicks)
  claim result.cost == hours.sum(hour => report.hours[slot_at(day, hour)].cost)
  claim result.sales == hours.sum(hour => report.hours[slot_at(day, hour)].sales)
  claim result.dates == hours.sum(hour => report.dates_seen(slot_at(day, hour)))

  to = hours_seen(report, day)
  var basis = Basis { from: max(0, to - hours_in_basis), to }
  for hour in basis.from..to {
    tally = report.hours[slot_at(day, hour)]
    basis.clicks += tally.clicks
    basis.cost += tally.cost
    basis.sales += tally.sales
    basis.dates += report.dates_seen(slot_at(day, hour))
  }

  basis
}

// A day's seen hours all come before its unseen ones.
fn hours_seen(report: Report, day: Day) -> Int {
  claim 1 <= result <= hours_in_day
  claim every hour in 0..hours_in_day { report.is_unseen(slot_at(day, hour)) == (hour >= result) }

  var count = 0
  for hour in 0..hours_in_day {
    if not report.is_unseen(slot_at(day, hour)) { count += 1 }
  }

  count
}
