import ./report { Tally, max_figure }

fn costing(costs: [Amount]) -> List<Traffic> {
  costs.map(cost => Traffic { click_hundredths: 1000, cost, sales: 900 })
}

test "the budget runs out partway through an hour, and the later hours get nothing" {
  day = spend(450, costing([300, 600, 100]))
  expect day.running_spend() == [0, 300, 450, 450]
  expect day.dry_minute() == 75
  expect day.total() == Traffic { click_hundredths: 1250, cost: 450, sales: 1125 }
  expect day.hours.map(hour => hour.is_never_reached()) == [false, false, true]
}

test "a budget that's exactly enough lasts, and one that's a cent less doesn't" {
  expect spend(900, costing([300, 600])).dry_minute() is none
  expect spend(899, costing([300, 600])).dry_minute() == 119
}

test "an hour that gets the last cent counts as reached" {
  expect spend(300, costing([300, 600])).hours[1].is_never_reached()
  expect not spend(301, costing([300, 600])).hours[1].is_never_reached()
}

test "free clicks don't come after the ads have stopped" {
  day = spend(0, costing([300, 0]))
  expect day.dry_minute() == 0 and day.total() == Traffic {}
}

test "demand is an average day's, moved along the curve" {
  var report = Report.empty(weeks: 4)
  report.days_covered[1] = 5
  report.hours[30] = Tally { clicks: 50, cost: 10_000, sales: 40_000 }

  // At +50%, there are 1.31 times the clicks, and each costs 1.35 times as much.
  expect demand(report, Curve(:typical), 100, 30, 50)
    == Traffic { click_hundredths: 1310, cost: 3537, sales: 10_480 }
}

test "the largest figures fit, on the steepest curve at the highest bid" {
  var report = Report.empty(), curve = Curve(:steep, price_share: 100)
  report.hours.fill(Tally { clicks: max_figure, cost: max_figure, sales: max_figure })
  curve.move_point(8, 300)
  schedule = Schedule { bids: List.filled(168, 100) }
  expect of_day(report, curve, 100, schedule, :sunday, max_figure).total().sales == max_figure / 2
}

// Pays for one minute at a time, in sixtieths of a cent, until it comes to one that it can't.
fn walk_until_dry(budget: Int, costs: [Amount]) -> Int? {
  var left = budget * 60
  for minute in 0..costs.size * 60 {
    price = costs[minute / 60]
    if price > left {
      return if minute % 60 == 0 and left > 0 { minute + 1 } else { minute }
    }

    left -= price
  }

  none
}

test "a day runs dry where a walk through its minutes does" (drawn: List<u16>, share: u8) {
  costs = drawn.map(cost => Amount(cost))
  budget = costs.sum() * Int(share) / 240
  expect spend(budget, costing(costs)).dry_minute() == walk_until_dry(budget, costs)
}

test "every budget for a day with free hours runs dry where the walk does" {
  costs: List<Amount> = [0, 200, 0, 1, 60, 7, 0]
  for budget in 0..=270 {
    expect spend(budget, costing(costs)).dry_minute() == walk_until_dry(budget, costs)
  }
}
