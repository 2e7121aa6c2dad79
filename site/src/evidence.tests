import ./cutoff { Spending, with_old_budget }
import ./report { Tally }

fn with_clicks(counts: [(Slot, Int)]) -> Report {
  var report = Report.empty()
  for (slot, clicks) in counts {
    report.hours[slot] = Tally { clicks, cost: 100, sales: clicks }
  }

  report
}

const pooling = Pooling { minimum_clicks: 50, reach: 2 }

test "an hour with just the minimum stands alone" {
  expect pool_for(with_clicks([(9, 50), (10, 999)]), pooling, 9)
    == Pool { strength: :solid, reach: 0, clicks: 50, cost: 100, sales: 50 }
}

test "a pool is no wider than it needs to be" {
  pool = pool_for(with_clicks([(8, 20), (9, 10), (10, 30), (11, 999)]), pooling, 9)
  expect pool == Pool { strength: :pooled, reach: 1, clicks: 60, cost: 300, sales: 60 }
  expect pool.trusted_return() == 0.2
}

test "Sunday night and Monday morning pool with each other" {
  report = with_clicks([(167, 30), (1, 20)])
  expect pool_for(report, pooling, each(167, 0, 1)).clicks == 50
}

test "a pool that's one click short isn't trusted, however busy the next hour is" {
  pool = pool_for(with_clicks([(7, 40), (9, 9), (12, 999)]), pooling, 9)
  expect pool.strength == :thin and pool.clicks == 49 and pool.trusted_return() is none
}

test "an unseen hour is thin whatever it or its neighbors have, and lends only its own figures" {
  whole = with_clicks([(8, 10), (9, 10), (10, 999)])
  report =
    with_old_budget(whole, [Spending { day: :monday, dates: 1, cost: 200, last_hour: 9 }], 200)
  for slot in [10, 11] {
    expect pool_for(whole, pooling, slot).strength != :thin
    expect pool_for(report, pooling, slot).strength == :thin
  }

  expect pool_for(report, pooling, 9)
    == Pool { strength: :pooled, reach: 1, clicks: 1019, cost: 300, sales: 1019 }
}
