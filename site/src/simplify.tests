import ./fixtures { Sketch, small_campaign, varied_week }
import ./report { Tally }

fn monday_of(bids: [Bid]) -> Schedule {
  Schedule { bids: List.filled_by(hours_in_week, slot => bids.get(slot) else 0) }
}

fn busy_campaign() -> Campaign {
  var campaign = small_campaign(0)
  campaign.report.hours.fill(Tally { clicks: 100 })
  campaign
}

test "the two most alike ranges are merged, nearer to the busier one's bid" {
  var campaign = busy_campaign()
  campaign.report.hours[3].clicks = 300
  expect simplified(campaign, monday_of([-80, 80, -60, -40, 60, -70]))
    == monday_of([-80, 80, -45, -45, 60, -70])
}

test "quiet hours are merged before busy ones that are more alike" {
  var campaign = busy_campaign()
  for slot in [2, 3] { campaign.report.hours[slot].clicks = 10_000 }
  expect simplified(campaign, monday_of([40, 80, -60, -40, 60, -70]))
    == monday_of([60, 60, -60, -40, 60, -70])
}

test "thin hours, and hours that are off, keep their ranges" {
  thin = monday_of([10, 20, 30, 40, 50, 60, 70])
  expect simplified(small_campaign(0), thin) == thin
  off = monday_of([10, -100, 10, -100, 10, -100, 10, -100, 10, -100, 10, -100])
  expect is_crowded(off, :monday) and simplified(busy_campaign(), off) == off
}

test "any schedule fits, if none of its hours is thin or off" (bids: List<Bid>) {
  painted = monday_of(bids.filter(bid => bid != paused))
  schedule = simplified(busy_campaign(), painted)
  expect Day.all.all(day => not is_crowded(schedule, day)) and not schedule.bids.has(paused)
}

test "a day that fits is left as it is" (sketch: Sketch) {
  painted = sketch.schedule()
  schedule = simplified(sketch.campaign(), painted)
  for day in Day.all {
    expect is_crowded(painted, day) or ranges.of_day(schedule, day) == ranges.of_day(painted, day)
  }
}

test "a merged bid is never beyond those that its day had" (seed: u32, margin: advice.Margin) {
  (campaign, painted) = varied_week(seed)
  suggested = advice.suggest(campaign, painted, margin, advice.no_limit).schedule
  schedule = simplified(campaign, suggested)
  for slot, bid in schedule.bids {
    if bid == suggested.bids[slot] { continue }
    had = ranges.of_day(suggested, day_of(slot)).filter(range => range.bid != paused)
    expect had.any(range => range.bid <= bid) and had.any(range => range.bid >= bid)
  }

  expect simplified(campaign, schedule) == schedule
}

test "a day that can't be made to fit keeps its bids" {
  // The hours that are off cut the day into seven, whatever is done to the evening.
  painted = monday_of([0, -100, 0, -100, 0, -100, 0, -100, 0, -100, 0, -100, -60, 50, 30])
  expect simplified(busy_campaign(), painted) == painted
}

test "six ranges fit, even with the night turned off" {
  painted = monday_of([-100, -60, -40, -20, 20, 40])
  expect not is_crowded(painted, :monday) and simplified(busy_campaign(), painted) == painted
}

test "a day is crowded when its export has over six rows to enter" (seed: u32) {
  (_, painted) = varied_week(seed)
  rows = ranges.to_csv(ranges.of_week(painted), ',').lines().map(row => "{row}")
  for day in Day.all {
    to_enter = rows.count(row => row.starts_with(day.title) and not row.ends_with("-100%"))
    expect is_crowded(painted, day) == (to_enter > 6)
  }
}

test "every minute that was reached still is after merging" (seed: u32, margin: advice.Margin) {
  (campaign, painted) = varied_week(seed)
  suggested = advice.suggest(campaign, painted, margin, advice.no_limit).schedule
  (before, after) = (campaign.outlook(suggested), campaign.outlook(simplified(campaign, suggested)))
  for slot in 0..hours_in_week {
    expect after.at(slot).minutes_live >= before.at(slot).minutes_live
  }
}
