import ./curve { Curve }
import ./evidence { Pooling }
import ./fixtures { Sketch, campaign_from, even_report, small_campaign, split_report, varied_week }
import ./report { Figure, Report, Tally, max_figure }
import ./schedule { Block }

test "with money to spare, a bid follows its hour's return, and a thin hour is left alone" {
  advice = suggest(small_campaign(100_000), Schedule.unchanged(), 100, no_limit)
  expect [3, 9, 20, 22].map(slot => advice.schedule.bids[slot]) == [0, -50, 80, -60]
  expect advice.schedule.bids.count(bid => bid != 0) == 3
  expect advice.verdicts[0] == :paced(100) and advice.verdicts[1] == :no_more_profit
}

test "a tight budget is paced so that it reaches the evening" {
  campaign = small_campaign(10_000)
  expect campaign.outlook(Schedule.unchanged()).missed_hours() == [20]

  // At 47%, the day costs $5 + $10.56 + $72.24 + $10.56. At 48%, 20:00 would take $85.56.
  advice = suggest(campaign, Schedule.unchanged(), 100, no_limit)
  expect advice.verdicts[0] == :paced(47)
  expect advice.schedule.bids[9] == -80 and advice.schedule.bids[20] == -20
  expect campaign.outlook(advice.schedule).total().cost == 9836
}

test "a day is left alone if no pace can help it" {
  expect suggest(small_campaign(each(0, 400)), Schedule.unchanged(), 100, no_limit).verdicts[0]
    == :no_more_profit
}

test "what's painted on a thin hour is kept, and an hour that's off stays off" {
  painted = Schedule.unchanged()
    .painted(Block { anchor: 3, corner: 3 }, 35)
    .painted(Block { anchor: 9, corner: 9 }, -100)

  bids = suggest(small_campaign(100_000), painted, 100, no_limit).schedule.bids
  expect [3, 9, 20].map(slot => bids[slot]) == [35, -100, 80]
}

test "nothing is suggested without sales, or without spending" {
  var campaign = small_campaign(1000)
  for edit hour in campaign.report.hours { hour.sales = 0 }
  expect suggest(campaign, Schedule.unchanged(), 100, no_limit).schedule == Schedule.unchanged()
  campaign.report = Report.empty()
  expect suggest(campaign, Schedule.unchanged(), 100, no_limit).schedule == Schedule.unchanged()
}

test "a day that's changed sells more or spends less, and needs no more advice" (
  sketch: Sketch,
  margin: Margin,
  limit: Limit,
) {
  (campaign, painted) = (sketch.campaign(), sketch.schedule())
  suggested = suggest(campaign, painted, margin, limit).schedule
  for day in Day.all {
    before = campaign.forecast(painted, day).total()
    after = campaign.forecast(suggested, day).total()
    expect after == before or after.sales > before.sales or after.cost < before.cost
  }

  expect suggest(campaign, suggested, margin, limit).schedule == suggested
}

fn selling(sales: Int, cost: Int) -> Traffic { Traffic { sales, cost } }

test is_better {
  selling(301, 900), selling(300, 100), 100 => false
  selling(400, 200), selling(300, 100), 100 => false
  selling(401, 200), selling(300, 100), 100 => true
  selling(301, 100), selling(300, 100), 100 => true
  selling(300, 100), selling(300, 100), 100 => false
  selling(300, 99), selling(300, 100), 100  => true
  selling(251, 50), selling(300, 100), 100  => true
  selling(250, 50), selling(300, 100), 100  => false
  selling(150, 50), selling(300, 100), 100  => false
  selling(149, 50), selling(300, 100), 100  => false
  selling(300, 0), selling(300, 100), 100   => true
  selling(1, 0), selling(300, 100), 100     => false
  selling(0, 0), selling(300, 100), 100     => false
  selling(0, 0), selling(0, 100), 100       => true
  selling(0, 0), selling(300, 100), 10      => false
  selling(0, 1), selling(300, 100), 10      => true
  selling(200, 50), selling(300, 100), 50   => false
  selling(200, 50), selling(300, 100), 49   => true
  selling(500, 200), selling(300, 100), 50  => false
  selling(500, 200), selling(300, 100), 51  => true
  selling(301, 100), selling(300, 100), 1   => true
}

test "a day that sells isn't talked into selling nothing" (margin: Margin) {
  // No bid under −50% gets a click, and no bid that gets one lets $6 last.
  var campaign = small_campaign(600)
  campaign.report.hours[3] = Tally {}
  campaign.curve.move_point(2, 0)
  expect campaign.forecast(Schedule.unchanged(), :monday).total().sales == 900
  expect suggest(campaign, Schedule.unchanged(), margin, no_limit).schedule == Schedule.unchanged()
}

test "a day only sells less if it saves more than it loses, and still spends" (
  seed: u32,
  margin: Margin,
  limit: Limit,
) {
  (campaign, painted) = varied_week(seed)
  suggested = suggest(campaign, painted, margin, limit).schedule
  for day in Day.all {
    before = campaign.forecast(painted, day).total()
    after = campaign.forecast(suggested, day).total()
    if after == before or after.sales > before.sales { continue }
    expect after.cost < before.cost
    if after.sales == before.sales { continue }
    expect after.cost > 0
    expect (before.cost - after.cost) * 100 > (before.sales - after.sales) * margin
  }
}

test "a bid that's halfway between two steps takes the larger change, whatever the figures" {
  var campaign = small_campaign(0)
  for sales in 1..=200 {
    campaign.report.hours.fill(Tally { clicks: 100, cost: 70, sales })
    expect paced(campaign, Schedule.unchanged(), :monday, 95, no_limit).bids[0] == -10
  }
}

test nearest_bid {
  0, 1     => -90
  95, 1    => -10
  951, 10  => 0
  1049, 10 => 0
  105, 1   => 10
  900, 1   => 100
}

test "the largest figures can be advised on" {
  var campaign = small_campaign(max_figure)
  campaign.pooling = Pooling { minimum_clicks: 7 * max_figure, reach: 3 }
  campaign.report.hours.fill(Tally { clicks: max_figure, cost: max_figure, sales: max_figure })
  expect suggest(campaign, Schedule.unchanged(), 100, no_limit).schedule.bids
    == List.filled(168, -90)
}

test "a day gets the fastest pace that lasts, unless that's no better" (
  seed: u32,
  margin: Margin,
  limit: Limit,
  day: Day,
) {
  (campaign, painted) = varied_week(seed)
  var fastest: Pace? = none
  for pace in 5..=100 {
    if forecast_at(campaign, painted, day, pace, limit).dry_minute() is none { fastest = pace }
  }

  advice = suggest(campaign, painted, margin, limit)
  (before, after) = (campaign.forecast(painted, day), campaign.forecast(advice.schedule, day))
  offer = forecast_at(campaign, painted, day, fastest else 5, limit)
  if is_better(offer.total(), before.total(), margin) {
    expect advice.verdicts[Int(day)] == :paced(fastest else 5) and after == offer
    if fastest is not none { expect after.dry_minute() is none }
  } else {
    expect advice.verdicts[Int(day)] is not :paced(_) and after == before
  }
}

test "a day isn't told to spend $2,033 more to sell $1,325 more" {
  // Monday returns twice what the other days do, which calls for +80%, but that buys few clicks.
  var campaign = small_campaign(1_000_000)
  campaign.curve = Curve(:gentle)
  for slot, edit hour in campaign.report.hours {
    hour = Tally { clicks: 100, cost: 10_000, sales: if slot < 24 { 30_000 } else { 15_000 } }
  }

  expect suggest(campaign, Schedule.unchanged(), 100, no_limit).schedule.bids[..24]
    == List.filled(24, 0)
}

test "a day isn't told to give up $728.00 of sales to save $336.56" {
  expect suggest(campaign_from(even_report, 239_000), Schedule.unchanged(), 100, no_limit).schedule
    == Schedule.unchanged()
}

fn on_monday(first: Int, last: Int, bid: Bid) -> Schedule {
  Schedule.unchanged().painted(Block { anchor: Slot(first), corner: Slot(last) }, bid)
}

fn split_bids(morning: Bid, rest: Bid) -> Schedule {
  on_monday(0, 11, morning).painted(Block { anchor: 12, corner: 23 }, rest)
}

fn sales_and_cost(campaign: Campaign, schedule: Schedule) -> (Int, Int) {
  total = campaign.outlook(schedule).total()
  (total.sales, total.cost)
}

test "a suggested bid that's beyond the limit becomes the limit" {
  campaign = campaign_from(split_report, 100_000)
  (limit, size, totals) =
    each((100, 80, (123_504, 28_140)), (30, 30, (109_680, 24_528)), (10, 10, (100_752, 23_964)))
  suggested = suggest(campaign, Schedule.unchanged(), 100, limit).schedule
  expect suggested == split_bids(-size, size) and sales_and_cost(campaign, suggested) == totals
}

test "the pace is chosen with the limited bids" {
  campaign = campaign_from(split_report, 24_000)
  advice = suggest(campaign, Schedule.unchanged(), 100, 30)
  expect advice.verdicts[0] == :paced(71) and advice.schedule == split_bids(-30, 20)
  expect campaign.forecast(advice.schedule, :monday).dry_minute() is none
  expect sales_and_cost(campaign, advice.schedule) == (104_472, 22_680)
}

test "a tight limit may leave a day running dry" {
  campaign = campaign_from(split_report, 10_000)
  advice = suggest(campaign, Schedule.unchanged(), 100, 30)
  expect advice.verdicts[0] == :paced(5) and advice.schedule == split_bids(-30, -30)
  expect campaign.forecast(advice.schedule, :monday).dry_minute() == 16 * 60 + 48
  expect sales_and_cost(campaign, advice.schedule) == (34_417, 10_000)
}

test "a painted bid that would be kept is pulled back to the limit" {
  var campaign = campaign_from(split_report, 100_000)
  campaign.report.hours[23].cost = 0
  (painted, last) = each((60, 30), (-60, -30), (25, 25))
  suggested = suggest(campaign, on_monday(23, 23, painted), 100, 30).schedule
  expect suggested == split_bids(-30, 30).painted(Block { anchor: 23, corner: 23 }, last)
  if painted == 60 {
    expect sales_and_cost(campaign, suggested) == (109_680, 23_079)
  }
}

test "a painted cut that's deeper than any suggestion is only kept with no limit" {
  var campaign = campaign_from(split_report, 100_000)
  campaign.report.hours[23].cost = 0
  painted = on_monday(23, 23, -95)
  expect suggest(campaign, painted, 100, 100).schedule.bids[23] == -95
  expect suggest(campaign, painted, 100, 90).schedule.bids[23] == -90
}

test "in a week with no sales, a painted bid is pulled back if that saves money" {
  var campaign = campaign_from(split_report, 100_000)
  for edit hour in campaign.report.hours { hour.sales = 0 }
  expect suggest(campaign, split_bids(60, 25), 100, 30).schedule == split_bids(30, 25)
  expect suggest(campaign, split_bids(-60, 25), 100, 30).schedule == split_bids(-60, 25)
}

test "the limit doesn't pull back a thin hour, or turn on one that's off" {
  painted = on_monday(3, 3, each(60, -60)).painted(Block { anchor: 9, corner: 9 }, paused)
  bids = suggest(small_campaign(100_000), painted, 100, 30).schedule.bids
  expect [3, 9, 20, 22].map(slot => bids[slot]) == [painted.bids[3], paused, 30, -30]
}

test "bids beyond the limit stay if the limited ones would earn less" {
  advice = suggest(campaign_from(split_report, 100_000), split_bids(-80, 80), 100, 30)
  expect advice.verdicts[0] == :no_more_profit and advice.schedule == split_bids(-80, 80)
}

test "at any pace, a limited bid is the nearest to the unlimited one that the limit allows" (
  seed: u32,
  limit: Limit,
  day: Day,
  pace: Pace,
) {
  (campaign, painted) = varied_week(seed)
  limited = paced(campaign, painted, day, pace, limit)
  allowed = List.filled_by(2 * limit + 1, step => step - limit)
  for slot, bid in paced(campaign, painted, day, pace, no_limit).bids {
    if day_of(slot) != day or campaign.is_thin(slot) or painted.bids[slot] == paused {
      expect limited.bids[slot] == painted.bids[slot]
    } else {
      expect allowed.min_by(other => (other - bid).abs()) == limited.bids[slot]
    }
  }
}

test "a bid is held back if it would be beyond the limit, and not if it's just at it" {
  (campaign, unchanged) = (campaign_from(split_report, 100_000), Schedule.unchanged())
  (limit, is_held) = each((70, true), (80, false), (100, false))
  expect [9, 20].all(slot => is_held_back(campaign, unchanged, slot, limit) == is_held)
}
