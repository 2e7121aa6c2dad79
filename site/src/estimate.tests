import ./advice { Limit, Margin, no_limit, suggest }
import ./campaign { Campaign }
import ./curve { Curve }
import ./fixtures {
  campaign_from, gapped_report, mixed_report, short_report, small_campaign, varied_week,
}
import ./forecast { Traffic }
import ./report { Cutoff, DateCount, Tally, max_figure }
import ./schedule { Schedule }
import ./simplify { simplified }

const unchanged = Schedule.unchanged()

test "an evening is averaged over the dates that saw it" {
  without = campaign_from(mixed_report, 24_000).outlook(unchanged)
  expect without.dry_days() == 0 and without.total().sales == 114_000

  outlook = campaign_from(mixed_report, 24_000, old_budget: 24_000).outlook(unchanged)
  expect outlook.on(:monday).dry_minute() == 18 * 60 and outlook.total().sales == 96_000
  expect outlook.missed_hours() == [18, 19, 20, 21, 22, 23] and outlook.missed_sales() == 60_000
}

test "unseen hours follow the last six that were seen, scaled by the setting" {
  var campaign = campaign_from(short_report, 100_000, old_budget: 24_000)
  for (percent, cost) in [(100, 60_000), (50, 42_000), (0, 24_000), (200, 96_000)] {
    campaign.unseen_traffic = percent
    total = campaign.outlook(unchanged).total()
    expect total.cost == cost and total.sales == 4 * cost
  }
}

test "fewer than six seen hours all count, each by its number of dates" {
  expect campaign_from(gapped_report, 100_000).outlook(unchanged).total().cost == 6666
  monday = campaign_from(gapped_report, 100_000, old_budget: 10_000).forecast(unchanged, :monday)
  expect monday.hours.map(hour => Int(hour.wanted.cost))
    == [3750, 3750, 2500, 2500] + List.filled(20, 3333)
  expect monday.total().cost == 79_160
}

test "a suggestion paces the seen hours so that the budget covers the unseen ones" {
  campaign = campaign_from(short_report, 48_000, old_budget: 24_000)
  suggested = suggest(campaign, unchanged, 100, no_limit).schedule
  expect suggested.bids == List.filled(12, -40) + List.filled(156, 0)
  total = campaign.outlook(suggested).total()
  expect total.sales == 207_552 and total.cost == 47_430
}

test "the largest figures can be estimated, on the steepest curve at the highest bid" {
  var campaign = Campaign {
    ..small_campaign(max_figure),
    curve: Curve(:steep, price_share: 100),
    unseen_traffic: 200,
  }

  campaign.curve.move_point(8, 300)
  (dates, cost) = each((1, 10 * max_figure), (Int.max_value(), 0))
  campaign.report = Report.empty(weeks: dates)
  campaign.report.hours.fill(Tally { clicks: max_figure, cost: max_figure, sales: max_figure })
  dates_seen = List.filled_by(168, slot => DateCount(if slot % 24 < 6 { dates } else { 0 }))
  campaign.report.cutoff = Cutoff { old_budget: 1, dates_seen }
  highest = Schedule { bids: List.filled(168, 100) }
  expect campaign.outlook(highest).at(167).wanted.cost == cost
  expect suggest(campaign, highest, 100, no_limit).schedule.bids[167] == 100
}

// The hours whose figures an hour goes by: itself if it was seen, or else the six before it that
// were.
fn sources_of(report: Report, slot: Int) -> List<Int> {
  if report.dates_seen(slot) > 0 { return [slot] }
  var found = List<Int>()
  for earlier in reverse slot / 24 * 24..slot {
    if report.dates_seen(earlier) > 0 and found.size < 6 { found.push(earlier) }
  }

  found
}

test "each hour wants its exact average or estimate, rounded down once" (seed: u32) {
  (campaign, schedule) = varied_week(seed)
  (report, outlook) = (campaign.report, campaign.outlook(schedule))
  for slot, bid in schedule.bids {
    sources = sources_of(report, slot)
    percent = if sources == [slot] { 100 } else { campaign.unseen_traffic }
    part = percent * campaign.curve.clicks_per_mille(bid)
    whole = 100_000 * sources.sum(at => report.dates_seen(at))
    price = campaign.curve.price_per_mille(bid)
    expect outlook.at(slot).wanted == Traffic {
      click_hundredths: sources.sum(at => report.hours[at].clicks * 100 * part) / whole,
      cost: sources.sum(at => report.hours[at].cost * price * part) / (1000 * whole),
      sales: sources.sum(at => report.hours[at].sales * part) / whole,
    }
  }
}

test "suggesting and merging leave every unseen hour as it's painted" (
  seed: u32,
  margin: Margin,
  limit: Limit,
) {
  (campaign, painted) = varied_week(seed)
  suggested = suggest(campaign, painted, margin, limit).schedule
  merged = simplified(campaign, suggested)
  for slot, bid in painted.bids {
    expect not campaign.report.is_unseen(slot)
      or (suggested.bids[slot] == bid and merged.bids[slot] == bid)
  }
}
