import ./fixtures { small_campaign, varied_week }
import ./report { Tally }
import ./schedule { Block }

test "a lucky sale doesn't make a thin hour good" { expect small_campaign(0).good_hours() == [20] }

test "only the good hours that get no money are missed" {
  outlook = small_campaign(5500).outlook(Schedule.unchanged())
  expect outlook.missed_hours() == [20] and outlook.missed_sales() == 54_000
  expect outlook.dry_days() == 1 and outlook.on(:monday).dry_minute() == 9 * 60 + 30
  expect outlook.total() == Traffic { click_hundredths: 5500, cost: 5500, sales: 19_000 }
  expect small_campaign(10_501).outlook(Schedule.unchanged()).missed_hours().is_empty()
}

test "an hour that's turned off isn't missed" {
  schedule = Schedule.unchanged().painted(Block { anchor: 20, corner: 20 }, -100)
  expect small_campaign(5500).outlook(schedule).missed_hours().is_empty()
}

fn is_plainly_good(campaign: Campaign, slot: Slot) -> Bool {
  if campaign.report.cutoff is some(cutoff) and cutoff.dates_seen[slot] == 0 { return false }
  hours = campaign.report.hours
  for reach in 0..=campaign.pooling.reach {
    near = (hours + hours + hours)[168 + slot - reach..168 + slot + reach + 1]
    if near.sum(hour => hour.clicks) < campaign.pooling.minimum_clicks { continue }
    (cost, sales) = (near.sum(hour => hour.cost), near.sum(hour => hour.sales))
    beats_the_week = sales * hours.sum(hour => hour.cost) > hours.sum(hour => hour.sales) * cost
    return hours[slot].clicks > 0 and cost > 0 and beats_the_week
  }

  false
}

test "the missed hours are the good ones that begin once their day is dry" (seed: u32) {
  (campaign, schedule) = varied_week(seed)
  outlook = campaign.outlook(schedule)
  var good = List<Slot>(), missed = List<Slot>(), lost_sales = 0
  for slot in 0..168 {
    if not is_plainly_good(campaign, slot) { continue }
    good.push(slot)
    dry_minute = outlook.days[slot / 24].dry_minute() else continue
    wanted = forecast.demand(
      campaign.report,
      campaign.curve,
      campaign.unseen_traffic,
      slot,
      schedule.bids[slot],
    )
    if slot % 24 * 60 >= dry_minute and wanted.click_hundredths + wanted.cost + wanted.sales > 0 {
      missed.push(slot)
      lost_sales += wanted.sales
    }
  }

  expect outlook.good_hours == good
  expect outlook.missed_hours() == missed and outlook.missed_sales() == lost_sales
}

test "a good hour is missed even if its own clicks were free" {
  var campaign = small_campaign(5500)
  campaign.pooling.reach = 1
  campaign.report.hours[19] = Tally { clicks: 2, cost: 0, sales: 700 }
  outlook = campaign.outlook(Schedule.unchanged())
  expect outlook.missed_hours() == [19, 20] and outlook.missed_sales() == 54_700
}

test "an hour that only equals the week's return isn't good, and one that beats it by a hair is" {
  var campaign = small_campaign(0)
  size = each(300, 999_999_999_990)
  campaign.report.hours.fill(Tally { clicks: 100, cost: size, sales: size + 1 })
  expect campaign.good_hours().is_empty()
  campaign.report.hours[40] = Tally { clicks: 100, cost: size - 1, sales: size }
  expect campaign.good_hours() == [40]
}

test "every changed bid on a thin hour counts as unfounded, and no other does" (seed: u32) {
  (campaign, schedule) = varied_week(seed)
  var count = 0
  for slot, bid in schedule.bids {
    if bid != 0 and campaign.is_thin(slot) { count += 1 }
  }

  expect campaign.unfounded_hours_in_week(schedule) == count
  expect ranges.of_week(schedule).sum(range => campaign.unfounded_hours_in_range(range)) == count
}
