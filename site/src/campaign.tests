import ./fixtures { small_campaign }
import ./schedule { Block }

test "a lucky sale doesn't make a thin hour good" { expect small_campaign(0).good_hours() == [20] }

test "only the good hours that get no money are missed" {
  outlook = small_campaign(5500).outlook(Schedule.unchanged())
  expect outlook.missed_hours() == [20] and outlook.missed_sales() == 54_000
  expect outlook.dry_days() == 1 and outlook.on(:monday).dry_minute() == 9 * 60 + 30
  expect outlook.total() == Traffic { click_hundredths: 5500, cost: 5500, sales: 19_000 }
  expect small_campaign(10_501).outlook(Schedule.unchanged()).missed_hours().is_empty()
}

test "an hour that's turned off isn't missed" {
  schedule = Schedule.unchanged().painted(Block { anchor: 20, corner: 20 }, -100)
  expect small_campaign(5500).outlook(schedule).missed_hours().is_empty()
}
