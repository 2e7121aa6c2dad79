import ./schedule { Block }
import ./week { hours_in_week, slot_at }

test "a range never runs past midnight" {
  ranges = of_week(Schedule.unchanged())
  expect ranges == Day.all.map(day => TimeRange { day, from: 0, to: 24, bid: 0 })
}

test "the export lists changed and unchanged hours in time order" {
  schedule = Schedule.unchanged()
    .painted(Block { anchor: 0, corner: 5 }, -100)
    .painted(Block { anchor: 23, corner: 23 }, 25)

  expect to_csv(of_day(schedule, :monday), ',').lines() == [
    "Day,Start,End,Bid adjustment",
    "Monday,00:00,06:00,-100%",
    "Monday,06:00,23:00,0%",
    "Monday,23:00,24:00,25%",
  ]
}

fn number_before(cell: Str, mark: u8) -> Int {
  cell.cut(mark).0.to_int() else panic("the cell should start with a number")
}

test "the exported text gives each hour its painted bid, once" (strokes: List<(Block, Bid)>) {
  var schedule = Schedule.unchanged()
  for (block, bid) in strokes { schedule = schedule.painted(block, bid) }

  var found = List.filled(hours_in_week, List<Int>())
  for row in csv.rows(to_csv(of_week(schedule), ','), ',')[1..] {
    day = Day.from_name(row[0].lower_ascii()) else panic("the row should start with a day")
    for hour in number_before(row[1], ':')..number_before(row[2], ':') {
      found[slot_at(day, hour)].push(number_before(row[3], '%'))
    }
  }

  for slot, bid in schedule.bids { expect found[slot] == [bid] }
}
