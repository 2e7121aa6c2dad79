// Turns the painted grid into the time ranges that are exported.
import csv
import ./schedule { Bid, Schedule }
import ./week { Day, Hour, clock, hours_in_day }

// The hours of one day from `from` up to, but not including, `to`.
pub data TimeRange { day: Day, from: Hour, to: Int, bid: Bid } where from < to <= hours_in_day

pub fn TimeRange.covers(self, day: Day, hour: Int) -> Bool { @day == day and @from <= hour < @to }

pub fn of_day(schedule: Schedule, day: Day) -> List<TimeRange> {
  claim every hour in 0..hours_in_day {
    any range in result { range.covers(day, hour) }
  }

  claim every range in result {
    range.day == day and every hour in range.from..range.to { schedule.at(day, hour) == range.bid }
  }

  claim result.size > 0 and result[0].from == 0 and result[result.size - 1].to == hours_in_day

  // Each range begins where the last one ended, and the two couldn't have been one range.
  claim every i in 1..result.size {
    result[i - 1].to == result[i].from and result[i - 1].bid != result[i].bid
  }

  var ranges = List<TimeRange>(), from = 0
  for to in 1..=hours_in_day {
    bid = schedule.at(day, from)
    if to == hours_in_day or schedule.at(day, to) != bid {
      ranges.push(TimeRange { day, from, to, bid })
      from = to
    }
  }

  ranges
}

pub proof fn other_days_make_no_difference(one: Schedule, other: Schedule, day: Day) {
  require one.agrees_on(day, other)
  claim of_day(one, day) == of_day(other, day)

  first_ranges_match(one, other, day, min(of_day(one, day).size, of_day(other, day).size))
}

proof fn first_ranges_match(one: Schedule, other: Schedule, day: Day, count: Int) {
  require one.agrees_on(day, other)
  require 0 <= count <= min(of_day(one, day).size, of_day(other, day).size)
  claim every i in 0..count { of_day(one, day)[i] == of_day(other, day)[i] }

  if count == 0 { return }
  first_ranges_match(one, other, day, count - 1)

  // The two begin together, and neither can go on past the hour where the other's bid changes.
  (mine, theirs) = (of_day(one, day)[count - 1], of_day(other, day)[count - 1])
  prove mine.from == theirs.from and one.at(day, mine.from) == other.at(day, mine.from)
  end = min(mine.to, theirs.to)
  prove end == hours_in_day or one.at(day, end) == other.at(day, end)
}

// Hours with no change get ranges too, since ad platforms stop showing ads in any hour that a
// schedule leaves out.
pub fn of_week(schedule: Schedule) -> List<TimeRange> {
  // No two ranges overlap.
  claim every later in 0..result.size {
    every earlier in 0..later {
      result[earlier].day != result[later].day or result[earlier].to <= result[later].from
    }
  }

  // Every hour is in a range, and every range has the bid that's painted on each of its hours.
  claim every day: Day {
    every hour in 0..hours_in_day {
      any range in result { range.covers(day, hour) }
    }
  }

  claim every range in result {
    every hour in range.from..range.to { schedule.at(range.day, hour) == range.bid }
  }

  var ranges = List<TimeRange>()
  for done, day in Day.all {
    invariant every earlier: Day {
      every hour in 0..hours_in_day {
        Int(earlier) >= done or any range in ranges { range.covers(earlier, hour) }
      }
    }

    ranges.append(of_day(schedule, day))
  }

  ranges
}

pub fn to_csv(ranges: [TimeRange], separator: csv.Separator) -> Text {
  var writer = csv.Writer.for_programs(separator)
  writer.write_row(["Day", "Start", "End", "Bid adjustment"])
  for range in ranges {
    writer.write_row([range.day.title, clock(range.from), clock(range.to), "{range.bid}%"])
  }

  writer.take_text()
}
