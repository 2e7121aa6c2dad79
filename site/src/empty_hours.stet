// Finds the hours that a schedule would run ads in, though the report shows none running there.
import ./campaign { Campaign }
import ./ranges { TimeRange }
import ./report { Report }
import ./schedule { Schedule, paused }
import ./week { Slot, day_of, hour_of, hours_in_week, slot_at }

// A report can't tell a closed hour from a quiet one, so both are empty. An unseen hour isn't,
// since the forecast spends on its estimate.
fn is_empty(report: Report, slot: Slot) -> Bool {
  claim result
    == (report.hours[slot].clicks + report.hours[slot].cost == 0 and report.dates_seen(slot) > 0)

  report.hours[slot].clicks == 0 and report.hours[slot].cost == 0 and not report.is_unseen(slot)
}

// An hour is running unless it's Off.
pub fn running_empty_hours_in_week(report: Report, schedule: Schedule) -> Int {
  claim result == range_list(0, hours_in_week)
    .count(slot => is_empty(report, slot) and schedule.bids[slot] != paused)

  slots = List.filled_by(hours_in_week, slot => slot)
  slots.count(slot => schedule.bids[slot] != paused and is_empty(report, slot))
}

pub fn running_empty_hours_in_range(report: Report, range: TimeRange) -> Int {
  claim if range.bid == paused { result == 0 }
  claim if range.bid != paused {
    result
      == range_list(range.from, range.to).count(hour => is_empty(report, slot_at(range.day, hour)))
  }

  if range.bid == paused { return 0 }
  hours = List.filled_by(range.to - range.from, at => range.from + at)
  hours.count(hour => is_empty(report, slot_at(range.day, hour)))
}

// There's something to warn of exactly when an exported range would run ads in an empty hour.
pub proof fn the_warning_matches_the_export(report: Report, schedule: Schedule) {
  claim (running_empty_hours_in_week(report, schedule) > 0)
    == any range in ranges.of_week(schedule) {
      range.bid != paused
        and any hour in range.from..range.to { is_empty(report, slot_at(range.day, hour)) }
    }

  spec slots = range_list(0, hours_in_week)
  if slots.first_where(slot => is_empty(report, slot) and schedule.bids[slot] != paused)
      is some(slot) {
    prove any range in ranges.of_week(schedule) { range.covers(day_of(slot), hour_of(slot)) }
    prove slot_at(day_of(slot), hour_of(slot)) == slot
  } else {
    prove every slot: Slot {
      slots[slot] == slot and (not is_empty(report, slot) or schedule.bids[slot] == paused)
    }
  }
}

pub proof fn the_forecast_spends_nothing_there(campaign: Campaign, schedule: Schedule, slot: Slot) {
  claim if is_empty(campaign.report, slot) { campaign.outlook(schedule).at(slot).served.cost == 0 }
}
