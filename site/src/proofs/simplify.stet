// The lemma behind the claim that merging only gives up when it's stuck.
part of simplify

proof fn neighbors_merge_unless_kept_apart(
  campaign: Campaign,
  schedule: Schedule,
  day: Day,
  earlier: TimeRange,
  later: TimeRange,
) {
  require earlier.day == day and later.day == day and earlier.to == later.from
  require every hour in earlier.from..earlier.to { schedule.at(day, hour) == earlier.bid }
  require every hour in later.from..later.to { schedule.at(day, hour) == later.bid }
  claim is_safe(campaign, schedule, day, joining(earlier, later, earlier.bid))
    or is_safe(campaign, schedule, day, joining(earlier, later, later.bid))
    or are_kept_apart(campaign, schedule, earlier, later)

  lowered = merged(schedule, joining(earlier, later, min(earlier.bid, later.bid)))
  lower_bids_last_as_long(campaign, lowered, schedule, day)
}
