// The lemmas behind the claims on pacing.
part of advice

proof fn a_day_has_only_its_own_bids(campaign: Campaign, one: Schedule, other: Schedule, day: Day) {
  require one.agrees_on(day, other)
  claim campaign.forecast(one, day) == campaign.forecast(other, day)
}

proof fn a_faster_pace_never_bids_less(
  campaign: Campaign,
  slot: Slot,
  painted: Bid,
  slow: Pace,
  fast: Pace,
  limit: Limit,
) {
  require slow <= fast
  claim bid_at_pace(campaign, slot, painted, slow, limit)
    <= bid_at_pace(campaign, slot, painted, fast, limit)
}

// This is why a binary search finds the fastest pace that lasts.
proof fn a_slower_pace_lasts_too(
  campaign: Campaign,
  painted: Schedule,
  day: Day,
  slow: Pace,
  fast: Pace,
  limit: Limit,
) {
  require slow <= fast

  spec slower = forecast_at(campaign, painted, day, slow, limit)
  spec faster = forecast_at(campaign, painted, day, fast, limit)
  claim if faster.lasts() { slower.lasts() }

  low = paced(campaign, painted, day, slow, limit).bids
  high = paced(campaign, painted, day, fast, limit).bids
  prove every hour in 0..24 {
    slower.hours[hour].wanted.cost <= faster.hours[hour].wanted.cost
  } by {
    slot = slot_at(day, hour)
    a_faster_pace_never_bids_less(campaign, slot, painted.bids[slot], slow, fast, limit)
    forecast.a_higher_bid_never_costs_less(
      campaign.report,
      campaign.curve,
      campaign.unseen_traffic,
      slot,
      low[slot],
      high[slot],
    )
  }
}
