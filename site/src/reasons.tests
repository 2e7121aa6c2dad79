import ./advice { Margin, suggest }
import ./fixtures { varied_week }
import ./week { Day, slot_at }

test "an hour's reason agrees with what was done to its bid" (
  seed: u32,
  margin: Margin,
  limit: Limit,
  day: Day,
  has_sales: Bool,
) {
  var (campaign, painted) = varied_week(seed)
  if not has_sales {
    for edit tally in campaign.report.hours { tally.sales = 0 }
  }

  advice = suggest(campaign, painted, margin, limit)
  for hour in 0..24 {
    slot = slot_at(day, hour)
    (before, after) = (painted.bids[slot], advice.schedule.bids[slot])
    match reason_for(campaign, painted, limit, advice, slot) {
      :pulled_back => expect after.abs() == limit and before.abs() > limit
      :held_back(_) => expect after.abs() == limit and has_sales
      :from_return(_) => expect after.abs() <= limit and has_sales
      else => expect after == before
    }
  }
}
