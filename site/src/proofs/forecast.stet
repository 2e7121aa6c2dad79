// The lemmas that compare what an hour wants at two bids, or over two numbers of dates.
part of forecast

proof fn a_smaller_divisor_never_gives_less(total: Int, few: Int, many: Int) {
  require total >= 0 and 0 < few <= many
  claim total / few >= total / many
}

proof fn fewer_dates_never_want_less(
  many: Report,
  few: Report,
  curve: Curve,
  slot: Slot,
  bid: Bid,
) {
  require few.hours == many.hours and 0 < few.dates_seen(slot) <= many.dates_seen(slot)

  spec before = seen_demand(many, curve, slot, bid)
  spec after = seen_demand(few, curve, slot, bid)
  claim after.click_hundredths >= before.click_hundredths
  claim after.cost >= before.cost and after.sales >= before.sales

  (own, volume) = (many.hours[slot], curve.clicks_per_mille(bid))
  (low, high) = (few.dates_seen(slot), many.dates_seen(slot))
  a_smaller_divisor_never_gives_less(own.clicks * volume / 10, low, high)
  a_smaller_divisor_never_gives_less(
    own.cost * volume * curve.price_per_mille(bid) / 1_000_000,
    low,
    high,
  )
  a_smaller_divisor_never_gives_less(own.sales * volume / 1000, low, high)
}

proof fn a_higher_bid_never_costs_less_unseen(
  report: Report,
  curve: Curve,
  unseen_traffic: UnseenTraffic,
  day: Day,
  low: Bid,
  high: Bid,
) {
  require low <= high
  claim estimated_demand(report, curve, unseen_traffic, day, low).cost
    <= estimated_demand(report, curve, unseen_traffic, day, high).cost

  a_higher_bid_never_loses_clicks(curve, low, high)
  cost = basis_for(report, day).cost
  cheap = cost * (unseen_traffic * curve.clicks_per_mille(low))
  dear = cost * (unseen_traffic * curve.clicks_per_mille(high))
  prove curve.price_per_mille(low) <= curve.price_per_mille(high)
  prove cheap * curve.price_per_mille(low) <= dear * curve.price_per_mille(high)
}
