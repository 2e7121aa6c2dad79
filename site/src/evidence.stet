// Decides how much each hour's figures can be trusted, borrowing from its neighbors if need be.
import json { Json }
import ./report { Report, return_on }
import ./week { Slot, hours_in_week }

pub const max_reach = 3

pub type Reach = Int where 0 <= it <= max_reach
pub type Minimum = Int where it >= 1, "Enter a whole number of clicks, 1 or more."

// `reach` is how many hours on each side an hour may be pooled with.
pub data Pooling is Json { minimum_clicks: Minimum = 100, reach: Reach = 2 }

// An hour has enough clicks by itself, or enough with its neighbors', or too few even with those.
// An unseen hour is thin, whatever it or its neighbors have.
pub type Strength = solid | pooled | thin

// The totals of an hour and of the `reach` hours on each side of it.
pub data Pool { strength: Strength, reach: Reach, clicks: Int, cost: Int, sales: Int }

// The week is a loop, so Sunday night is next to Monday morning.
pub spec fn clicks_near(report: Report, slot: Int, reach: Int) -> Int {
  range_list(-reach, reach + 1)
    .sum(offset => report.hours[(slot + offset).floor_mod(hours_in_week)].clicks)
}

pub spec fn cost_near(report: Report, slot: Int, reach: Int) -> Int {
  range_list(-reach, reach + 1)
    .sum(offset => report.hours[(slot + offset).floor_mod(hours_in_week)].cost)
}

pub spec fn sales_near(report: Report, slot: Int, reach: Int) -> Int {
  range_list(-reach, reach + 1)
    .sum(offset => report.hours[(slot + offset).floor_mod(hours_in_week)].sales)
}

spec fn is_below_minimum(report: Report, pooling: Pooling, slot: Int) -> Bool {
  clicks_near(report, slot, pooling.reach) < pooling.minimum_clicks
}

pub spec fn counts_as_thin(report: Report, pooling: Pooling, slot: Slot) -> Bool {
  report.is_unseen(slot) or is_below_minimum(report, pooling, slot)
}

// Widens the pool by an hour on each side at a time, and stops as soon as it has enough clicks.
pub fn pool_for(report: Report, pooling: Pooling, slot: Slot) -> Pool {
  claim (result.strength == :thin) == counts_as_thin(report, pooling, slot)
  claim result.reach <= pooling.reach and result.clicks == clicks_near(report, slot, result.reach)
  claim result.cost == cost_near(report, slot, result.reach)
  claim result.sales == sales_near(report, slot, result.reach)

  // It's the narrowest pool that has the minimum, or the widest if none has. An unseen hour
  // borrows nothing.
  claim every reach in 0..result.reach { clicks_near(report, slot, reach) < pooling.minimum_clicks }
  claim match result.strength {
    :solid => result.clicks >= pooling.minimum_clicks and result.reach == 0
    :pooled => result.clicks >= pooling.minimum_clicks and result.reach > 0
    :thin if report.is_unseen(slot) => result.reach == 0
    :thin => result.clicks < pooling.minimum_clicks and result.reach == pooling.reach
  }

  own = report.hours[slot]
  var pool = Pool {
    strength: :solid,
    reach: 0,
    clicks: own.clicks,
    cost: own.cost,
    sales: own.sales,
  }

  if report.is_unseen(slot) { return Pool { ..pool, strength: :thin } }

  while pool.clicks < pooling.minimum_clicks {
    invariant pool.reach <= pooling.reach and pool.strength != :thin
    invariant pool.clicks == clicks_near(report, slot, pool.reach)

    if pool.reach == pooling.reach { return Pool { ..pool, strength: :thin } }
    reach = pool.reach + 1
    before = report.hours[(slot - reach).floor_mod(hours_in_week)]
    after = report.hours[(slot + reach).floor_mod(hours_in_week)]
    pool = Pool {
      strength: :pooled,
      reach,
      clicks: pool.clicks + before.clicks + after.clicks,
      cost: pool.cost + before.cost + after.cost,
      sales: pool.sales + before.sales + after.sales,
    }
  }

  pool
}

// The pool's return, if there's enough behind it to act on.
pub fn Pool.trusted_return(self) -> F64? {
  claim (result is none) == (@strength == :thin or @cost <= 0)

  if @strength == :thin { none } else { return_on(@cost, @sales) }
}
