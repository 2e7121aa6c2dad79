// How clicks, and the price of each, respond to a bid.
import json { Json }
import ./schedule { Bid, paused }

pub const point_spacing = 25
pub const point_count = 9
pub const max_level = 250

// The point for a bid that hasn't changed.
const middle = 4

// Clicks, as a percentage of those that the usual bid gets.
pub type Level = Int where 0 <= it <= max_level
pub type Point = Int where 0 <= it < point_count
pub type Percent = Int where 0 <= it <= 100

// `levels` has a point for every 25% of bid from -100% to +100%, and straight lines join them.
// `price_share` is how much of a bid change shows up in the price of a click.
pub type Curve { pub readonly levels: List<Level>, pub price_share: Percent }
  where levels.size == point_count
  claim @levels[0] == 0 and @levels[middle] == 100
  claim every point in 1..point_count { @levels[point - 1] <= @levels[point] }

pub Curve is Json

pub table Shape | label: Str {
  gentle        | "Gentle"
  typical       | "Typical"
  steep         | "Steep"
}

pub fn Curve.new(shape: Shape, price_share: Percent = 70) -> Curve {
  levels: List<Level> = match shape {
    :gentle => [0, 55, 75, 90, 100, 108, 114, 118, 120]
    :typical => [0, 30, 57, 80, 100, 117, 131, 142, 150]
    :steep => [0, 12, 36, 66, 100, 134, 166, 195, 220]
  }

  Curve { levels, price_share }
}

pub fn bid_at(point: Point) -> Bid { paused + point * point_spacing }

// Paused ads get no clicks and the usual bid gets the usual clicks, so those two points are fixed.
pub fn is_movable(point: Point) -> Bool { point != 0 and point != middle }

// Moves a point as near to `wanted` as it can go, and pushes along any others that are in its way.
pub fn Curve.move_point(edit self, point: Point, wanted: Int) {
  require is_movable(point)
  claim if point < middle and 0 <= wanted <= 100 { @levels[point] == wanted }
  claim if point > middle and 100 <= wanted <= max_level { @levels[point] == wanted }

  level = if point < middle { wanted.clamp(0, 100) } else { wanted.clamp(100, max_level) }
  @levels = List.filled_by(point_count, other => {
    if other < point { return Level(min(@levels[other], level)) }
    if other > point { return Level(max(@levels[other], level)) }
    Level(level)
  })
}

// The clicks that a bid gets, for every thousand that the usual bid does.
pub fn Curve.clicks_per_mille(self, bid: Bid) -> Int {
  claim 0 <= result <= max_level * 10
  claim if bid == paused { result == 0 }
  claim if bid == 0 { result == 1000 }
  claim every point: Point { bid != bid_at(point) or result == 10 * @levels[point] }

  point = min((bid - paused) / point_spacing, point_count - 2)
  rise = @levels[point + 1] - @levels[point]
  @levels[point] * 10 + rise * 10 * (bid - bid_at(point)) / point_spacing
}

// The price of a click, in thousandths of its usual price.
pub fn Curve.price_per_mille(self, bid: Bid) -> Int {
  claim 0 <= result <= 2000

  // It moves by its share of the bid's change, to within a thousandth of the usual price.
  claim -10 < 10 * (result - 1000) - bid * @price_share < 10

  1000 + bid * @price_share / 10
}

// Between two points, the clicks are on the straight line that joins them, rounded down.
pub proof fn points_are_joined_by_lines(curve: Curve, left: Point, past: Int) {
  require left < point_count - 1 and 0 <= past <= 25
  claim curve.clicks_per_mille(bid_at(left) + past)
    == 10 * (curve.levels[left] * (25 - past) + curve.levels[left + 1] * past) / 25
}

pub proof fn a_higher_bid_never_loses_clicks(curve: Curve, low: Bid, high: Bid) {
  require low <= high
  claim curve.clicks_per_mille(low) <= curve.clicks_per_mille(high)
}

test "bids between two points get clicks in proportion" {
  curve = Curve(:typical)
  expect curve.clicks_per_mille(10) == 1068
  expect curve.clicks_per_mille(-90) == 120
  expect curve.clicks_per_mille(100) == 1500
}

test "the price follows its share of the bid" {
  expect Curve(:typical, price_share: 70).price_per_mille(-50) == 650
  expect Curve(:typical, price_share: 0).price_per_mille(100) == 1000
}

test "a point pushes its neighbors, but can't cross the usual clicks" {
  var curve = Curve(:typical)
  curve.move_point(5, 140)
  curve.move_point(2, 180)
  expect curve.levels == [0, 30, 100, 100, 100, 140, 140, 142, 150]
}
