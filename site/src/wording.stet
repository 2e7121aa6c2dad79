// How the page writes its figures.
import ./forecast { DayForecast }
import ./paste { Reading }
import ./report { Currency }
import ./schedule { Bid, paused }
import ./week { Slot, clock, day_of, hour_of }

pub fn money(cents: Int, currency: Currency) -> Text {
  "{currency.symbol}{(cents / 100).with_commas()}.{(cents % 100).zero_pad(2)}"
}

pub fn signed(number: Int) -> Text {
  if number > 0 { "+{number}" } else if number < 0 { "−{-number}" } else { "0" }
}

pub fn bid(change: Bid) -> Text {
  if change == paused { "Off" } else { "{signed(change)}%" }
}

// A cell has no room for the percent sign, and stays blank if its bid is unchanged.
pub fn short_bid(change: Bid) -> Text {
  if change == paused { "Off" } else if change == 0 { "" } else { signed(change) }
}

pub fn hour(slot: Slot) -> Text { "{day_of(slot).title} {clock(hour_of(slot))}" }

pub fn ending(day: DayForecast) -> Text {
  minute = day.dry_minute() else return "Lasts"
  "Dry {clock(minute / 60, minute: minute % 60)}"
}

pub fn reading(found: Reading) -> Text {
  (hours, currency) = (found.report.hours, found.report.currency)
  var text = found.row_count.with_noun("row", "rows")
  if found.dates is some((from, to)) { text.add(" from {from} to {to}") }
  text.add(", with {hours.sum(tally => tally.clicks).with_noun("click", "clicks")}")
  text.add(", {money(hours.sum(tally => tally.cost), currency)} of cost")
  text.add(" and {money(hours.sum(tally => tally.sales), currency)} of sales.")
  quiet = hours.count(tally => tally.clicks == 0)
  if quiet > 0 {
    text.add(" {quiet.with_noun("hour", "hours")} had no clicks.")
  }

  text
}

expect money(123_405, :euro) == "€1,234.05"
expect bid(-100) == "Off" and bid(-20) == "−20%" and bid(0) == "0%" and bid(5) == "+5%"
