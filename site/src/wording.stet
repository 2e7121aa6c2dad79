// How the page writes its figures.
import ./forecast { DayForecast }
import ./report { Currency }
import ./schedule { Bid, paused }
import ./week { Slot, clock, day_of, hour_of }

pub fn money(cents: Int, currency: Currency) -> Text {
  "{currency.symbol}{(cents / 100).with_commas()}.{(cents % 100).zero_pad(2)}"
}

pub fn signed(number: Int) -> Text {
  if number > 0 { "+{number}" } else if number < 0 { "−{-number}" } else { "0" }
}

pub fn bid(change: Bid) -> Text {
  if change == paused { "Off" } else { "{signed(change)}%" }
}

// A cell has no room for the percent sign, and stays blank if its bid is unchanged.
pub fn short_bid(change: Bid) -> Text {
  if change == paused { "Off" } else if change == 0 { "" } else { signed(change) }
}

pub fn hour(slot: Slot) -> Text { "{day_of(slot).title} {clock(hour_of(slot))}" }

pub fn ending(day: DayForecast) -> Text {
  minute = day.dry_minute() else return "Lasts"
  "Dry {clock(minute / 60, minute: minute % 60)}"
}

expect money(123_405, :euro) == "€1,234.05"
expect bid(-100) == "Off" and bid(-20) == "−20%" and bid(0) == "0%" and bid(5) == "+5%"
