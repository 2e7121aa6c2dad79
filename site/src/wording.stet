// How the page writes its figures.
import ./campaign { Outlook }
import ./cutoff { cut_dates }
import ./forecast { Traffic }
import ./paste { Reading }
import ./report { Currency, Report, return_on }
import ./schedule { Bid, paused }
import ./week { Day, Slot, clock, day_of, hour_of }

pub fn money(cents: Int, currency: Currency) -> Text {
  gap = if currency is :other(_) { " " } else { "" }
  "{currency.symbol()}{gap}{(cents / 100).with_commas()}.{(cents % 100).zero_pad(2)}"
}

pub fn signed(number: Int) -> Text {
  if number > 0 { "+{number}" } else if number < 0 { "−{-number}" } else { "0" }
}

pub fn bid(change: Bid) -> Text {
  if change == paused { "Off" } else { "{signed(change)}%" }
}

// A cell has no room for the percent sign, and stays blank if its bid is unchanged.
pub fn short_bid(change: Bid) -> Text {
  if change == paused { "Off" } else if change == 0 { "" } else { signed(change) }
}

pub fn short_return(earned: F64) -> Text {
  earned.to_fixed(if earned < 10.0 { 1 } else { 0 })
}

pub fn short_count(count: Int) -> Text {
  if count >= 1_000_000 { return "{count / 1_000_000}M" }
  if count >= 10_000 { "{count / 1000}k" } else { "{count}" }
}

pub fn hour(slot: Slot) -> Text { "{day_of(slot).title} {clock(hour_of(slot))}" }

pub fn marked(text: Str, is_estimated: Bool) -> Text {
  if is_estimated { "{text} (est.)" } else { text }
}

pub fn end_time(outlook: Outlook, day: Day) -> Text {
  minute = outlook.on(day).minutes_funded()
  marked(clock(minute / 60, minute: minute % 60), outlook.is_ending_estimated(day))
}

pub fn ending(outlook: Outlook, day: Day) -> Text {
  if outlook.on(day).dry_minute() is not none { return "Dry {end_time(outlook, day)}" }
  marked("Lasts", outlook.is_ending_estimated(day))
}

pub fn clicks(traffic: Traffic) -> Text { ((traffic.click_hundredths + 50) / 100).with_commas() }

pub fn multiple(earned: F64?) -> Text { earned.map(times => "{times.to_fixed(2)}×") else "–" }

pub fn return_of(traffic: Traffic) -> Text { multiple(return_on(traffic.cost, traffic.sales)) }

pub fn percent_change(before: Int, after: Int) -> Text {
  percent = F64((after - before).abs()) * 100.0 / F64(before)
  "{if after < before { "−" } else { "+" }}{percent.to_fixed(1)}%"
}

pub fn reading(found: Reading) -> Text {
  (week, currency) = (found.report.totals(), found.report.currency)
  var text = found.row_count.with_noun("row", "rows")
  if found.dates is some((from, to)) { text.add(" from {from} to {to}") }
  text.add(", with {week.clicks.with_noun("click", "clicks")}")
  text.add(", {money(week.cost, currency)} of cost")
  text.add(" and {money(week.sales, currency)} of sales.")
  quiet = found.report.hours.count(tally => tally.clicks == 0)
  if quiet > 0 {
    text.add(" {quiet.with_noun("hour", "hours")} had no clicks.")
  }

  "{text}{skipped(found.totals, "as totals")}{skipped(found.notes, "below the figures")}"
}

pub fn cuts(report: Report) -> Text {
  dates = Day.all.sum(day => cut_dates(report, day)).with_noun("date was", "dates were")
  "{dates} cut, and {report.unseen_count().with_noun("hour is", "hours are")} unseen."
}

fn skipped(labels: List<Text>, reason: Str) -> Text {
  if labels.is_empty() { return "" }
  var quoted = List<Text>()
  for label in Set.of(labels) { quoted.push("“{label}”") }
  " Skipped {labels.size.with_noun("row", "rows")} {reason}: {quoted.join(", ")}."
}

expect [9999, 12_500, 3_000_000].map(count => short_count(count)) == ["9999", "12k", "3M"]
expect money(123_405, :euro) == "€1,234.05"
expect bid(-100) == "Off" and bid(-20) == "−20%" and bid(0) == "0%" and bid(5) == "+5%"
