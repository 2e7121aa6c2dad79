// What a campaign really got in each hour of the week, as it was pasted.
import json { Json }
import ./week { Slot, day_of, days_in_week, hours_in_day, hours_in_week }

// The forecast multiplies an hour's figures by two factors, and this is the most that then fits.
pub const max_figure = 1_000_000_000_000

pub type Figure = Int where 0 <= it <= max_figure
pub type Occurrences = Int where it >= 1
pub type DateCount = Int where it >= 0
pub type OldBudget = Int where 1 <= it <= max_figure

// An amount as it's typed into a field. Its `units` are a Figure.
pub type Money = Decimal(2) where 0 <= it <= 10_000_000_000, "Enter an amount from 0 to 10 billion."

// One hour's totals over the whole report. Money is in cents.
pub data Tally is Json { clicks: Figure = 0, cost: Figure = 0, sales: Figure = 0 }

// The code of a currency that has no symbol here.
pub type Code = Text
  where it.size == 3
    and it.bytes.all(letter => letter is 'A'..='Z')
    and it is not "USD" | "EUR" | "GBP" | "INR"

pub type Currency = dollar | euro | pound | rupee | other(Code)
pub Currency is Json

pub const currencies_with_symbols: List<Currency> = [:dollar, :euro, :pound, :rupee]

pub fn Currency.from_code(code: Str) -> Currency? {
  claim if result is some(currency) { currency.code() == code }

  if Code.of(code) is some(other) { return :other(other) }
  currencies_with_symbols.first_where(currency => currency.code() == code)
}

pub fn Currency.code(self) -> Str {
  match self {
    :dollar => "USD"
    :euro => "EUR"
    :pound => "GBP"
    :rupee => "INR"
    :other(code) => code
  }
}

// Any other currency goes by its code.
pub fn Currency.symbol(self) -> Str {
  match self {
    :dollar => "$"
    :euro => "€"
    :pound => "£"
    :rupee => "₹"
    :other(code) => code
  }
}

// The daily budget while the report ran, and how many dates it let see each hour of the week. A
// date sees its hours from midnight on, so a day's counts start above zero and never rise.
pub data Cutoff { old_budget: OldBudget, dates_seen: List<DateCount> }
  where dates_seen.size == hours_in_week and every slot in 0..hours_in_week {
    if slot % hours_in_day == 0 {
      dates_seen[slot] > 0
    } else {
      dates_seen[slot] <= dates_seen[slot - 1]
    }
  }

pub Cutoff is Json

// `days_covered` says how many Mondays the report adds up, how many Tuesdays, and so on. They
// differ in a report of a calendar month.
pub data Report {
  hours: List<Tally>,
  days_covered: List<Occurrences>,
  currency: Currency,
  cutoff: Cutoff? = none,
}
  where hours.size == hours_in_week
    and days_covered.size == days_in_week
    and if cutoff is some(known) {
      every slot in 0..hours_in_week { known.dates_seen[slot] <= days_covered[slot / hours_in_day] }
    }

pub Report is Json

pub fn Report.empty(weeks: Occurrences = 1) -> Report {
  Report {
    hours: List.filled(hours_in_week, Tally {}),
    days_covered: List.filled(days_in_week, weeks),
    currency: :dollar,
  }
}

pub fn Report.occurrences(self, slot: Slot) -> Occurrences { @days_covered[Int(day_of(slot))] }

pub fn Report.dates_seen(self, slot: Slot) -> DateCount {
  claim if @cutoff is none { result == @days_covered[slot / hours_in_day] }
  claim if @cutoff is some(cutoff) { result == cutoff.dates_seen[slot] }

  if @cutoff is some(cutoff) { cutoff.dates_seen[slot] } else { @occurrences(slot) }
}

pub fn Report.is_unseen(self, slot: Slot) -> Bool { @dates_seen(slot) == 0 }

pub fn Report.unseen_count(self) -> Int {
  cutoff = @cutoff else return 0
  cutoff.dates_seen.count(dates => dates == 0)
}

pub type Total = Int where 0 <= it <= hours_in_week * max_figure

// All of a report's hours together, which may be more than a Tally holds.
pub data Totals { clicks: Total, cost: Total, sales: Total }

pub fn Report.totals(self) -> Totals {
  claim result.clicks == @hours.sum(hour => hour.clicks)
  claim result.cost == @hours.sum(hour => hour.cost)
  claim result.sales == @hours.sum(hour => hour.sales)

  // It takes one pass, since the search for each day's pace calls this many times.
  var totals = Totals { clicks: 0, cost: 0, sales: 0 }
  for hour in @hours {
    totals.clicks += hour.clicks
    totals.cost += hour.cost
    totals.sales += hour.sales
  }

  totals
}

pub fn Report.average_return(self) -> F64? {
  week = @totals()
  return_on(week.cost, week.sales)
}

// Days with no spending are left out, or a weekday campaign would seem to need less than it does.
pub fn Report.average_daily_cost(self) -> Figure {
  var costs = List.filled(days_in_week, 0)
  for slot, hour in @hours { costs[Int(day_of(slot))] += hour.cost / @occurrences(slot) }
  min(costs.sum() / max(1, costs.count(cost => cost > 0)), max_figure)
}

// The sales that each unit of spending brought. There's no answer if nothing was spent.
pub fn return_on(cost: Int, sales: Int) -> F64? {
  if cost > 0 { F64(sales) / F64(cost) } else { none }
}

test "an average day's cost allows for how often each weekday comes" {
  var report = Report.empty(weeks: 4)
  report.days_covered[1] = 5
  report.hours[9].cost = 4000
  report.hours[33].cost = 15_000
  expect report.average_daily_cost() == 2000
  expect Report.empty().average_daily_cost() == 0
}
