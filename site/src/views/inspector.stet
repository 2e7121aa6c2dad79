// The story of one hour: what it got, how far that can be trusted, and what's expected of it.
import ../brush
import ../cutoff { cut_dates }
import ../estimate { basis_for }
import ../plan
import ../reasons { reason_for }
import ../results
import ../schedule { paused }
import ../week { Slot, clock, day_of }
import ../wording

pub view Inspector() {
  live slot = brush.inspected

  <dl id="inspector">
    <div><dt class="title">{wording.hour(@slot)}</dt><dd>{history_of(@slot)}</dd></div>
    <div><dt>"Evidence"</dt><dd>{evidence_for(@slot)}</dd></div>
    <div>
      <dt>{wording.marked("Forecast", plan.campaign.report.is_unseen(@slot))}</dt>
      <dd>{forecast_for(@slot)}</dd>
    </div>
    <div><dt>"Suggestion"</dt><dd>{suggestion_for(@slot)}</dd></div>
  </dl>
}

fn history_of(slot: Slot) -> Text {
  report = plan.campaign.report
  if report.is_unseen(slot) { return estimate_for(slot) }
  (tally, dates) = (report.hours[slot], report.dates_seen(slot))
  period = if cut_dates(report, day_of(slot)) > 0 {
    "Seen on {dates.with_noun("date", "dates")}. In all"
  } else {
    "Over {dates.with_noun("week", "weeks")}"
  }

  clicks = tally.clicks.with_noun("click", "clicks")
  "{period}, {clicks} cost {plan.money(tally.cost)} and sold {plan.money(tally.sales)}."
}

fn estimate_for(slot: Slot) -> Text {
  basis = basis_for(plan.campaign.report, day_of(slot))
  usual = results.before.at(slot).wanted
  "No date saw this hour. It's estimated at {plan.campaign.unseen_traffic}% of the average hour "
    + "from {clock(basis.from)} to {clock(basis.to)}, or {plan.money(usual.sales)} of sales for "
    + "{plan.money(usual.cost)} at the usual bid."
}

fn evidence_for(slot: Slot) -> Text {
  if plan.campaign.report.is_unseen(slot) {
    return "Unseen. An estimate is no evidence, so it counts as thin."
  }

  pool = plan.campaign.pool(slot)
  var clicks = pool.clicks.with_noun("click", "clicks")
  if pool.reach > 0 {
    clicks.add(" within {pool.reach.with_noun("hour", "hours")}")
  }

  earned = "{wording.multiple(pool.trusted_return())}, against the week's {wording.multiple(results.average_return)}"
  match pool.strength {
    :solid => "Solid. Its own clicks returned {earned}."
    :pooled => "Pooled. The {clicks} returned {earned}."
    :thin =>
      "Too thin. It has {clicks}, and needs {plan.campaign.pooling.minimum_clicks.with_commas()}."
  }
}

fn forecast_for(slot: Slot) -> Text {
  hour = results.after.at(slot)
  if brush.preview.bids[slot] == paused { return "The ads are off." }
  if hour.is_never_reached() {
    return "Never reached. It would sell {plan.money(hour.wanted.sales)} for {plan.money(hour.wanted.cost)}."
  }

  outcome = "Sells {plan.money(hour.served.sales)} for {plan.money(hour.served.cost)}"
  if hour.minutes_live == 60 { return "{outcome}." }
  "{outcome}, and runs dry after {hour.minutes_live.with_noun("minute", "minutes")}."
}

fn suggestion_for(slot: Slot) -> Text {
  day = day_of(slot).title
  bid = wording.bid(results.suggestion.schedule.bids[slot])
  limit = "your {plan.limit}% limit"
  match reason_for(plan.campaign, plan.saved_schedule, plan.limit, results.suggestion, slot) {
    :unseen => "None, on an estimate."
    :thin => "None, on so few clicks."
    :off => "None, since you turned it off."
    :no_cost => "None, since its clicks cost nothing."
    :no_sales => "None, since the week has no sales."
    :pulled_back => "{bid}, since {limit} pulls your own bid back."
    :from_return(100) => "{bid}, in line with its return."
    :from_return(pace) =>
      "{bid}, from its return, with {day}'s bids scaled to {pace}% to stretch the budget."
    :held_back(100) => "{bid}, held back by {limit}."
    :held_back(pace) => "{bid}, held back by {limit}, with {day}'s bids scaled to {pace}%."
    :no_more_profit(is_limited) => "{none_within(limit, is_limited)} that would raise {day}'s profit at your {plan.margin}% margin."
    :stops_spending(is_limited) =>
      "{none_within(limit, is_limited)}, since {day} would spend nothing and lose sales."
  }
}

fn none_within(limit: Str, is_limited: Bool) -> Text {
  if is_limited { "None within {limit}" } else { "None" }
}
