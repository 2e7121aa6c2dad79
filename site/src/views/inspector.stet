// The story of one hour: what it got, how far that can be trusted, and what's expected of it.
import ../advice
import ../brush
import ../cutoff { cut_dates }
import ../estimate { basis_for }
import ../plan
import ../results
import ../schedule { paused }
import ../week { Slot, clock, day_of }
import ../wording

pub view Inspector() {
  live slot = brush.inspected

  <dl id="inspector">
    <div><dt class="title">{wording.hour(@slot)}</dt><dd>{history_of(@slot)}</dd></div>
    <div><dt>"Evidence"</dt><dd>{evidence_for(@slot)}</dd></div>
    <div>
      <dt>{wording.marked("Forecast", plan.campaign.report.is_unseen(@slot))}</dt>
      <dd>{forecast_for(@slot)}</dd>
    </div>
    <div><dt>"Suggestion"</dt><dd>{suggestion_for(@slot)}</dd></div>
  </dl>
}

fn history_of(slot: Slot) -> Text {
  report = plan.campaign.report
  if report.is_unseen(slot) { return estimate_for(slot) }
  (tally, dates) = (report.hours[slot], report.dates_seen(slot))
  period = if cut_dates(report, day_of(slot)) > 0 {
    "Seen on {dates.with_noun("date", "dates")}. In all"
  } else {
    "Over {dates.with_noun("week", "weeks")}"
  }

  clicks = tally.clicks.with_noun("click", "clicks")
  "{period}, {clicks} cost {plan.money(tally.cost)} and sold {plan.money(tally.sales)}."
}

fn estimate_for(slot: Slot) -> Text {
  basis = basis_for(plan.campaign.report, day_of(slot))
  usual = results.before.at(slot).wanted
  "No date saw this hour. It's estimated at {plan.campaign.unseen_traffic}% of the average hour "
    + "from {clock(basis.from)} to {clock(basis.to)}, or {plan.money(usual.sales)} of sales for "
    + "{plan.money(usual.cost)} at the usual bid."
}

fn evidence_for(slot: Slot) -> Text {
  if plan.campaign.report.is_unseen(slot) {
    return "Unseen. An estimate is no evidence, so it counts as thin."
  }

  pool = plan.campaign.pool(slot)
  var clicks = pool.clicks.with_noun("click", "clicks")
  if pool.reach > 0 {
    clicks.add(" within {pool.reach.with_noun("hour", "hours")}")
  }

  earned = "{wording.multiple(pool.trusted_return())}, against the week's {wording.multiple(results.average_return)}"
  match pool.strength {
    :solid => "Solid. Its own clicks returned {earned}."
    :pooled => "Pooled. The {clicks} returned {earned}."
    :thin =>
      "Too thin. It has {clicks}, and needs {plan.campaign.pooling.minimum_clicks.with_commas()}."
  }
}

fn forecast_for(slot: Slot) -> Text {
  hour = results.after.at(slot)
  if brush.preview.bids[slot] == paused { return "The ads are off." }
  if hour.is_never_reached() {
    return "Never reached. It would sell {plan.money(hour.wanted.sales)} for {plan.money(hour.wanted.cost)}."
  }

  outcome = "Sells {plan.money(hour.served.sales)} for {plan.money(hour.served.cost)}"
  if hour.minutes_live == 60 { return "{outcome}." }
  "{outcome}, and runs dry after {hour.minutes_live.with_noun("minute", "minutes")}."
}

fn suggestion_for(slot: Slot) -> Text {
  if plan.campaign.report.is_unseen(slot) { return "None, on an estimate." }
  if plan.campaign.is_thin(slot) { return "None, on so few clicks." }
  if plan.saved_schedule.bids[slot] == paused { return "None, since you turned it off." }

  is_free = plan.campaign.pool(slot).cost == 0
  is_held_back = advice.is_held_back(plan.campaign, plan.saved_schedule, slot, plan.limit)
  if is_free and not is_held_back { return "None, since its clicks cost nothing." }

  day = day_of(slot)
  bid = wording.bid(results.suggestion.schedule.bids[slot])
  has_no_return = is_free or plan.campaign.report.hours.all(hour => hour.sales == 0)
  limit = "your {plan.limit}% limit"
  within = if is_held_back { " within {limit}" } else { "" }
  match results.suggestion.verdicts[Int(day)] {
    :paced(_) if has_no_return and is_held_back => "{bid}, since {limit} pulls your own bid back."
    :paced(_) if has_no_return => "None, since the week has no sales."
    :paced(100) if is_held_back => "{bid}, held back by {limit}."
    :paced(100) => "{bid}, in line with its return."
    :paced(pace) if is_held_back =>
      "{bid}, held back by {limit}, with {day.title}'s bids scaled to {pace}%."
    :paced(pace) =>
      "{bid}, from its return, with {day.title}'s bids scaled to {pace}% to stretch the budget."
    :no_more_profit =>
      "None{within} that would raise {day.title}'s profit at your {plan.margin}% margin."
    :stops_spending => "None{within}, since {day.title} would spend nothing and lose sales."
  }
}
