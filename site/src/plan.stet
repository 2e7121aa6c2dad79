// What the page saves in the browser, and the ways to change it.
import json { Json }
import storage
import extra/undo
import ./campaign { Budgets, Campaign }
import ./curve { Curve, Percent, Point, Shape }
import ./evidence { Pooling }
import ./report { Figure, Report }
import ./sample
import ./schedule { Schedule }
import ./week { Day, days_in_week }
import ./wording

// `report` is none until one has been pasted, and the sample stands in for it.
data Work is Json { report: Report?, budgets: Budgets, schedule: Schedule }
data Assumptions is Json { curve: Curve, pooling: Pooling }

fn sample_work() -> Work {
  Work { report: none, budgets: sample.budgets, schedule: Schedule.unchanged() }
}

var history = undo.History<Work>.new(max_steps: 200)

// Undo would otherwise wipe out what another tab has done.
live work = storage.slot("work", sample_work(), on.outside_change: @history.clear())

live assumptions =
  storage.slot("assumptions", Assumptions { curve: Curve(:typical), pooling: Pooling {} })

pub live is_sample = @work.value.report is none
pub live saved_schedule = @work.value.schedule

pub live campaign = Campaign {
  report: @work.value.report else sample.history,
  budgets: @work.value.budgets,
  curve: @assumptions.value.curve,
  pooling: @assumptions.value.pooling,
}

pub live can_undo = @history.can_undo()
pub live can_redo = @history.can_redo()

pub fn money(cents: Int) -> Text { wording.money(cents, @campaign.report.currency) }

pub fn set_schedule(schedule: Schedule) { save(Work { ..@work.value, schedule }) }

pub fn set_budget(day: Day, cents: Figure) {
  var next = copy @work.value
  next.budgets[Int(day)] = cents
  save(next)
}

pub fn set_every_budget(cents: Figure) {
  save(Work { ..@work.value, budgets: List.filled(days_in_week, cents) })
}

// Bids and budgets carry over to a newer report, unless they were only meant for the sample.
pub fn use_report(report: Report, daily_budget: Figure?) {
  budget = if @is_sample { daily_budget else report.average_daily_cost() } else { daily_budget }
  save(Work {
    report,
    budgets: if budget is some(cents) {
      List.filled(days_in_week, cents)
    } else {
      @campaign.budgets
    },
    schedule: if @is_sample { Schedule.unchanged() } else { @saved_schedule },
  })
}

pub fn use_sample() { save(sample_work()) }

fn save(next: Work) {
  if next == @work.value { return }
  @history.record(@work.value)
  @work.set(next)
}

pub fn step_back() {
  var restored = copy @work.value
  if @history.undo(edit restored) { @work.set(restored) }
}

pub fn step_forward() {
  var restored = copy @work.value
  if @history.redo(edit restored) { @work.set(restored) }
}

pub fn set_shape(shape: Shape) {
  @assumptions.change(it => it.curve = Curve(shape, price_share: it.curve.price_share))
}

pub fn move_curve_point(point: Point, level: Int) {
  @assumptions.change(it => it.curve.move_point(point, level))
}

pub fn set_price_share(share: Percent) { @assumptions.change(it => it.curve.price_share = share) }

pub fn set_pooling(pooling: Pooling) { @assumptions.change(it => it.pooling = pooling) }
