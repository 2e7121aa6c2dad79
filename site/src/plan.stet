// What the page saves in the browser, and the ways to change it.
import json { Json }
import storage
import extra/undo
import ./advice { Limit, Margin }
import ./campaign { Budgets, Campaign }
import ./curve { Curve, Percent, Point, Shape }
import ./estimate { UnseenTraffic }
import ./evidence { Pooling }
import ./report { Figure, Report }
import ./sample
import ./schedule { Schedule }
import ./week { Day, days_in_week }
import ./wording

// `report` is none until one has been pasted, and the sample stands in for it.
data Work is Json { report: Report?, budgets: Budgets, schedule: Schedule }

data Assumptions is Json {
  curve: Curve,
  pooling: Pooling,
  margin: Margin = 100,
  limit: Limit = 100,
  unseen_traffic: UnseenTraffic = 100,
}

fn sample_work() -> Work {
  Work { report: none, budgets: sample.budgets, schedule: Schedule.unchanged() }
}

var history = undo.History<Work>.new(max_steps: 200)

// Undo would otherwise wipe out what another tab has done.
live work = storage.slot("work", sample_work(), on.outside_change: @history.clear())

live assumptions =
  storage.slot("assumptions", Assumptions { curve: Curve(:typical), pooling: Pooling {} })

// Whether the page opened on something that it couldn't read. A slot forgets that at its next save,
// and these don't. Later damage loses nothing, since a slot keeps the last value that it read.
pub var lost_work = @work.is_unreadable
pub var lost_settings = @assumptions.is_unreadable

pub fn dismiss_losses() { (@lost_work, @lost_settings) = (false, false) }

pub live is_sample = @work.value.report is none
pub live saved_schedule = @work.value.schedule
pub live margin = @assumptions.value.margin
pub live limit = @assumptions.value.limit

pub live campaign = Campaign {
  report: @work.value.report else sample.history,
  budgets: @work.value.budgets,
  curve: @assumptions.value.curve,
  pooling: @assumptions.value.pooling,
  unseen_traffic: @assumptions.value.unseen_traffic,
}

pub live has_unseen_hours = @campaign.report.unseen_count() > 0
pub live can_undo = @history.can_undo()
pub live can_redo = @history.can_redo()

pub fn money(cents: Int) -> Text { wording.money(cents, @campaign.report.currency) }

pub fn change_schedule(make: fn(Schedule) -> Schedule) {
  change(latest => Work { ..latest, schedule: make(latest.schedule) })
}

pub fn set_budget(day: Day, cents: Figure) {
  change(latest => {
    var next = copy latest
    next.budgets[Int(day)] = cents
    next
  })
}

pub fn repeat_mondays_budget() {
  change(latest => Work { ..latest, budgets: List.filled(days_in_week, latest.budgets[0]) })
}

// Bids and budgets carry over to a newer report, unless they were only meant for the sample.
pub fn use_report(report: Report, daily_budget: Figure?) {
  change(latest => {
    is_first = latest.report is none
    budget = if is_first { daily_budget else report.average_daily_cost() } else { daily_budget }
    Work {
      report,
      budgets: if budget is some(cents) {
        List.filled(days_in_week, cents)
      } else {
        latest.budgets
      },
      schedule: if is_first { Schedule.unchanged() } else { latest.schedule },
    }
  })
}

pub fn use_sample() { change(_ => sample_work()) }

// A tab that was frozen has missed any other's saves, so each change starts by catching up.
fn change(make: fn(Work) -> Work) {
  @work.read_again()
  next = make(@work.value)
  if next == @work.value { return }
  @history.record(@work.value)
  @work.set(next)
}

pub fn step_back() {
  @work.read_again()
  var restored = copy @work.value
  if @history.undo(edit restored) { @work.set(restored) }
}

pub fn step_forward() {
  @work.read_again()
  var restored = copy @work.value
  if @history.redo(edit restored) { @work.set(restored) }
}

pub fn set_shape(shape: Shape) {
  @assumptions.change(it => it.curve = Curve(shape, price_share: it.curve.price_share))
}

pub fn move_curve_point(point: Point, level: Int) {
  @assumptions.change(it => it.curve.move_point(point, level))
}

pub fn set_price_share(share: Percent) { @assumptions.change(it => it.curve.price_share = share) }

pub fn set_pooling(pooling: Pooling) { @assumptions.change(it => it.pooling = pooling) }

pub fn set_margin(percent: Margin) { @assumptions.change(it => it.margin = percent) }

pub fn set_limit(percent: Limit) { @assumptions.change(it => it.limit = percent) }

pub fn set_unseen_traffic(percent: UnseenTraffic) {
  @assumptions.change(it => it.unseen_traffic = percent)
}
