// What the page knows and saves, and the forecasts that follow from it.
import json { Json }
import storage
import ./campaign { Budgets, Campaign }
import ./curve { Curve }
import ./evidence { Pooling }
import ./report { Report }
import ./sample
import ./schedule { Schedule }
import ./wording

// `report` is none until one has been pasted, and the sample stands in for it.
data Work is Json { report: Report?, budgets: Budgets, schedule: Schedule }
data Assumptions is Json { curve: Curve, pooling: Pooling }

fn sample_work() -> Work {
  Work { report: none, budgets: sample.budgets, schedule: Schedule.unchanged() }
}

live work = storage.slot("work", sample_work())

live assumptions =
  storage.slot("assumptions", Assumptions { curve: Curve(:typical), pooling: Pooling {} })

pub live painted = @work.value.schedule

pub live campaign = Campaign {
  report: @work.value.report else sample.history,
  budgets: @work.value.budgets,
  curve: @assumptions.value.curve,
  pooling: @assumptions.value.pooling,
}

pub live after = @campaign.outlook(@painted)

pub fn money(cents: Int) -> Text { wording.money(cents, @campaign.report.currency) }
