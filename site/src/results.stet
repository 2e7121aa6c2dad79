// The forecasts that follow from the plan.
import ./advice
import ./brush
import ./plan
import ./schedule { Schedule }

pub live before = plan.campaign.outlook(Schedule.unchanged())
pub live after = plan.campaign.outlook(brush.preview)
pub live missed_hours = @after.missed_hours()
pub live average_return = plan.campaign.report.average_return()

// These wait for a stroke to finish, since they take many forecasts to work out.
pub live suggestion = advice.suggest(plan.campaign, plan.saved_schedule, plan.margin, plan.limit)
pub live if_followed = plan.campaign.outlook(@suggestion.schedule)
pub live missed_if_followed = @if_followed.missed_hours()
