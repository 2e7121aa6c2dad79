// The forecasts that follow from the plan.
import ./brush
import ./plan
import ./schedule { Schedule }

pub live before = plan.campaign.outlook(Schedule.unchanged())
pub live after = plan.campaign.outlook(brush.preview)
pub live missed_hours = @after.missed_hours()
