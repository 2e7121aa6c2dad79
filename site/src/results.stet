// The forecasts that follow from the plan.
import ./brush
import ./plan

pub live after = plan.campaign.outlook(brush.preview)
pub live missed_hours = @after.missed_hours()
