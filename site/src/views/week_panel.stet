// The grid, with its layers above it and its legend below.
import icons { Icon }
import widgets/tabs
import ../advice
import ../plan
import ../results
import ./cell { Layer }
import ./grid { Grid }
import ./inspector { Inspector }
import ./toolbar { Toolbar }

pub view WeekPanel() {
  var layer = Layer.bids

  fn apply_suggestions() {
    plan.change_schedule(
      saved => advice.suggest(plan.campaign, saved, plan.margin, plan.limit).schedule
    )
    @layer = :bids
  }

  <section class="panel" aria-label="The week">
    <div class="top">
      <tabs.Tabs
        id="layers"
        aria-label="What the grid shows"
        items={Layer.all}
        selected={@layer}
        on.select={@layer = value}
      >
        view label(choice) { {choice.label} }
      </tabs.Tabs>
      <Offer on.apply={apply_suggestions()}/>
    </div>
    <Toolbar/>
    <tabs.Panel id="layers" class="layer"><Grid layer={@layer}/></tabs.Panel>
    <Legend layer={@layer}/>
    <UnfoundedWarning/>
    <Inspector/>
  </section>
}

view Offer(on.apply) {
  live has_changes = results.suggestion.schedule != plan.saved_schedule
  live total = results.if_followed.total()
  live estimated = results.if_followed.estimated_sales()

  <div class="offer">
    <span id="offer" class="muted">
      if @has_changes {
        "Would sell {plan.money(@total.sales)} for {plan.money(@total.cost)}"
        if @estimated > 0 { ", with {plan.money(@estimated)} of those sales estimated" }
      } else {
        "Nothing to suggest"
      }
    </span>
    <button class="primary" disabled={not @has_changes} on.click={on.apply()}>
      <Icon name={icons.sparkles}/>"Apply suggestions"
    </button>
  </div>
}

view Legend(layer: Layer) {
  <ul class="legend">
    match layer {
      :bids => {
        <li class="hint">"Drag across the hours to paint."</li>
        <li><i class="key-worth"></i>"Return"</li>
      }
      :returns => <li><i class="key-earning"></i>"Pooled sales ÷ cost, where greener is better"</li>
      :evidence => {
        <li><i class="key-solid"></i>"Enough clicks by itself"</li>
        <li><i class="key-pooled"></i>"Enough with its neighbors' clicks"</li>
      }
      :suggested => <li class="hint">"The week as it would be with the suggestions."</li>
    }
    if layer is :bids | :suggested {
      <li><i class="key-night"></i>"Budget gone"</li>
      <li><i class="key-night" aria-hidden="true">"★"</i>"Good hour never reached"</li>
    }
    <li><i class="key-thin"></i>"Too few clicks"</li>
    if plan.has_unseen_hours { <li><i class="key-unseen"></i>"Unseen, so estimated"</li> }
    if layer != :bids { <li>"Painted bids show as small tags."</li> }
  </ul>
}

view UnfoundedWarning() {
  live count = plan.campaign.unfounded_hours_in_week(plan.saved_schedule)
  live can_reset = plan.campaign.without_unfounded(plan.saved_schedule) != plan.saved_schedule

  if @count > 0 {
    <div class="alert warning unfounded" role="status">
      <span id="unfounded">
        "{@count.with_noun("painted hour rests", "painted hours rest")} on too little evidence."
      </span>
      if @can_reset {
        <button
          class="small"
          on.click={plan.change_schedule(saved => plan.campaign.without_unfounded(saved))}
        >
          "Reset to 0%"
        </button>
      }
    </div>
  }
}
