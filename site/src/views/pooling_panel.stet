// The settings for how much evidence a suggestion needs.
import ../evidence { Pooling, max_reach }
import ../plan
import ../week { hours_in_week }

pub view PoolingPanel() {
  live pooling = plan.campaign.pooling
  live strengths = List.filled_by(hours_in_week, slot => plan.campaign.pool(slot).strength)
  live solid = @strengths.count(strength => strength == :solid)
  live pooled = @strengths.count(strength => strength == :pooled)
  live unseen = plan.campaign.report.unseen_count()
  live thin = @strengths.count(strength => strength == :thin) - @unseen

  <section class="panel">
    <h2>"Evidence for a suggestion"</h2>
    <div class="fields">
      <label>
        "Minimum clicks"
        <input
          inputmode="numeric"
          value={@pooling.minimum_clicks}
          on.change={plan.set_pooling(Pooling { ..@pooling, minimum_clicks: value })}
        />
      </label>
      <label>
        "Pool up to"
        <select
          id="reach"
          value={@pooling.reach}
          on.change={plan.set_pooling(Pooling { ..@pooling, reach: value })}
        >
          <option value="0">"No others"</option>
          for reach in 1..=max_reach {
            <option value={reach}>"± {reach.with_noun("hour", "hours")}"</option>
          }
        </select>
      </label>
    </div>
    <div class="shares" aria-hidden="true">
      <span class="solid" style.flex-grow={@solid}></span>
      <span class="pooled" style.flex-grow={@pooled}></span>
      <span class="thin" style.flex-grow={@thin}></span>
      <span class="unseen" style.flex-grow={@unseen}></span>
    </div>
    <p id="strengths">
      "Hours: {@solid} solid, {@pooled} pooled, {@thin} too thin"
      if @unseen > 0 { ", {@unseen} unseen." } else { "." }
    </p>
    <p class="muted">
      "An hour that's short of clicks borrows its neighbors'. If that's still too few, it's hatched, "
      "and no change is suggested for it."
    </p>
  </section>
}
