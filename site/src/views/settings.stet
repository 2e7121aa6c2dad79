// The three settings that are each one percentage.
import ../plan

// The margin decides whether a suggestion pays.
pub view MarginSetting() {
  <Setting id="margin" label="Profit margin" value={plan.margin} on.change={plan.set_margin(value)}>
    "The share of sales that you keep before paying for ads, as a whole percentage from 1 to 100. "
    "A suggestion only changes a day if that raises its profit."
  </Setting>
}

// The limit decides how far a suggestion may go.
pub view LimitSetting() {
  <Setting
    id="limit"
    label="Largest suggested change"
    value={plan.limit}
    on.change={plan.set_limit(value)}
  >
    "How far a suggestion may move a bid from the usual one, up or down, as a multiple of 10 from "
    "10 to 100. You can still paint any bid."
  </Setting>
}

// This scales the estimates, so it's shown beside the old budget that they come from.
pub view UnseenTrafficSetting() {
  <Setting
    id="unseen-traffic"
    label="Traffic in unseen hours"
    value={plan.campaign.unseen_traffic}
    on.change={plan.set_unseen_traffic(value)}
  >
    if plan.campaign.report.cutoff is some(cutoff) {
      <b>"Old daily budget: {plan.money(cutoff.old_budget)}."</b>
    } else {
      <b>"This report has no old daily budget."</b>
    }
    " An hour that an old budget cut off on every date is estimated from its day's last seen "
    "hours, scaled by this whole percentage from 0 to 200."
  </Setting>
}

// The children are the hint. `value` and `on.change` go to the field, which refuses whatever the
// value's own type does.
view Setting(id: Literal, label: Str, children: view(), ...input) {
  <section class="panel setting">
    <h2><label for={id}>{label}</label></h2>
    <div class="input">
      <input id={id} inputmode="numeric" aria-describedby="{id}-hint" .../>
      <span>"%"</span>
    </div>
    <p id="{id}-hint" class="muted">children()</p>
  </section>
}
