// The setting that scales the estimates, beside the old budget that they come from.
import ../plan

pub view UnseenPanel() {
  <section class="panel setting">
    <h2><label for="unseen-traffic">"Traffic in unseen hours"</label></h2>
    <div class="input">
      <input
        id="unseen-traffic"
        inputmode="numeric"
        aria-describedby="unseen-hint"
        value={plan.campaign.unseen_traffic}
        on.change={plan.set_unseen_traffic(value)}
      />
      <span>"%"</span>
    </div>
    <p id="unseen-hint" class="muted">
      if plan.campaign.report.cutoff is some(cutoff) {
        <b>"Old daily budget: {plan.money(cutoff.old_budget)}."</b>
      } else {
        <b>"This report has no old daily budget."</b>
      }
      " An hour that an old budget cut off on every date is estimated from its day's last seen "
      "hours, scaled by this whole percentage from 0 to 200."
    </p>
  </section>
}
