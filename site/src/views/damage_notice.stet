// Says what couldn't be read, so that nobody takes the sample's figures for their own.
import ../plan

pub view DamageNotice() {
  if not plan.lost_work and not plan.lost_settings { return }
  <div id="damage" class="alert warning" role="alert">
    <div>
      if plan.lost_work {
        <p>
          "Your saved report, bids and budgets couldn't be read, so the sample was loaded instead."
        </p>
      }
      if plan.lost_settings {
        <p>
          "Your saved settings couldn't be read, so the default curve, evidence settings, profit "
          "margin, largest suggested change and traffic in unseen hours were loaded instead."
        </p>
      }
    </div>
    <button class="small" on.click={plan.dismiss_losses()}>"Dismiss"</button>
  </div>
}
