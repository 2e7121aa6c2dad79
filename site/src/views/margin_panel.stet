// The setting that decides whether a suggestion pays.
import ../plan

pub view MarginPanel() {
  <section class="panel setting">
    <h2><label for="margin">"Profit margin"</label></h2>
    <div class="input">
      <input
        id="margin"
        inputmode="numeric"
        aria-describedby="margin-hint"
        value={plan.margin}
        on.change={plan.set_margin(value)}
      />
      <span>"%"</span>
    </div>
    <p id="margin-hint" class="muted">
      "The share of sales that you keep before paying for ads, as a whole percentage from 1 to 100. "
      "A suggestion only changes a day if that raises its profit."
    </p>
  </section>
}
