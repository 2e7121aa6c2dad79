// The setting that decides how far a suggestion may go.
import ../plan

pub view LimitPanel() {
  <section class="panel setting">
    <h2><label for="limit">"Largest suggested change"</label></h2>
    <div class="input">
      <input
        id="limit"
        inputmode="numeric"
        aria-describedby="limit-hint"
        value={plan.limit}
        on.change={plan.set_limit(value)}
      />
      <span>"%"</span>
    </div>
    <p id="limit-hint" class="muted">
      "How far a suggestion may move a bid from the usual one, up or down, as a multiple of 10 from "
      "10 to 100. You can still paint any bid."
    </p>
  </section>
}
