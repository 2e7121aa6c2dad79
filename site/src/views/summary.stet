// The week's totals with the painted bids, against those with no changes.
import ../plan
import ../results
import ../wording

pub view Summary() {
  live before = results.before.total()
  live after = results.after.total()
  live estimated = results.after.estimated_sales()
  live estimate_note = if @estimated > 0 { "{plan.money(@estimated)} is estimated" } else { "" }

  <dl class="summary" aria-label="Forecast for an average week">
    <Figure
      title="Weekly sales"
      now={plan.money(@after.sales)}
      was={plan.money(@before.sales)}
      note={if plan.has_unseen_hours { @estimate_note } else { none }}
    >
      <Change before={@before.sales} after={@after.sales} is_judged/>
    </Figure>
    <Figure title="Spend" now={plan.money(@after.cost)} was={plan.money(@before.cost)}>
      <Change before={@before.cost} after={@after.cost}/>
    </Figure>
    <Figure title="Clicks" now={wording.clicks(@after)} was={wording.clicks(@before)}>
      <Change before={@before.click_hundredths} after={@after.click_hundredths}/>
    </Figure>
    <Figure
      title="Return on spend"
      now={wording.return_of(@after)}
      was={wording.return_of(@before)}
    />
    <Figure
      title="Days that run dry"
      now="{results.after.dry_days()}"
      was="{results.before.dry_days()}"
    />
    <Figure
      title="Good hours never reached"
      now="{results.missed_hours.size}"
      was="{results.before.missed_hours().size}"
    >
      if not results.missed_hours.is_empty() {
        <span class="badge warning">"{plan.money(results.after.missed_sales())} in sales"</span>
      }
    </Figure>
  </dl>
}

// An empty note keeps its line, so that the grid stays put if a stroke fills it.
view Figure(title: Str, now: Str, was: Str, note: Str? = none, children: view()) {
  <div class="panel">
    <dt>{title}</dt>
    <dd class="now">{now}</dd>
    <dd class="comparison">
      <span class="was">
        if was == now { "unchanged" } else { "was {was}" }
      </span>
      children()
    </dd>
    if note is some(text) { <dd class="note">{text}</dd> }
  </div>
}

// More sales is plainly good and fewer is bad, which can't be said of spend or clicks.
view Change(before: Int, after: Int, is_judged: Bool = false) {
  if before > 0 and after != before {
    <span
      class="badge"
      class.success={is_judged and after > before}
      class.danger={is_judged and after < before}
    >
      {wording.percent_change(before, after)}
    </span>
  }
}
