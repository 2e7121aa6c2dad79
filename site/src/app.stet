import icons { Icon }
import widgets/toasts
import widgets/tooltips
import ./plan
import ./views/curve_editor { CurveEditor }
import ./views/pooling_panel { PoolingPanel }
import ./views/day_table { DayTable }
import ./views/spend_chart { SpendChart }
import ./views/export_panel { ExportPanel }
import ./views/summary { Summary }
import ./views/paste_dialog { PasteDialog }
import ./views/week_panel { WeekPanel }

view Page() {
  <main class="page">
    <Masthead/>
    <Summary/>
    <div class="workspace">
      <WeekPanel/>
      <div class="assumptions">
        <CurveEditor/>
        <PoolingPanel/>
      </div>
    </div>
    <div class="outcomes">
      <SpendChart/>
      <DayTable/>
    </div>
    <ExportPanel/>
    <toasts.ToastList/>
    <tooltips.Tooltips/>
  </main>
}

view Masthead() {
  var is_pasting = false

  <header class="masthead">
    <span class="logo"><Icon name={icons.moon_star}/></span>
    <hgroup>
      <h1>"Ad Hours Bid Grid"</h1>
      <p>"Make each day's budget last until the hours that sell."</p>
    </hgroup>
    if plan.is_sample {
      <span class="badge">"Sample data"</span>
    } else {
      <button class="ghost" on.click={plan.use_sample()}>"Back to the sample"</button>
    }
    <button on.click={@is_pasting = true}>
      <Icon name={icons.clipboard_paste}/>"Paste a report"
    </button>
  </header>
  if @is_pasting { <PasteDialog on.close={@is_pasting = false}/> }
}
