import icons { Icon }
import widgets/dialog
import widgets/shortcuts
import widgets/toasts
import widgets/tooltips
import ./brush
import ./views/help { Help, Shortcut, commands }
import ./plan
import ./views/curve_editor { CurveEditor }
import ./views/pooling_panel { PoolingPanel }
import ./views/settings { LimitSetting, MarginSetting, UnseenTrafficSetting }
import ./views/damage_notice { DamageNotice }
import ./views/day_table { DayTable }
import ./views/spend_chart { SpendChart }
import ./views/export_panel { ExportPanel }
import ./views/summary { Summary }
import ./views/paste_dialog { PasteDialog }
import ./views/week_panel { WeekPanel }

view Page() {
  var listener = shortcuts.Listener()
  var shows_help = false

  fn run(shortcut: Shortcut) {
    match shortcut {
      :undo => plan.step_back()
      :redo => plan.step_forward()
      :lower_brush => brush.lower()
      :raise_brush => brush.raise()
      :help => @shows_help = true
    }
  }

  <main class="page" on.keydown={if @listener.press(event, commands) is some(id) { run(id) }}>
    <Masthead on.help={@shows_help = true}/>
    <DamageNotice/>
    <Summary/>
    <div class="workspace">
      <WeekPanel/>
      <div class="assumptions">
        <CurveEditor/>
        <PoolingPanel/>
      </div>
    </div>
    <div class="suggesting">
      <MarginSetting/>
      <LimitSetting/>
    </div>
    <UnseenTrafficSetting/>
    <div class="outcomes">
      <SpendChart/>
      <DayTable/>
    </div>
    <ExportPanel/>
    if @shows_help { <Help on.close={@shows_help = false}/> }
    <dialog.ConfirmDialog/>
    <toasts.ToastList/>
    <tooltips.Tooltips/>
  </main>
}

action return_to_sample() {
  skip if running

  is_sure = await dialog.confirm(
    "Remove your report, bids and budgets?",
    detail: "The sample will take their place.",
    accept: "Remove them",
    is_destructive: true,
  )

  if not is_sure { return }
  plan.use_sample()
  toasts.show("Your report was removed. Undo brings it back, until you leave this page.")
}

view Masthead(on.help) {
  var is_pasting = false

  <header class="masthead">
    <span class="logo"><Icon name={icons.moon_star}/></span>
    <hgroup>
      <h1>"Ad Hours Bid Grid"</h1>
      <p>"Make each day's budget last until the hours that sell."</p>
    </hgroup>
    if plan.is_sample {
      <span class="badge">"Sample data"</span>
    } else {
      <button class="ghost" on.click={return_to_sample()}>"Back to the sample"</button>
    }
    <button class="ghost" on.click={on.help()}>"How it works"</button>
    <button class="paste" on.click={@is_pasting = true}>
      <Icon name={icons.clipboard_paste}/>"Paste a report"
    </button>
  </header>
  if @is_pasting { <PasteDialog on.close={@is_pasting = false}/> }
}
