// The dialog that takes a report, and says what it found before anything is replaced.
import icons { Icon }
import uploads
import widgets/dialog
import widgets/toasts
import ../cutoff { with_old_budget }
import ../paste { Options, Reading }
import ../plan
import ../report { Money, Report }
import ../wording

const example = """
  Day, Hour, Clicks, Cost, Sales
  Monday, 0, 41, 36.20, 140.00
  Monday, 1, 23, 19.85, 0
  """

type Weeks = Int where it >= 1, "Enter a whole number of weeks, 1 or more."

type Allowance = Decimal(2)
  where 0 < it <= 10_000_000_000, "Enter an amount over 0, up to 10 billion."

type Outcome = blank | refused(Text) | accepted(Reading)

// These outlast the dialog, so that a stray click outside it loses nothing.
var text = ""
var weeks: Weeks? = none
var sale_value: Money? = none
var daily_budget: Money? = none
var old_budget: Allowance? = none

fn outcome_of(pasted: Str, options: Options) -> Outcome {
  if pasted.is_blank() { return :blank }
  :accepted(paste.read(pasted, options) catch problem { return :refused(problem.reason) })
}

fn report_from(reading: Reading) -> Report {
  allowed = @old_budget else return reading.report
  with_old_budget(reading.report, reading.spent, allowed.units)
}

pub view PasteDialog(on.close) {
  live options = Options { weeks: @weeks else 1, sale_value: @sale_value?.units }
  live outcome = outcome_of(@text, @options)
  live has_dates = @outcome is :accepted(reading) and reading.dates is not none

  action open_file(file: File) {
    restart if running

    bytes = await Files.read_bytes(file)
    contents = if bytes is some(found) { paste.decode_file(found) } else { none }
    if contents is some(decoded) {
      @text = decoded
    } else {
      toasts.show(
        "That file isn't text that this page can read. Save it as “CSV UTF-8”, and try again.",
        kind: :error,
      )
    }
  }

  fn submit() {
    :accepted(reading) = @outcome else return
    plan.use_report(report_from(reading), @daily_budget?.units)
    (@text, @weeks, @sale_value, @daily_budget, @old_budget) = ("", none, none, none, none)
    on.close()
  }

  <dialog.Dialog class="paste" aria-label="Paste a report" on.close={on.close()}>
    <form on.submit={submit()}>
      <h2>"Paste an hourly report"</h2>
      <p class="muted">
        "Copy it, with its headings, from your ad platform or a spreadsheet. It needs a weekday or "
        "a date, an hour, clicks, cost and sales. It never leaves this browser."
      </p>
      <uploads.DropZone class="source" on.files={for file in value { open_file(file) }}>
        <textarea
          aria-label="Report"
          placeholder={example}
          spellcheck="false"
          value={edit @text}
        ></textarea>
        <uploads.FileButton
          class="small"
          accept=".csv,.tsv,.txt"
          multiple={false}
          on.files={for file in value { open_file(file) }}
        >
          <Icon name={icons.file_up}/>"Open a CSV file"
        </uploads.FileButton>
      </uploads.DropZone>
      <div id="reading" role="status">
        match @outcome {
          :blank => {}
          :refused(reason) => <p class="alert danger">{reason}</p>
          :accepted(reading) => <p class="alert success">
            {wording.reading(reading)}
            if @old_budget is not none and (@has_dates or @weeks is not none) {
              " {wording.cuts(report_from(reading))}"
            }
          </p>
        }
      </div>
      <Details has_dates={@has_dates}/>
      <footer>
        <button type="button" on.click={on.close()}>"Cancel"</button>
        <button class="primary" disabled={@outcome is not :accepted(_)}>"Use this report"</button>
      </footer>
    </form>
  </dialog.Dialog>
}

// The weeks have no default, since a wrong guess would multiply every figure in the forecast.
view Details(has_dates: Bool) {
  <div class="details">
    <label>
      "Weeks covered"
      <input id="weeks" inputmode="numeric" required disabled={has_dates} value={edit @weeks}/>
      <small>
        if has_dates { "Worked out from the dates." } else { "Needed, if there are no dates." }
      </small>
    </label>
    <label>
      "Daily budget"
      <input id="daily-budget" inputmode="decimal" value={edit @daily_budget}/>
      <small>
        if plan.is_sample {
          "If blank, an average day's cost."
        } else {
          "If blank, your budgets are kept."
        }
      </small>
    </label>
    <label>
      "Old daily budget"
      <input id="old-budget" inputmode="decimal" value={edit @old_budget}/>
      <small>"What you allowed while the report ran. It's optional, and can't be 0."</small>
    </label>
    <label>
      "Value of one sale"
      <input id="sale-value" inputmode="decimal" value={edit @sale_value}/>
      <small>"Only if sales are a count."</small>
    </label>
  </div>
}
