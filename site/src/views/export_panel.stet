// The schedule as time ranges, to copy or download.
import browser
import fields
import icons { Icon }
import extra/data_table
import widgets/toasts
import ../empty_hours { running_empty_hours_in_range, running_empty_hours_in_week }
import ../plan
import ../ranges { TimeRange }
import ../schedule { Bid }
import ../simplify { is_crowded, max_ranges_a_day, simplified }
import ../week { Day, clock, hours_in_day }
import ../wording
import ./bid_tag { BidTag }

data RangeRow {
  day: Day,
  hours: Text,
  bid: Bid,
  unfounded_hours: Int,
  empty_hours: Int,
  caution_rank: Int,
}

RangeRow is fields.Fields

live exported = ranges.of_week(plan.saved_schedule)

fn row_for(range: TimeRange) -> RangeRow {
  unfounded_hours = plan.campaign.unfounded_hours_in_range(range)
  empty_hours = running_empty_hours_in_range(plan.campaign.report, range)
  RangeRow {
    day: range.day,
    hours: "{clock(range.from)}–{clock(range.to)}",
    bid: range.bid,
    unfounded_hours,
    empty_hours,
    caution_rank: caution_rank(unfounded_hours, empty_hours),
  }
}

// “Caution” sorts by unfounded hours, and then by empty ones, but a column can only sort by one
// number. So each unfounded hour outweighs the most empty hours that a range could have.
fn caution_rank(unfounded_hours: Int, empty_hours: Int) -> Int {
  most_empty_hours = hours_in_day
  unfounded_hours * (most_empty_hours + 1) + empty_hours
}

// With tabs between them, the cells paste straight into a spreadsheet.
action copy_schedule() {
  skip if running

  if await Clipboard.write(ranges.to_csv(@exported, '\t')) {
    toasts.show("The schedule is copied.", kind: :success)
  } else {
    toasts.show("This browser wouldn't copy it. Download it instead.", kind: :error)
  }
}

fn download_schedule() {
  Files.download(File([ranges.to_csv(@exported, ',')], "ad-schedule.csv"))
}

pub view ExportPanel() {
  <section id="export" class="panel">
    <div class="about">
      <h2>"Your schedule, in {@exported.size} ranges"</h2>
      <p class="muted">
        "Every hour is in exactly one range. Unchanged hours are listed at 0%, since ad platforms "
        "don't show ads in hours that a schedule leaves out. Off is exported as −100%, so leave "
        "those ranges out in Google Ads."
      </p>
      <div class="row">
        <button on.click={download_schedule()}><Icon name={icons.download}/>"Download CSV"</button>
        <button on.click={copy_schedule()}><Icon name={icons.copy_icon}/>"Copy"</button>
      </div>
      <EmptyHoursWarning/>
      <CrowdingWarning/>
    </div>
    <RangeTable/>
  </section>
}

view EmptyHoursWarning() {
  live count = running_empty_hours_in_week(plan.campaign.report, plan.saved_schedule)

  if @count == 0 { return }
  <p id="empty-hours" class="alert warning" role="status">
    "This schedule would run ads in {@count.with_noun("empty hour", "empty hours")}, where your "
    "report has no clicks and no cost. The forecast counts no spend there. If your ads weren't "
    "scheduled then, paint {if @count == 1 { "that hour" } else { "those hours" }} Off."
  </p>
}

view CrowdingWarning() {
  live crowded_days = Day.all.count(day => is_crowded(plan.saved_schedule, day))
  live simpler = simplified(plan.campaign, plan.saved_schedule)

  if @crowded_days == 0 { return }
  <div id="crowded" class="alert warning">
    <p>
      "{@crowded_days.with_noun("day has", "days have")} more than the {max_ranges_a_day} ranges "
      "that Google Ads takes in a day."
    </p>
    if @simpler == plan.saved_schedule {
      <p>
        "Merging never changes an hour that's thin or off, or makes a day run dry earlier, so "
        "repaint some of those hours."
      </p>
    } else {
      <button on.click={plan.change_schedule(saved => simplified(plan.campaign, saved))}>
        "Merge similar hours"
      </button>
    }
  </div>
}

view RangeTable() {
  live columns = [
    data_table.column("day", "Day"),
    data_table.column("hours", "Hours"),
    data_table.column("bid", "Bid"),
    data_table.column("caution_rank", "Caution"),
  ]
  live rows = @exported.map(range => row_for(range))
  live table =
    data_table.table(@rows, row => "{row.day.name} {row.hours}", @columns, is_paged: false)

  <data_table.Table table={@table} label="Time ranges" cards={false} class="ranges">
    view cell(row, field) {
      match field {
        "day" => "{row.day.short}"
        "hours" => "{row.hours}"
        "bid" => <BidTag class="bid" bid={row.bid}>{wording.bid(row.bid)}</BidTag>
        else => <Cautions row={row}/>
      }
    }
  </data_table.Table>
}

// The page calls an unfounded hour thin, since the bid beside it shows that it was changed.
view Cautions(row: RangeRow) {
  <span class="cautions">
    if row.unfounded_hours > 0 {
      <span class="badge warning">{row.unfounded_hours.with_noun("thin hour", "thin hours")}</span>
    }
    if row.unfounded_hours > 0 and row.empty_hours > 0 { " " }
    if row.empty_hours > 0 {
      <span class="badge warning">{row.empty_hours.with_noun("empty hour", "empty hours")}</span>
    }
  </span>
}
