// The schedule as time ranges, to copy or download.
import browser
import fields
import icons { Icon }
import extra/data_table
import widgets/toasts
import ../plan
import ../ranges { TimeRange }
import ../schedule { Bid }
import ../simplify { is_crowded, max_ranges_a_day, simplified }
import ../week { Day, clock, slot_at }
import ../wording
import ./bid_tag { BidTag }

data RangeRow { day: Day, hours: Text, bid: Bid, thin_hours: Int }
RangeRow is fields.Fields

live exported = ranges.of_week(plan.saved_schedule)

fn row_for(range: TimeRange) -> RangeRow {
  var thin_hours = 0
  for hour in range.from..range.to {
    if range.bid != 0 and plan.campaign.is_thin(slot_at(range.day, hour)) { thin_hours += 1 }
  }

  RangeRow {
    day: range.day,
    hours: "{clock(range.from)}–{clock(range.to)}",
    bid: range.bid,
    thin_hours,
  }
}

// With tabs between them, the cells paste straight into a spreadsheet.
action copy_schedule() {
  skip if running

  if await Clipboard.write(ranges.to_csv(@exported, '\t')) {
    toasts.show("The schedule is copied.", kind: :success)
  } else {
    toasts.show("This browser wouldn't copy it. Download it instead.", kind: :error)
  }
}

fn download_schedule() {
  Files.download(File([ranges.to_csv(@exported, ',')], "ad-schedule.csv"))
}

pub view ExportPanel() {
  <section id="export" class="panel">
    <div class="about">
      <h2>"Your schedule, in {@exported.size} ranges"</h2>
      <p class="muted">
        "Every hour is in exactly one range. Unchanged hours are listed at 0%, since ad platforms "
        "don't show ads in hours that a schedule leaves out. Off is exported as −100%, so leave "
        "those ranges out in Google Ads."
      </p>
      <div class="row">
        <button on.click={download_schedule()}><Icon name={icons.download}/>"Download CSV"</button>
        <button on.click={copy_schedule()}><Icon name={icons.copy_icon}/>"Copy"</button>
      </div>
      <CrowdingWarning/>
    </div>
    <RangeTable/>
  </section>
}

view CrowdingWarning() {
  live crowded_days = Day.all.count(day => is_crowded(plan.saved_schedule, day))
  live simpler = simplified(plan.campaign, plan.saved_schedule)

  if @crowded_days == 0 { return }
  <div id="crowded" class="alert warning">
    <p>
      "{@crowded_days.with_noun("day has", "days have")} more than the {max_ranges_a_day} ranges "
      "that Google Ads takes in a day."
    </p>
    if @simpler == plan.saved_schedule {
      <p>
        "Merging never changes an hour that's thin or off, or makes a day run dry earlier, so "
        "repaint some of those hours."
      </p>
    } else {
      <button on.click={plan.change_schedule(saved => simplified(plan.campaign, saved))}>
        "Merge similar hours"
      </button>
    }
  </div>
}

view RangeTable() {
  live columns = [
    data_table.column("day", "Day"),
    data_table.column("hours", "Hours"),
    data_table.column("bid", "Bid"),
    data_table.column("thin_hours", "Caution"),
  ]
  live rows = @exported.map(range => row_for(range))
  live table =
    data_table.table(@rows, row => "{row.day.name} {row.hours}", @columns, is_paged: false)

  <data_table.Table table={@table} label="Time ranges" cards={false} class="ranges">
    view cell(row, field) {
      match field {
        "day" => "{row.day.short}"
        "hours" => "{row.hours}"
        "bid" => <BidTag class="bid" bid={row.bid}>{wording.bid(row.bid)}</BidTag>
        else => if row.thin_hours > 0 {
          <span class="badge warning">{row.thin_hours.with_noun("thin hour", "thin hours")}</span>
        }
      }
    }
  </data_table.Table>
}
