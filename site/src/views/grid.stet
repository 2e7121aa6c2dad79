// The week's 168 hours, with the point in each day where its budget runs dry.
import ../plan
import ../week { Day, Slot, hours_in_day, slot_at }
import ../wording

live missed_hours = plan.after.missed_hours()

pub view Grid() {
  <div class="board">
    <div class="hour-labels" aria-hidden="true">
      for hour in 0..hours_in_day { <span>{hour.zero_pad(2)}</span> }
    </div>
    <div class="day-labels" aria-hidden="true">
      for day in Day.all { <span>{day.short}</span> }
    </div>
    <div id="hours" role="grid" aria-label="Bids by hour">
      for day in Day.all {
        <div role="row">
          for hour in 0..hours_in_day { <Cell slot={slot_at(day, hour)}/> }
        </div>
      }
    </div>
    <div class="day-ends">
      for day in Day.all { <DayEnd day={day}/> }
    </div>
  </div>
}

view Cell(slot: Slot) {
  live minutes_live = plan.after.at(slot).minutes_live
  live strength = plan.campaign.pool(slot).strength
  live is_missed = @missed_hours.has(slot)

  <div
    id="hour-{slot}"
    role="gridcell"
    class="cell"
    class.thin={@strength == :thin}
    class.unreached={@minutes_live == 0}
    class.missed={@is_missed}
  >
    if @minutes_live < 60 {
      <span class="night" style.--dusk="{@minutes_live * 100 / 60}%"></span>
    }
  </div>
}

view DayEnd(day: Day) {
  live forecast = plan.after.on(day)

  <div>
    <span class="ending" class.dry={@forecast.dry_minute() is not none}>
      {wording.ending(@forecast)}
    </span>
  </div>
}
