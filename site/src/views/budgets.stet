// Each day's budget, beside the time when it runs out.
import icons { Icon }
import ../campaign { Outlook }
import ../plan
import ../report { Money }
import ../week { Day }
import ../wording

pub view BudgetsHeading(...div) {
  live monday = plan.campaign.budgets[0]

  <div class="heading" ...>
    "Daily budget ({plan.campaign.report.currency.symbol()})"
    <button
      class="ghost icon small"
      aria-label="Give every day Monday's budget"
      data-tip="Give every day Monday's budget"
      disabled={plan.campaign.budgets.all(budget => budget == @monday)}
      on.click={plan.repeat_mondays_budget()}
    >
      <Icon name={icons.copy_icon}/>
    </button>
  </div>
}

pub view DayBudget(day: Day, outlook: Outlook) {
  live budget: Money = Money.units(outlook.on(day).budget)

  <div class="budget">
    <label>
      <span class="day" aria-hidden="true">{day.short}</span>
      <input
        inputmode="decimal"
        aria-label="{day.title}'s budget"
        value={@budget}
        on.change={plan.set_budget(day, value.units)}
      />
    </label>
    <span
      class="ending"
      class.dry={outlook.on(day).dry_minute() is not none}
      class.tall={plan.has_unseen_hours}
    >
      {wording.ending(outlook, day)}
    </span>
  </div>
}
