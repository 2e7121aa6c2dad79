// The keyboard's shortcuts, and the dialog that lists them and explains the model.
import widgets/dialog
import widgets/shortcuts { Command }

pub type Shortcut = undo | redo | lower_brush | raise_brush | help

pub const commands: List<Command<Shortcut>> = [
  Command { id: Shortcut.undo, label: "Undo", keys: "mod+z" },
  Command { id: Shortcut.redo, label: "Redo", keys: "mod+shift+z" },
  Command { id: Shortcut.lower_brush, label: "Lower the brush's bid", keys: "[" },
  Command { id: Shortcut.raise_brush, label: "Raise the brush's bid", keys: "]" },
  Command { id: Shortcut.help, label: "Show this help", keys: "?" },
]

pub view Help(on.close) {
  <dialog.Dialog class="help" aria-label="How it works" on.close={on.close()}>
    <div class="stack">
      <h2 tabindex="-1" autofocus>"How it works"</h2>
      <p>
        <b>"The forecast"</b>
        " starts from your report's average week. A bid moves an hour's clicks and sales along the "
        "curve, and moves the price of each click. Each day then spends its budget from midnight "
        "on, and stops when it's gone. “Before” is the same week with no bid changes. A star "
        "marks a good hour that gets no money at all, so one that gets the last cent has none."
      </p>
      <p>
        <b>"Evidence."</b>
        " An hour with too few clicks is pooled with the hours on each side, until it has the "
        "minimum. If it still falls short, it's hatched and gets no suggestion. A good hour is one "
        "whose pooled return beats the week's. A bid that you paint on a hatched hour is flagged, "
        "and “Reset to 0%” clears it, unless it's Off."
      </p>
      <p>
        <b>"Suggestions"</b>
        " set each bid in proportion to its pooled return, and then scale a day's bids down until "
        "its budget lasts. Hours that you've turned off stay off. A day is only changed if that "
        "raises its profit, which is its sales times your profit margin, less its spend. So it may "
        "sell less, if the saving is worth more to you, but spending nothing only counts if it "
        "loses no sales. The margin doesn't affect forecasts, good hours or merging."
      </p>
      <p>
        <b>"Largest suggested change"</b>
        " is a multiple of 10 from 10 to 100. A suggested bid that's beyond it, up or down, becomes "
        "the limit, and the deepest cut is still −90%. Each day is paced with these limited bids, so "
        "a tight limit may leave it running dry. On a day that's changed, a bid of yours that would "
        "be kept is pulled back to the limit too, unless its hour is hatched, unseen or Off. You can "
        "still paint any bid, and merging doesn't depend on the limit."
      </p>
      <p>
        <b>"Reports"</b>
        " can have dates like 2027-01-31, 31 Jan 2027 or Jan 31, 2027. Dates like 1/31/2027 need a "
        "day over 12 to show their order, or else a column of weekdays. A date with no rows is a "
        "quiet day, unless its weekday has a cut date. A currency's code can have its own column, or "
        "follow a heading, as in “Cost (USD)”. Titles and totals are skipped, and so are notes below "
        "the figures."
      </p>
      <p>
        <b>"Your old budget."</b>
        " If your ads ran dry while the report ran, give the “Old daily budget” when you paste it. A "
        "date was cut if it cost at least 95% of that, and its last hour with any cost is before "
        "23:00. It saw that hour and the earlier ones. Any other date saw all 24, except that on a "
        "weekday with a cut date, a date with no cost saw none. Without dates, a weekday's cost is "
        "shared evenly among the weeks. Each hour is averaged over the dates that saw it."
      </p>
      <p>
        <b>"Unseen hours"</b>
        " are those that no date saw, and they're dotted. Each is estimated from its weekday's last "
        "six seen hours, or all if fewer: their figures, divided by the sum of their numbers of "
        "dates, and scaled by “Traffic in unseen hours”. Bids move an estimate along the curve, and "
        "every forecast spends on it. But it's no evidence. It's in no pool or return, and the hour "
        "counts as thin, so it gets no star, suggesting and merging leave it alone, and a bid on it "
        "is flagged. A day's ending says “(est.)” if it has an unseen hour that isn't Off, unless it "
        "runs dry in a seen hour."
      </p>
      <p>
        <b>"Empty hours"</b>
        " have no clicks and no cost in your report, and aren't unseen. The forecast counts no spend "
        "in them, but the exported schedule runs ads there unless they're Off, so a warning counts "
        "them. A report can't tell a closed hour from a quiet one, so paint them Off if your ads "
        "weren't scheduled then."
      </p>
      <p>
        <b>"What it can't know."</b>
        " Without an old budget, evenings that were cut off look like no demand. With one, the "
        "estimate is still a guess. There's one old budget for the whole report, a cut date's last "
        "hour counts as whole, and a report without dates hides which weeks were cut. Use a period "
        "with no hourly bid changes. The curve is your assumption, and a real platform may spread a "
        "budget more evenly."
      </p>
      <p>
        <b>"Your work"</b>
        " is saved in this browser, and a notice tells you if it can't be read back. Undo covers "
        "your report with its old budget, your bids and your budgets, but not the curve, the evidence "
        "settings, the margin, the largest suggested change or the traffic in unseen hours."
      </p>
      <h3>"Keys"</h3>
      <p>
        "In the grid, the arrows move, Shift and the arrows select, Space paints and Escape cancels."
      </p>
      <shortcuts.Sheet commands={commands}/>
      <button on.click={on.close()}>"Close"</button>
    </div>
  </dialog.Dialog>
}
