# Ad Hours Bid Grid

This web page helps you choose how much to bid for ads in each hour of the week. It's for a paid search specialist whose daily budget runs out before the hours that sell best.

You paste an hourly report, and paint higher or lower bids on a grid of the week. The page shows when each day's budget runs dry, which good hours it never reaches, and which bids rest on too little evidence. It suggests bids too, and exports a schedule to enter in your ad platform. It has no server, and saves your work in your browser.

## Starting it

You need Stet, the language that it's written in, and Node 22.15 or later. Run this in the project's folder, and open the address that it prints:

    stet run --watch

The page opens on a sample week, and “How it works” explains the model and lists the keys. Stet's pages are experimental, and this one has only been tried in Chromium.

## From a report to a schedule

1. Click **Paste a report,** and paste these lines. Enter 100 as the **Daily budget,** and click **Use this report.**

   ```
   Date,Hour,Clicks,Cost,Sales
   2026-12-07,9,100,100.00,150.00
   2026-12-07,20,100,100.00,650.00
   ```

   The week sells $150.00 for $100.00. Monday says “Dry 20:00”, because the morning takes all the money, and a star marks 20:00 as a good hour that's never reached.

2. Click **Apply suggestions.** The week now sells $634.00 for $96.12, and Monday lasts.

3. Click **Download CSV.** The file begins with Monday's ranges:

   ```
   Day,Start,End,Bid adjustment
   Monday,00:00,07:00,0%
   Monday,07:00,12:00,-80%
   Monday,12:00,18:00,0%
   Monday,18:00,23:00,-10%
   Monday,23:00,24:00,0%
   ```

   A warning beside the button counts 166 empty hours, since the report only has figures for two.

With a report of your own, also set your profit margin, and drag the curve to match how your clicks follow bids. If your ads ran dry while the report ran, give your **Old daily budget** when you paste it. To paint bids yourself, pick a brush and drag across the hours. On a phone, tap an hour or start a drag sideways, since a swipe up or down scrolls.

## What is proved, and what is only tested

Stet proves some rules for every possible input. The others are only tested, on examples and on generated inputs. The page's three main promises are proved:

- Forecast spending never exceeds a day's budget by a cent.
- No change is recommended where even the pooled clicks fall below your minimum.
- The exported ranges never overlap, and they reproduce the painted grid exactly.

Here is how far the proofs go for each subject of the rules below.

| Subject | What is proved | What is only tested |
|-|-|-|
| Reading a report | Nothing is proved here. | All of it is tested, with generated reports and examples. No real platform's export has been tried. |
| The forecast | The curve follows its rules, each hour wants and gets what the rules say, the totals add up, and a day runs dry at the right minute. No report can make an hour's figures overflow. | The default budget is only tested. |
| Evidence | The pools are right, and so are the thin, good and starred hours, the choice of bids to flag, and “Reset to 0%”. | Counting the flagged bids, and adding up the starred hours' sales, are only tested. |
| The old budget | The counts of dates, the estimates, the estimated sales, the “(est.)” mark and both “Always” rules are proved. One of those relies on no hour being seen on more dates than the report covers, which is checked whenever a report is made or opened. | Finding each date's cost and last hour in the rows is only tested, as is the dialog's count of cut dates. |
| Suggestions | The bids, paces and changed days follow the rules, and an hour counts as held back exactly when the limit altered its bid. The reason that's found for leaving a day alone is true. That doesn't make them the best bids there are. | Choosing and wording the reason in an hour's details is only tested. So is the rule that changing the limit alone changes nothing else. |
| Merging | It keeps its “Always” rules, only changes a day to make it fit, and only gives up as described. | Counting whether a day fits, comparing two days' dry times, and choosing what to merge and at what bid are only tested. |
| The export | The ranges are right, and so are the counts of empty hours. | Writing the ranges as CSV is only tested. |
| The page itself | Nothing is proved here. | Which values it passes to the rules, and all that it draws, saves and does with a pointer or a key, are tested in a browser. |

A proof is about a call that returns. That counting dates, suggesting, merging and adding up totals always finish, with no overflow, is only tested. An overflow would be caught at run time.

## The rules

A rule that's marked **Always** has to hold whatever else is changed. One that's marked **Limit** is something that the page can't do, with what you can do about it.

### Reading a report

- A report needs columns for a day or date, an hour, clicks, cost and sales. Sales are money, so if your report counts them, give the value of one sale. A start date or time is only used if no other column gives the day or the hour. Of two columns with the same heading, the first is read.
- Cells may be separated by commas, semicolons, tabs or vertical bars (`|`). Headings, weekdays and months are in English.
- Rows for the same hour are added up, and missing hours are zero. One bad row refuses the report, and its line is named.
- The headings are the first line with columns for a day or date, an hour and clicks, and everything above it is skipped. If no line has all three, the refusal names one that the likeliest line lacks. That's one straight above figures if possible, then the one with the most known headings, and then the last.
- A row of totals has a cell that says “Total”, “Totals” or “Grand total”, or begins with “Total:”. It's skipped, and the dialog names it, in case that was a campaign's name.
- A line with just one filled cell, such as a copyright notice, is skipped and named if it comes anywhere after the last row of figures. Between rows of figures, it refuses the report.
- Figures may have decimal points or commas, and .50 needs no zero. Digits are grouped in threes or not at all, so ₹1,25,000 is refused, as is a negative figure.
- A figure such as 1.250 is read as the report's other figures show. If none does, it's thousands where that's usual: 1.250 between semicolons, and 1,250 between the other separators. Otherwise it's refused, since a guess could be a thousand times out.
- Dates are like 2027-01-31, Jan 31, 2027, 31 January 2027 or 1/31/2027. A year has four digits, and a month's name is in full or in three letters. A date with no rows is a quiet day, unless its weekday has a cut date.
- Dates with slashes have to show their order. If one's first number is over 12, all are day first, and if one's second is, all are month first. If neither or both happen, a column of weekdays is used, or else the report is refused. So a report that stays within a month's first twelve days needs weekdays, or another form of date.
- **Limit:** An unfinished last date counts as whole, so leave today's rows out.
- **Limit:** A mistyped year makes quiet weeks, so check the first and last dates that the dialog shows.
- **Limit:** A date outranks a weekday or an end date beside it. Use a report with one day to a row, and delete the dates if it's the weekdays that are right.
- **Limit:** Subtotals are added in, so delete them first.
- **Limit:** A cell that opens with a quote runs to the closing one, even across rows, or from a title. Check the dialog's count of rows, and delete any stray quote.

### A report's currency

- **Always:** The order of a report's rows or columns, and its campaigns' names, never change its currency, and two different codes refuse it.
- The currency is the three-letter code after a cost or sales heading, as in “Cost (USD)”, or in any column headed Currency, Currency code, Account currency or Account currency code. A blank cell says nothing, and nor does a code anywhere else. With no code, it's the amounts' symbol ($, €, £ or ₹), or else dollars.
- Two different symbols refuse the report, as does one that can't be the code's. $ goes with any code, and £ with any but USD, EUR and INR.
- The symbols in a second column with the same heading count too. So do the code and symbols in a row of totals that has an hour.
- USD, EUR, GBP and INR are shown as their symbols, and any other as in JPY 400.00. In a heading, those others have to be in capitals, so that “Cost (net)” isn't taken for one.
- **Limit:** Kept budgets aren't converted to a new report's currency. Give a “Daily budget” when you paste it.

### The forecast

- **Always:** Forecast spending never exceeds a day's budget by a cent, estimates included.
- The forecast is for an average week. What an hour *wants* is the clicks, cost and sales that it would have with no budget to stop it. That's its average over the dates that saw it, or else its estimate, moved along the curve and rounded down once. An hour that's Off wants nothing.
- The curve joins its points with straight lines, and the price of a click moves by its share of the bid. However you drag it, a higher bid never wants fewer clicks or less money.
- Each day spends its own budget in time order, evenly within an hour, and holds no money back. An hour gets all that it wants, or the share that the money left buys, or nothing.
- A day runs dry exactly when its hours want more than its budget, at the first minute that it can't pay for in full. Any money at all buys an hour's first minute, though.
- If you leave “Daily budget” blank for your first report, it's what an average day really spent.

### Evidence

- An hour's *pool* is its figures over the whole report. If a seen hour has fewer clicks than your minimum, an hour on each side is added at a time, across midnight and round the week, until it has the minimum or is as wide as you allow.
- An hour is *thin* if even its widest pool is short of the minimum, or if it's unseen, as the next section explains.
- An hour is *good* if it has clicks of its own, isn't thin, and its pool cost something and beats the week's return. It gets a star if it wants something and comes after the money is gone. An hour that gets the last cent has none.
- You may paint a thin hour. It's then flagged in the grid and in the list of ranges, even if it's Off.
- “Reset to 0%” clears just the thin hours that aren't Off, and is only offered when it would change something.
- **Always:** No change is recommended for a thin hour. Neither suggesting nor merging alters one, and the Suggested tab shows no bid there.
- **Always:** Suggesting, merging and “Reset to 0%” never turn on an hour that you turned off, and suggesting and merging never turn one off.

### The old budget and unseen hours

A campaign that runs dry has few evenings in its report, or none. The page can only allow for that if you give the old daily budget, which is what you allowed while the report ran.

- The old budget can't be zero. It's saved and undone with its report, and today's budgets don't alter it. To change it, paste the report again.
- A date was *cut* if its rows together cost at least 95% of the old budget, and its last hour with any cost is before 23:00. It saw that hour and the earlier ones. Any other date saw all 24, except that on a weekday with a cut date, a date with no cost saw none. In a report without dates, a weekday's dates are all alike, each with its cost divided by the weeks, unrounded.
- An hour is *unseen* if no date saw it. The dialog counts the cut dates and unseen hours, once it has the dates or the weeks. A seen hour's details say how many dates saw it, or how many weeks if its weekday has no cut date.
- An unseen hour's estimate is the figures of its weekday's last six seen hours, or all if fewer, divided by the sum of their numbers of dates. That's scaled by “Traffic in unseen hours”, a whole percentage from 0 to 200 that starts at 100. Every forecast spends on it, including “before” and those behind suggesting and merging.
- **Always:** An estimate never passes for evidence. An unseen hour is thin, whatever it or its neighbors have, so it's never changed or starred. Pools and returns use only the report's own figures, so “Traffic in unseen hours” never changes a pool, or which hours are thin or good. The evidence panel counts such an hour as unseen, and not again as too thin.
- **Always:** Giving an old budget never lowers what a seen hour wants. If it cuts no date, every hour is seen, and wants what it would without one.
- Clicks or sales that came at no cost, in an hour that their date didn't see, still count in pools, in returns and in a seen hour's average. An unseen hour's forecast is its estimate alone.
- A day's ending says “(est.)” if the day has an unseen hour that isn't Off, unless it runs dry in a seen hour. The weekly sales and the suggestions' offer say how much of their sales comes from unseen hours, if any does.
- **Limit:** The estimate is a guess, and a cut date's last hour counts as whole, though the ads may have stopped partway through it. Try other values of “Traffic in unseen hours” to see how much depends on it.
- **Limit:** There's one old budget for the whole report, and a report without dates hides which weeks were cut. Use a report with dates, from a time when the budget didn't change.
- **Limit:** Evenings when your ads weren't scheduled may be estimated too. They're unseen and not empty, so the export doesn't warn of them. Paint them Off.

### Suggestions

- A suggested bid is the hour's pooled return divided by the week's, to the nearest 10%, from −90% to +100%. A tie takes the larger change. An hour whose pool cost nothing keeps its painted bid, as all do in a week with no sales.
- “Largest suggested change” is your *limit*, a multiple of 10 from 10 to 100 that starts at 100. A rounded or kept bid that's beyond it, up or down, becomes the limit in that direction.
- A day's *pace* is the percentage that its suggested bids are scaled to. It's the fastest, from 100% down to 5%, at which the budget lasts with the limited bids, or else 5%. So a tight limit may leave a day running dry.
- **Always:** A suggestion only changes a day if that raises its forecast profit. Profit is the sales times your margin, less the spend, with no rounding. Any such day is changed, unless it would spend nothing and lose sales.
- The profit margin is the share of sales that you keep before paying for ads. It's a whole percentage from 1 to 100, and starts at 100. Only the suggestions depend on it.
- **Always:** On a day that's changed, every bid ends up within your limit, unless its hour is thin or Off. A day that's left alone keeps its bids, however large. A limit of 100 holds no bid back, at any pace.
- **Always:** Changing the limit alone never changes your bids, their forecast or the export. Painting and merging aren't held to it.
- An hour's details say why its day was left alone. They name the limit if its bid, at its day's pace, would otherwise be beyond it.
- **Limit:** Lowering the limit may leave applied suggestions in place. Use “Clear bids”, paint any Off hours again, and apply the suggestions.

### Merging

- Google Ads takes six ranges a day. If a day has more, apart from those that are Off, the page offers to merge similar hours. It only changes such a day, and only if the day ends up fitting. A day with no thin or Off hour always does.
- Merging only gives up once every remaining pair of neighboring ranges is blocked: one is Off, both have a thin hour, or the higher one has a thin hour and raising the other would run the day dry earlier.
- **Always:** Merging never makes a day run dry earlier, though the day may sell less.

### The export and empty hours

- **Always:** Exported ranges never overlap, and they reproduce the painted grid exactly.
- The export has every hour, with unchanged ones at 0% and Off at −100%. No range crosses midnight. Leave the Off ranges out when you enter them in Google Ads, so that they don't count toward its six.
- An hour is *empty* if the report has no clicks and no cost for it, unless it's unseen. The forecast spends nothing there, but the schedule runs ads there unless it's Off.
- **Always:** You're warned exactly when the schedule would run ads in an empty hour. The warning counts those hours, and each range that isn't Off counts its own under “Caution”. That column also counts a range's flagged thin hours, and sorts by those first.
- **Limit:** A report can't tell a closed hour from a quiet one, so both are empty, even if a sale came in then. Paint them Off if your ads weren't scheduled then, and otherwise ignore the warning.

### Painting, saving and undoing

- **Always:** A click paints only the hour that was under the pointer when you pressed, at any width, even if the page then moves. A press only becomes a drag once the pointer has moved more than 8 pixels.
- A budget's field shows up to seven digits and the cents whole. On a phone, that takes two rows of fields.
- Undo covers bids, budgets and the report, until you reload or another tab changes those. It doesn't cover the settings, which are the curve, the evidence, the margin, the limit and the traffic in unseen hours. The page asks before it goes back to the sample, or replaces a curve that you drew.
- **Always:** Work that was saved before there was a margin, a limit or an old budget opens whole, with no old budget, 100 for each setting that it lacks, and no notice.
- Damaged saved work gives way to the sample, and damaged settings to the starting ones. Whichever is sound is kept. A notice says which couldn't be read until you dismiss it, and comes back after a reload if what's saved is still damaged. A page that's already open keeps the work that it has.
- **Limit:** Undo keeps 200 steps. Keep your report's file, and download a schedule that you may want again.

## Working on the code

    stet test       # runs the tests, which need Chromium
    stet prove      # proves the claims
    stet release    # writes the site to site/dist

The code is in site/src. Each rule's claims are beside its code, and its tests are at the end of that file or in a .tests file.

| Files | What they do |
|-|-|
| `paste`, `paste/`, `cells`, `dates` | Read pasted text into a `report` |
| `cutoff`, `estimate` | Allow for the old budget |
| `curve`, `forecast`, `evidence`, `campaign` | Forecast a `schedule`, and weigh each hour's evidence |
| `advice`, `reasons`, `simplify` | Suggest bids, explain them, and merge ranges |
| `ranges`, `empty_hours` | Make the export and its warning |
| `plan`, `brush`, `results` | Hold the page's state |
| `app`, `views/`, `wording` | Draw it |
| `proofs/` | Hold the lemmas. proofs/found, at the project's top, is written by `stet prove` |
| `fixtures.tests`, `views/steps.tests`, `paste/report_writer.tests` | Hold the tests' shared reports and helpers |

A test gets 30 seconds for each run. Give it more with `set_time_limit` only if `stet test` says that it's slow, and say why beside that line.

The page uses Stet's look, data tables, dialogs, tabs, toasts, tooltips, shortcuts, uploads, icons and undo. It leaves out `extra/data_table/grid` for the bid grid, because that edits a list of records by typing, while this is painted with a live preview and turns on its side on a phone. This copy of Stet has no part for charts, so the two here are plain SVG.
