# Ad Hours Bid Grid

A week of advertising hours to paint with bid changes. Night falls on each day at the minute when its budget runs dry, and stars mark the good hours that it never reaches. It runs in the browser with no server, and saves your work there.

It's written in Stet, whose pages are experimental. It has only been tried in Chromium.

    stet run --watch    # serves the page
    stet prove          # proves its claims
    stet test           # runs its tests, which need Node 22.15 or later, and Chromium
    stet release        # writes the site to site/dist

## Using it

1. **Paste a report,** or play with the sample. It needs columns for a day or date, an hour, clicks, cost and sales.
2. **Set each day's budget,** and drag the curve to match how your clicks follow bids.
3. **Pick a brush, and drag across the hours.** The forecast moves as you drag. The tabs show each hour's return, the evidence behind it and the suggested bids, which one button applies.
4. **Download or copy the schedule.** If a day has more than the six ranges that Google Ads takes, the page offers to merge similar hours.

"How it works" explains the model and lists the keys. On a phone, tap an hour or start a drag sideways, since a swipe up or down scrolls.

## The rules, and what's proved

These are proved for every input.

- **Forecast spending never exceeds a day's budget by a cent.** Each hour spends what it wants out of what the earlier hours left, so no money is held back either. (`campaign.stet`, `forecast.stet`)
- **No change is recommended where even the pooled clicks fall below the minimum.** Neither the suggestions nor the merging alter such an hour, or one that you turned off. An hour counts as thin exactly when its widest allowed pool is below the minimum. (`advice.stet`, `simplify.stet`, `evidence.stet`)
- **Exported ranges never overlap, and they reproduce the painted grid exactly.** Every hour is in a range, and has that range's bid. Writing the ranges as CSV is only tested, by reading back generated schedules. (`ranges.stet`)
- A higher bid never gets fewer clicks on the curve, however you drag it. Before the budget is applied, an hour that's off gets nothing, and an unchanged one has the report's average cost and sales, rounded down to the cent. (`curve.stet`, `forecast.stet`)

The rest is only tested: reading a report, the forecast's figures at other bids and in an hour that's cut short, the minute when a day runs dry, which hours are good, which bids are suggested or merged where there's enough evidence, and all that the page draws, saves and does with a pointer or a key.

## Where the brief was silent

- **Sales are money.** If your report counts them, give the value of one sale.
- **A report** may be separated by commas, semicolons or tabs, and have decimal points or commas, in $, €, £ or ₹. Headings and weekdays are in English, dates are like 2027-01-31, and digits are grouped in threes or not at all. Titles and totals are skipped, rows for the same hour are added up, and missing hours are zero. One bad row refuses the report, and its line is named.
- **The forecast is for an average week,** from each hour's own figures. Spending is even within an hour. It can't see demand in hours when the ads weren't running.
- **Pooling** adds an hour on each side at a time, across midnight and round the week, and stops at the minimum. It counts clicks over the whole report.
- **A suggested bid** is the hour's pooled return divided by the week's, to the nearest 10%, from −90% to +100%. A day's bids are then scaled down until its budget lasts. A day is left alone unless that sells more, or spends less without lowering its return.
- **You may paint a thin hour.** It's flagged in the grid and in the list of ranges.
- **The export** has every hour, with unchanged ones at 0% and Off at −100%. Leave the Off ranges out when you enter them in Google Ads. No range crosses midnight.
- **Undo** covers bids, budgets and the report, until you reload or another tab changes those. It doesn't cover the curve or the evidence settings.

## The code

In site/src, `plan`, `brush` and `results` hold the state, and `app` and `views/` draw it. The other files are the rules and the wording, and have no vars or views.

The page uses Stet's look, data tables, dialogs, tabs, toasts, tooltips, shortcuts, uploads, icons and undo. It leaves out `extra/data_table/grid` for the bid grid, because that edits a list of records by typing, while this is painted with a live preview and turns on its side on a phone. This copy of Stet has no part for charts, so the two here are plain SVG.
