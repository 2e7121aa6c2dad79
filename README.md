# Ad Hours Bid Grid

A week of advertising hours to paint with bid changes. Night falls on each day at the minute when its budget runs dry, and stars mark the good hours that it never reaches. It runs in the browser with no server, and saves your work there.

It's written in Stet, whose pages are experimental. It has only been tried in Chromium.

    stet run --watch    # serves the page
    stet prove          # proves its claims
    stet test           # runs its tests, which need Node 22.15 or later, and Chromium
    stet release        # writes the site to site/dist

## Using it

1. **Paste a report,** or play with the sample. It needs columns for a day or date, an hour, clicks, cost and sales. If your ads ran dry while it ran, give your old daily budget too.
2. **Set each day's budget, your profit margin and the largest change to suggest,** and drag the curve to match how your clicks follow bids.
3. **Pick a brush, and drag across the hours.** The forecast moves as you drag. The tabs show each hour's return, the evidence behind it and the suggested bids, which one button applies.
4. **Download or copy the schedule.** If it would run ads in hours where your report has no clicks and no cost, a warning counts them. If a day has more than the six ranges that Google Ads takes, the page offers to merge similar hours.

"How it works" explains the model and lists the keys. On a phone, tap an hour or start a drag sideways, since a swipe up or down scrolls.

## The rules, and what's proved

These rules are proved for every input, of the functions that the page calls, except where a part is said to be only tested. They use a few words of their own:

- An hour's *pool* is its figures, with its neighbors' added if it has too few clicks.
- An hour is *unseen* if your old budget cut it off on every date, and *seen* otherwise.
- An hour is *thin* if it's unseen, or even its widest pool has fewer clicks than your minimum.
- An hour is *empty* if the report has no clicks and no cost for it, unless it's unseen.
- What an hour *wants* is the clicks, cost and sales that it would have with no budget to stop it.
- A day's *pace* is the percentage that its suggested bids are scaled to, to stretch its budget.

The brief has three rules.

- **Forecast spending never exceeds a day's budget by a cent,** estimates included. (`campaign.stet`, `forecast.stet`)
- **No change is recommended where even the pooled clicks fall below the minimum.** Neither the suggestions nor the merging alter such an hour, or one that you turned off, and neither turns an hour off. That the Suggested tab shows no bid there is only tested. (`advice.stet`, `simplify.stet`)
- **Exported ranges never overlap, and they reproduce the painted grid exactly.** Every hour is in a range, and has that range's bid. Writing the ranges as CSV is only tested, by reading back generated schedules. (`ranges.stet`)

The owner has added these.

- **A suggestion only changes a day if that raises its forecast profit at your margin.** (`advice.stet`)
- **Suggesting, merging and “Reset to 0%” never turn on an hour that you turned off.** (`advice.stet`, `simplify.stet`, `campaign.stet`)
- **An estimate never passes for evidence.** An unseen hour is always thin, never gets a star, and is never changed by suggesting or merging. “Traffic in unseen hours” never changes a pool, or which hours are thin or good. (`advice.stet`, `simplify.stet`, `campaign.stet`)
- **Giving an old budget never lowers what a seen hour wants.** If it cuts no date, every hour is seen, and wants what it did before. The rule relies on no hour being seen on more dates than the report covers, which is checked whenever a report is made or opened. (`forecast.stet`)
- **Every bid that the suggestions change ends up within your limit.** On a day that they change, so does every other bid, unless its hour is thin or off. A day that they leave alone keeps its bids, however large, and merging isn't held to the limit. (`advice.stet`)
- **A limit of 100 holds no bid back,** at any pace. (`advice.stet`)
- **You're warned exactly when the schedule would run ads in an empty hour.** The warning's count is of the empty hours that aren't Off, and is above zero exactly when an exported range that isn't Off has one. Each such range counts its own, and the forecast spends nothing in them. That the page shows those counts is only tested, against the copied schedule. (`empty_hours.stet`)

The page's other answers are proved this far.

- **Each day spends its own budget on its own figures, estimates and bids, in time order.** An hour gets all that it wants, or the share of its clicks and sales that the money left buys, or nothing. No money is held back, the totals add up, and no report can make an hour's figures overflow. (`campaign.stet`, `forecast.stet`)
- **What an hour wants** is its average over the dates that saw it, or else the estimate that's described below, moved along the curve and rounded down once. An hour that's off wants nothing, and an unchanged one its average or estimate. However you drag the curve, it goes through its points, and a higher bid never wants fewer clicks or less money. Between two points it's a straight line, and the price of a click moves by its share of the bid. (`forecast.stet`, `estimate.stet`, `curve.stet`)
- **The dates that saw each hour** are counted as “Hours that the old budget cut off” says, from each date's cost and its last hour with any. Finding those two in the rows is only tested, against a walk through the calendar. So is the dialog's count of cut dates. (`cutoff.stet`)
- **A day's ending counts as estimated** exactly when the day has an unseen hour that isn't off, and doesn't run dry in a seen hour. The estimated sales are just those of the unseen hours. (`campaign.stet`)
- **A day runs dry** exactly when its hours want more than its budget, at the first minute that it can't pay for in full. Any money at all buys an hour's first minute, though. (`forecast.stet`)
- **A seen hour's pool** is the narrowest that has the minimum, and its clicks, cost and sales come from the same hours. The thin hours are exactly those described above. “Reset to 0%” clears the thin hours that aren't off, and no others. (`evidence.stet`, `campaign.stet`)
- **The good hours** are exactly those that have clicks of their own, and a pool that isn't thin, cost something and beats the week's return. **The missed ones** are exactly the good hours that want something and come after the money is gone, each counted once. Adding up their sales is only tested. (`campaign.stet`)
- **The suggested bids** and the days that get them follow the rules under “Where the brief was silent”. A day that's changed lasts until midnight if any pace would let it, and doesn't lose sales by spending nothing. If a day is left alone, the reason given is true. An hour counts as held back exactly when the limit altered its bid at its day's pace. The wording of those explanations is only tested. None of this makes them the best bids there are. (`advice.stet`)
- **Merging** only changes a day that has too many ranges, and only if the day ends up fitting. A day with no thin or off hour always does. Merging only gives up once every remaining pair of neighboring ranges is blocked: one is off, both have a thin hour, or the higher one has a thin hour and raising the other would run the day dry earlier. Counting whether a day fits in six ranges is only tested, and so is choosing which to merge and at what bid. (`simplify.stet`)
- **Merging never makes a day run dry earlier,** though the day may sell less. It's proved that the merged day passes the page's own comparison of the two times. That comparison is only tested. (`simplify.stet`)

A proof is about a call that returns. That counting dates, suggesting, merging and adding up totals always finish, with no overflow, is only tested. An overflow would be caught at run time.

The rest is only tested.

- **Reading a report.** Generated rows are written with each separator, notation, currency and form of day and hour, and read back. Each figure has to land in its own hour, and each weekday has to count as often as the calendar has it. Dates with slashes, currency codes, titles and notes below the figures are generated too. Other headings and refusals have examples. No real platform's export has been tried.
- **The order of a report's rows or columns, and its campaigns' names, never change its currency, and two different codes always refuse it.** That has to hold too. It's tried on generated reports that mix codes, symbols and such names, in shuffled orders.
- **Work that was saved before there was a margin, a limit or an old budget opens whole,** with no old budget, 100 for each setting that it lacks, and no notice. That has to hold too.
- **Changing the limit alone never changes your bids, their forecast or the export.** That has to hold too. The functions that forecast, merge and export aren't given the limit.
- **A click paints only the hour that was under the pointer when you pressed,** at any width, even if the page then moves. That has to hold too. A press only becomes a drag once the pointer has moved more than 8 pixels. It's tried on drawn hours at six widths, with an entry left in a field.
- **The default budget,** and the count of bids that rest on too little evidence.
- **The page itself,** in Chromium: which values it passes to the rules, and all that it draws, saves and does with a pointer or a key.

## Limiting the suggestions

**Largest suggested change,** beside the profit margin, is a multiple of 10 from 10 to 100, and starts at 100. Anything else is refused. You can still paint any bid, and merging doesn't depend on it.

- **A suggested bid that's beyond the limit,** up or down, becomes the limit in that direction, after it's rounded. The deepest cut is still −90%.
- **A painted bid that a day's suggestions would keep** is pulled back to the limit too. That's one whose pool cost nothing, or any in a week with no sales.
- **Some painted bids stay beyond the limit,** because the rules above outrank it. A thin or unseen hour keeps its bid, an hour that's Off stays off, and a day is left alone unless its limited bids raise its profit. Bids on thin and unseen hours are flagged, and “Reset to 0%” clears those that aren't Off.
- **A day's pace** is chosen with the limited bids, so a tight limit may leave a day running dry.
- **An hour's details name the limit** when its suggested bid, at its day's pace, would otherwise be beyond it. On a day that's left alone, they say that there's none within the limit.

## Hours that the old budget cut off

A campaign that runs dry has few evenings in its report, or none. Give the **Old daily budget** when you paste it, and the page allows for that. With no old budget, or no cut date, nothing here applies.

- **The old budget** is what you allowed while the report ran, and can't be zero. It's saved and undone with its report, and today's budgets don't alter it. To change it, paste the report again. A blank “Daily budget” still goes by what was really spent.
- **A date was cut** if its rows together cost at least 95% of the old budget, and its last hour with any cost is before 23:00. It saw that hour and the earlier ones. Any other date saw all 24, except that on a weekday with a cut date, a date with no cost saw none. In a report without dates, a weekday's dates are all alike, each with its cost divided by the weeks, unrounded. The dialog counts the cut dates and unseen hours, once it has the dates or the weeks.
- **A seen hour's average** is its figures divided by the number of dates that saw it. Its details give that number, in dates on a weekday with a cut date, and in weeks on any other.
- **An unseen hour** is one that no date saw, on a weekday with a cut date. Its estimate is the figures of that weekday's last six seen hours, or all if fewer, divided by the sum of their numbers of dates. That's scaled by **Traffic in unseen hours,** a whole percentage from 0 to 200 that starts at 100, moved along the curve, and rounded down once. Every forecast spends on it, including “before” and those behind pacing, profit and merging.
- **An estimate is no evidence.** Pools and returns use only the report's own figures, and an unseen hour counts as thin, whatever it or its neighbors have. If you paint it, it's flagged and reset like any thin hour. The evidence panel counts it as unseen, and not again as too thin.
- **Clicks or sales that came at no cost,** in an hour that their date didn't see, stay in the report's figures. So they count in pools, in returns and in a seen hour's average. An unseen hour's forecast is its estimate alone.
- **A day's ending says “(est.)”** if the day has an unseen hour that isn't Off, unless it runs dry in a seen hour. The weekly sales and the suggestions' offer say how much of their sales comes from unseen hours, if any does.

**Its limits.** There's one old budget for the whole report. A cut date's last hour counts as whole, though the ads may have stopped partway through it. A report without dates hides which weeks were cut. And the estimate is a guess.

## Empty hours

The export covers the whole week, so it can run ads in hours when yours never ran, and for which the forecast counts no spend. While any empty hour isn't Off, whatever its bid, a warning beside “Download CSV” and “Copy” counts those hours. Each range that isn't Off gives its own count under “Caution”, with any thin hours, and that column sorts by the thin hours first. None of this changes a bid, a forecast or the exported text.

**Its limit.** A report can't tell a closed hour from a quiet one, so both are empty, even if a sale came in then. Paint them Off if your ads weren't scheduled then, and otherwise ignore the warning.

## Where the brief was silent

- **Sales are money.** If your report counts them, give the value of one sale.
- **A report** may be separated by commas, semicolons or tabs, and have decimal points or commas, in $, €, £ or ₹. Headings, weekdays and months are in English. Digits are grouped in threes or not at all, so ₹1,25,000 is refused, as is a negative figure. .50 needs no zero. Rows for the same hour are added up, and missing hours are zero. A start date or time is only used if no other column gives the day or the hour. One bad row, or a second currency, refuses the report, and its line is named.
- **The headings** are the first line with columns for a day or date, an hour and clicks, and everything above it is skipped. If no line has all three, the refusal names one that the likeliest line lacks. That's one straight above figures if possible, then the one with the most known headings, and then the last.
- **Dates** are like 2027-01-31, Jan 31, 2027, 31 January 2027 or 1/31/2027. A year has four digits, and a month's name is in full or in three letters. A date with no rows is a quiet day, unless its weekday has a cut date.
- **Dates with slashes have to show their order.** If one's first number is over 12, all are day first, and if one's second is, all are month first. If neither or both happen, a column of weekdays is used, or else the report is refused. So a report that stays within a month's first twelve days needs weekdays, or another form of date.
- **The currency** is the three-letter code after a cost or sales heading, as in “Cost (USD)”, or in any column headed Currency, Currency code, Account currency or Account currency code. Every such column counts, and a blank cell says nothing. Two different codes refuse the report, as does a symbol that can't be the code's. $ goes with any code, and £ with any but USD, EUR and INR. A code anywhere else, such as a campaign's name, says nothing. With no code, it's the amounts' symbol, or else dollars. If two columns have the same heading, the first is read, but the symbols of both count. USD, EUR, GBP and INR are shown as their symbols, and any other as in JPY 400.00. In a heading, those others have to be in capitals, so that “Cost (net)” isn't taken for one.
- **A line with just one filled cell** after the last row of figures, such as a copyright notice, is skipped, and the dialog names it. It may come before or after the totals. Between rows of figures, it refuses the report.
- **A row of totals** has a cell that says “Total”, “Totals” or “Grand total”, or begins with “Total:”. It's skipped, and the dialog names it, in case that was a campaign's name. For the same reason, its code and symbols still count if it has an hour.
- **A figure such as 1.250** is read as the report's other figures show. If none does, it's thousands where that's usual: 1.250 between semicolons, and 1,250 between commas or tabs. Otherwise it's refused, since a guess could be a thousand times out.
- **The forecast is for an average week,** from each hour's own figures, unless it's unseen. Spending is even within an hour. The ads stop when they first want money that isn't there, so a budget that's exactly enough lasts. An hour that gets the last cent counts as reached, and has no star. Without an old budget, it can't see demand in hours when the ads weren't running.
- **Pooling** adds an hour on each side at a time, across midnight and round the week, and stops at the minimum. It counts clicks over the whole report.
- **A suggested bid** is the hour's pooled return divided by the week's, to the nearest 10%, from −90% to +100%. A tie takes the larger change, and an hour whose pool cost nothing keeps its bid, as all do in a week with no sales. Your limit then applies. A day's bids are scaled to the fastest pace, from 100% down to 5%, at which its budget lasts, or else to 5%.
- **A day's bids are offered** exactly when their profit is higher than the painted bids', except that spending nothing only counts if it loses no sales. Profit is the forecast sales times the margin, less the forecast spend, with no rounding. A tie leaves the day alone, and an hour's details say why its day was left.
- **The profit margin** is the share of sales that you keep before paying for ads. It's a whole percentage from 1 to 100, and starts at 100. Forecasts, good hours and merging don't depend on it.
- **You may paint a thin hour.** It's flagged in the grid and in the list of ranges, even if it's Off. “Reset to 0%” leaves hours that are off, and is only offered when it would change something.
- **The export** has every hour, with unchanged ones at 0% and Off at −100%. Leave the Off ranges out when you enter them in Google Ads, so they don't count toward its six. No range crosses midnight.
- **A budget's field** shows up to seven digits and the cents whole. On a phone, that takes two rows of fields.
- **Undo** covers bids, budgets and the report, until you reload or another tab changes those. It doesn't cover the settings, which are the curve, the evidence, the margin, the largest suggested change and the traffic in unseen hours. The page asks before it goes back to the sample, or replaces a curve that you drew.
- **Damaged saved work** gives way to the sample, and damaged settings to the starting ones. Whichever of the two is sound is kept. A notice says which couldn't be read, and stays while you work, until you dismiss it. After a reload, it's shown if what's saved is still damaged. A page that's already open keeps the work that it has.

## Other limits

- **An unfinished last date counts as whole,** so leave today's rows out. **A mistyped year makes quiet weeks,** so check the first and last dates that the dialog shows.
- **An old budget may estimate evenings when the ads weren't scheduled.** Those are unseen and not empty, so the export doesn't warn of them. Paint them Off.
- **Lowering the limit may leave applied suggestions in place.** Use “Clear bids”, paint any Off hours again, and apply the suggestions.
- **A cell that opens with a quote runs to the closing one,** even across rows, or from a title. Check the dialog's count of rows, and delete any stray quote.
- **Subtotals are added in,** so delete them first. **A date outranks a weekday or an end date beside it,** so use a report with one day to a row, and delete the dates if it's the weekdays that are right.
- **Kept budgets aren't converted to a new report's currency.** Give a “Daily budget” when you paste it.
- **Undo keeps 200 steps.** Keep your report's file, and download a schedule that you may want again.

## The code

In site/src, `plan`, `brush` and `results` hold the state, and `app` and `views/` draw it. The other files are the rules and the wording, and have no vars or views. `proofs/` there has the lemmas on demand, pacing and merging, and proofs/found, at the top, is written by `stet prove`.

The page uses Stet's look, data tables, dialogs, tabs, toasts, tooltips, shortcuts, uploads, icons and undo. It leaves out `extra/data_table/grid` for the bid grid, because that edits a list of records by typing, while this is painted with a live preview and turns on its side on a phone. This copy of Stet has no part for charts, so the two here are plain SVG.
