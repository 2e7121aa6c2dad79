# Reviews

## 2027-01-08, at 75fbfa3

One small bug was found, in the currency that's shown. No forecast, suggestion or export broke its rule.

### What was tried

All of it was on the page, in Chromium.

- **The proved rules,** against a separate model written from README.md. On 60 generated reports, with varied old budgets, curves, pooling, margins, limits and painted bids, the two agreed on the suggested schedule's export, its sales and spend to the cent, and each day's ending. Applying twice changed nothing.
- **About 40 unusual reports:** names that look like totals or currencies, stray quotes, both notations, a byte order mark, bare carriage returns, a report pasted twice or cut short, years 0000 to 9999, and the largest figures and weeks. A file of 91,980 rows was read, used and reloaded in 12 seconds.
- **Saved work:** going back to the sample and undoing it, reloading, two tabs, full storage, and Undo's keys in a dialog.
- **Fields and painting:** odd numbers in English, German and French, refused entries in the dialog, merging at four limits, and dragging at widths from 360 to 1,920. About 100 random steps caused no panic. They ended when a click missed a table's heading that had just moved.

### Bug

**A campaign named EUR or USD changes the report's currency, even against the amounts' symbols.** Paste this:

    Campaign,Date,Hour,Clicks,Cost,Sales
    EUR,2026-12-07,9,100,£50.00,£200.00
    UK,2026-12-07,10,100,£50.00,£200.00

- **The right answer** is £100.00 of cost and £400.00 of sales. README.md takes a code only from a money heading or a currency column, and says “With no code, it's the amounts' symbol”.
- **The page** says “€100.00 of cost and €400.00 of sales”, with no warning. The forecast and the budgets are then in euros, also after a reload. With the two rows swapped, it says pounds.
- Likewise, a campaign named USD turns €50.00 into $50.00, and one named EUR turns a plain 50.00 into €50.00.

### For the owner to decide

These follow README.md, or it's silent on them, but each could hurt a user. “The split report” has 24 rows for 2026-12-07, each with 100 clicks that cost 10. Hours 0 to 11 each sell 10, and the rest 70.

1. **Should lowering the limit pull back suggestions that were already applied?** With the split report and a budget of $1,000, apply the suggestions at 100, and then set the limit to 30. The page says “Nothing to suggest”, the Suggested tab still shows −80 and +80, and nothing flags them. The limited bids would earn less, so the day is left alone. “Clear bids” and applying again gives ±30%. Bids on thin hours stay beyond the limit too, but those are flagged.
2. **Should a quoted cell be allowed to swallow rows?** In three tab-separated rows, for the campaigns `"Summer sale`, `Shoes` and `Monitors 27"`, the first two vanish into one cell. The dialog reports 1 row, and warns of nothing. Two ditto marks (`"`) in a column lose a row in the same way.
3. **Should other ways of giving a currency be refused?** Under a heading “Account currency code”, costs of 50 in USD and 4000 in INR are added up to $4,050.00. A Currency column that says “€” or “Euro” gives dollars. With both “Cost (VAT)” and “Cost”, the first is taken as the cost, in a currency called VAT.
4. **Should more labels count as totals?** A row labeled “Subtotal” or “Total - all campaigns” that has a day and an hour is added in, which doubles that hour.
5. **Should an old budget estimate hours when the ads weren't scheduled?** A Monday that runs from 09:00 to 17:00 and spends its $240 gets seven estimated evening hours. With a budget of $500, its sales go from $960 to $1,800. The $840 is marked as estimated.
6. **Should a sale in an hour that its date didn't see count in full?** Take two Mondays, one of them cut at noon. The whole one sells $40 at 20:00, and the cut one has a $400 sale then, at no cost. The forecast for 20:00 is $440 every week, and isn't marked as estimated.
7. **Should a long gap in the dates be pointed out?** Add one row dated 2025-12-08 to the split report, as a mistyped year would. The weeks between count as quiet, and weekly sales fall from $960.00 to $18.02. The dialog does show the first and last dates.
8. **Should dropping two files be refused?** Only the second is read, and nothing says so.

## 2027-01-08, at 3e5c089

This second review looked where the first didn't. It found three bugs, each in an uncommon case. The code hasn't changed since the first, so that one's bug and questions are still open.

### What was tried

All of it was on the released page, in Chromium.

- **Whether everything on the page agrees.** In 240 random steps of painting, pasting, applying, merging, undoing and changing settings, the page was compared 60 times with a fresh tab. The cells, details, summary, chart and tables matched, except in how many rows the scrolling list of ranges had drawn. The days added up to the week, the stars to their count, and “Copy” reproduced the grid. Nothing panicked.
- **Input:** selecting by keyboard, taps, swipes and pinches, dragging the curve out of its box, and clicking while a field was still being edited, at 16 widths from 320 to 1,440.
- **About 45 more reports,** with titles, repeated or competing columns, and fractions of a cent. Also files in UTF-16 and Windows-1252, one cut short and an empty one.
- **The rest:** sorting both tables, scrolling and printing 168 ranges, blocked storage, the largest minimum of clicks, and more than 200 steps of Undo.

### Bugs

**1. A second currency column is ignored, so two currencies are added together.** Paste this:

    Currency,Account currency,Date,Hour,Clicks,Cost,Sales
    USD,USD,2026-12-07,9,100,50.00,200.00
    USD,INR,2026-12-07,10,100,4000.00,16000.00

- **The right answer** is a refusal. README.md names both headings, and says “Two different codes refuse the report”. Without the first column, the page does refuse it.
- **The page** accepts it with no warning, as “$4,050.00 of cost and $16,200.00 of sales”, and forecasts on that. It does the same if the Currency column is blank. With that column blank and JPY as the account's currency, it shows dollars.

**2. In a narrow window, a click straight after typing a budget paints the wrong hour.** Open the sample in a window of 768 by 1,024, with a mouse. Click “Apply suggestions”. Replace Monday's budget with 900, and don't press Enter or Tab. Click Wednesday 05:00.

- **The right answer** is the brush's −40% on Wednesday 05:00, which was under the pointer when it was pressed. That's what happens if Enter is pressed first.
- **The page** jumps down by 42 pixels, and paints Wednesday 04:00, a thin hour. 05:00 keeps its −50%. The wrong bid is saved and exported.
- It happened at each width tried from 680 to 768, and at 320. With a report that has unseen hours, it also happened at 390 and 820. It wasn't seen at 860 or more, or with a tap.

**3. A title with “Clicks” as one of its cells refuses a good report.** Paste this:

    Clicks, cost and sales by hour
    Date,Hour,Clicks,Cost,Sales
    2026-12-07,9,100,50.00,200.00

- **The right answer** is 1 row, with $50.00 of cost. README.md says “Titles are skipped”, and the title “Hourly clicks, cost and sales” is.
- **The page** says “There's no column headed Day or Date.”, which is false, and names no line. So does the title “Clicks”, or a line of the two cells “Sorted by” and “Clicks”.

### For the owner to decide

These are numbered on from the first review's.

9. **Should the export warn about hours when the ads never ran?** Paste one Monday's rows for 09:00 to 16:00, each with 100 clicks that cost 10. The first four sell 10, and the rest 70. Apply the suggestions with a budget of $1,000. The export has Tuesday to Sunday at 0%, and Monday 17:00 and 18:00 at +80%, from their neighbors' clicks. Entering it would run an office-hours campaign all week, while the forecast counts no spend in the added hours. Nothing is flagged.
10. **Should an unfinished last date count as whole?** Take 2026-12-07 to noon on 2026-12-14, with every hour costing 10, and a budget of $200. Monday says “Lasts”, though the one whole Monday cost $240. The other days say “Dry 20:00”. Any report that includes today is like this.
11. **Should “Value of one sale” multiply sales that are plainly money?** Enter 50 for a report of conversions, cancel, and later paste one whose Sales are $200.00. The field still has its 50, and the sales become $10,000.00. The dialog does show both.
12. **Should budgets carry over into another currency?** After a report in dollars with a budget of $500, paste one in JPY and leave the budget blank. Every budget becomes JPY 500, with no warning.
13. **Should Undo's limit be stated?** It keeps 200 steps. After “Back to the sample” and 201 strokes, the report can't be brought back, though the page said “Undo brings it back, until you leave this page”. README.md gives no limit either.
14. **Should a pinch on the grid paint?** On a phone it doesn't zoom, and the first finger paints the hours that it crosses, from two to six in these tries. Undo takes them back.
15. **Should columns that contradict the date refuse the report?** A row with the Date 2026-12-07 and the Day Tuesday counts as Monday's. One with a Start date and an End date four weeks apart counts as a single day's.
