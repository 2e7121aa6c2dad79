# Reviews

## 2027-01-08, at 75fbfa3

One small bug was found, in the currency that's shown. No forecast, suggestion or export broke its rule.

### What was tried

All of it was on the page, in Chromium.

- **The proved rules,** against a separate model written from README.md. On 60 generated reports, with varied old budgets, curves, pooling, margins, limits and painted bids, the two agreed on the suggested schedule's export, its sales and spend to the cent, and each day's ending. Applying twice changed nothing.
- **About 40 unusual reports:** names that look like totals or currencies, stray quotes, both notations, a byte order mark, bare carriage returns, a report pasted twice or cut short, years 0000 to 9999, and the largest figures and weeks. A file of 91,980 rows was read, used and reloaded in 12 seconds.
- **Saved work:** going back to the sample and undoing it, reloading, two tabs, full storage, and Undo's keys in a dialog.
- **Fields and painting:** odd numbers in English, German and French, refused entries in the dialog, merging at four limits, and dragging at widths from 360 to 1,920. About 100 random steps caused no panic. They ended when a click missed a table's heading that had just moved.

### Bug

**A campaign named EUR or USD changes the report's currency, even against the amounts' symbols.** Paste this:

    Campaign,Date,Hour,Clicks,Cost,Sales
    EUR,2026-12-07,9,100,£50.00,£200.00
    UK,2026-12-07,10,100,£50.00,£200.00

- **The right answer** is £100.00 of cost and £400.00 of sales. README.md takes a code only from a money heading or a currency column, and says “With no code, it's the amounts' symbol”.
- **The page** says “€100.00 of cost and €400.00 of sales”, with no warning. The forecast and the budgets are then in euros, also after a reload. With the two rows swapped, it says pounds.
- Likewise, a campaign named USD turns €50.00 into $50.00, and one named EUR turns a plain 50.00 into €50.00.

### For the owner to decide

These follow README.md, or it's silent on them, but each could hurt a user. “The split report” has 24 rows for 2026-12-07, each with 100 clicks that cost 10. Hours 0 to 11 each sell 10, and the rest 70.

1. **Should lowering the limit pull back suggestions that were already applied?** With the split report and a budget of $1,000, apply the suggestions at 100, and then set the limit to 30. The page says “Nothing to suggest”, the Suggested tab still shows −80 and +80, and nothing flags them. The limited bids would earn less, so the day is left alone. “Clear bids” and applying again gives ±30%. Bids on thin hours stay beyond the limit too, but those are flagged.
2. **Should a quoted cell be allowed to swallow rows?** In three tab-separated rows, for the campaigns `"Summer sale`, `Shoes` and `Monitors 27"`, the first two vanish into one cell. The dialog reports 1 row, and warns of nothing. Two ditto marks (`"`) in a column lose a row in the same way.
3. **Should other ways of giving a currency be refused?** Under a heading “Account currency code”, costs of 50 in USD and 4000 in INR are added up to $4,050.00. A Currency column that says “€” or “Euro” gives dollars. With both “Cost (VAT)” and “Cost”, the first is taken as the cost, in a currency called VAT.
4. **Should more labels count as totals?** A row labeled “Subtotal” or “Total - all campaigns” that has a day and an hour is added in, which doubles that hour.
5. **Should an old budget estimate hours when the ads weren't scheduled?** A Monday that runs from 09:00 to 17:00 and spends its $240 gets seven estimated evening hours. With a budget of $500, its sales go from $960 to $1,800. The $840 is marked as estimated.
6. **Should a sale in an hour that its date didn't see count in full?** Take two Mondays, one of them cut at noon. The whole one sells $40 at 20:00, and the cut one has a $400 sale then, at no cost. The forecast for 20:00 is $440 every week, and isn't marked as estimated.
7. **Should a long gap in the dates be pointed out?** Add one row dated 2025-12-08 to the split report, as a mistyped year would. The weeks between count as quiet, and weekly sales fall from $960.00 to $18.02. The dialog does show the first and last dates.
8. **Should dropping two files be refused?** Only the second is read, and nothing says so.
