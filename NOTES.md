# Notes

## Rules that must always hold
1. Every table that I get has exactly the row and column totals that I gave, and no negative cell.
2. My yes-or-no totals are refused only if no table can meet them, and the rows that are named really can't all be filled.
3. The samples are fair. A table of counts is as likely as it would be if the column labels were shuffled, and trades can reach every yes-or-no table with my totals, and favor none over another.
4. A sample from a chain of trades is never passed off as an independent one.
5. A report never makes my table look more remarkable than it is: whatever tolerance I give, ties count against it, and a p-value is never 0.
6. The same random numbers give me the same samples.
7. Ranking my own yes-or-no table gives valid p-values, however slowly the chain mixes.
8. If my table is just a random one, the chance that a scan has any finding on a side is at most the level, however many items I scan and however slowly the chain mixes.
9. An adjusted p-value is never below the item's own, nor above 1. A summary never shows one that's below the item's own either.
10. Every ranking and every item has a summary, on each side and with any count of places from 1 to 9.
11. For whole numbers of up to 15 digits, a ranking and an item with the same samples show the same `expected`.

## Other rules that a user would notice
- A table may have no rows or no columns. `new` can't tell the width of a table with no rows, and takes it as 0.
- When totals are refused, the rows that are named don't depend on the order of the rows, and rows with equal totals are named together.
- A row that has only the full columns, or every column that isn't empty, is left out of trades, and out of the search for a partner with the next larger or smaller total. If fewer than two rows remain, each sample is the one table with those totals, and has the origin `:chain(0)`.
- The default spacing is 5 trades for each row that can trade, or more if one row can trade far more entries than the average. Giving a spacing doesn't change the default warm-up.
- A chain's first sample counts the warm-up among its trades. A ranking's origin gives just the spacing.
- `mean()` is none if there are no samples or one is infinite. `effect_size()` is none whenever the mean is, and if the observed value is infinite or the answer is too large for a float. It's negative for a value below the mean.
- An item's `mean()` and `effect_size()` are floats, and can differ from a ranking's by rounding.
- A scan with no items still uses the random numbers that a ranking would.
- A refused list names its bad entry as it was written. An entry that's outside the table is refused for that, even if it also pairs a row with itself. A pair that's listed both ways round is repeated.
- In a summary, a p-value that's exactly halfway is rounded up, as 0.0055 is to 0.006. The observed value, the effect size and any mean that isn't exact are rounded as `to_fixed` does it: a half goes away from zero, but 2.675 is stored as a little less, and gives 2.67.
