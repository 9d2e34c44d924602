# Notes

## Open questions
- **Which rows are "responsible" for impossible totals?** Several sets of rows can each be impossible. We name the set that falls furthest short, and the smallest such set. That set is unique, so it doesn't depend on the order of the rows, and rows with equal totals are blamed together.
- **What are the "random numbers" that the user gives?** We take a `random.Rng`, since the count of numbers that a draw needs isn't known beforehand.

## Rules that must always hold
1. Every table that I get has exactly the row and column totals that I gave, and no negative cell.
2. My yes-or-no totals are refused only if no table can meet them, and the rows that are named really can't all be filled.
3. The samples are fair. A table of counts is as likely as it would be if the column labels were shuffled, and trades favor no yes-or-no table over another.
4. A sample from a chain of trades is never passed off as an independent one.
5. A report never makes my table look more remarkable than it is: ties count against it, and a p-value is never 0.
6. The same random numbers give me the same samples.
