# margins
A Stet package that draws random tables with the same row and column totals as yours, for judging whether an observed pattern is remarkable. It handles tables of counts, and yes-or-no tables such as species by island.

Add it to your project with `stet add PATH_TO_THIS_FOLDER you/margins`. To see it at work on Darwin's finches, run `stet run demo/main.stet` here.

## Do two species avoid each other?
```stet
import you/margins { Ranking, YesNoTable }
import random

fn main() {
  // Each row is a species, and each column is an island.
  observed = YesNoTable.new([
    [1, 1, 1, 1, 0, 0, 0, 0],
    [0, 0, 0, 0, 1, 1, 1, 1],
    [1, 0, 1, 0, 1, 1, 0, 0],
    [0, 1, 1, 0, 0, 1, 0, 1],
    [1, 0, 0, 1, 1, 0, 1, 0],
  ])

  var rng = random.new(2027)
  ranking = Ranking.of_yes_no(observed, found => F64(found.shared(0, 1)), edit rng)
  Console.print("{ranking}")
  Console.print("The chance of sharing so few islands is {ranking.p_low().to_fixed(3)}")
}
```
```text
of 9,999 samples (from a chain, 25 trades apart), 0 below, 550 tied and 9449 above
The chance of sharing so few islands is 0.055
```

## Which pairs or cells stand out?
If you rank many pairs one at a time, some will look remarkable by luck. A scan judges every pair of rows, or every cell of a table of counts, against one set of samples, and allows for how many it tried.
```stet
import you/margins { CountTable, Scan, YesNoTable }
import random

fn main() {
  observed = YesNoTable.new([
    [1, 1, 1, 1, 0, 0, 0, 0],
    [0, 0, 0, 0, 1, 1, 1, 1],
    [1, 0, 1, 0, 1, 1, 0, 0],
    [0, 1, 1, 0, 0, 1, 0, 1],
    [1, 0, 0, 1, 1, 0, 1, 0],
  ])

  var rng = random.new(2027)
  pairs = Scan.of_yes_no(observed, edit rng)
  Console.print("{pairs}")
  first = pairs.items[0]
  Console.print("Rows {first.position}: {first.p_low()} alone, {first.adjusted_low()} adjusted")
  Console.print("{pairs.findings(:low, 0.05).size} pairs avoid each other")

  cells = Scan.of_counts(CountTable.new([[18, 6, 5], [9, 14, 13], [8, 12, 19]]), edit rng)
  for cell in cells.findings(:two_sided, 0.05) {
    Console.print("Cell {cell.position} stands out: {cell.adjusted_two_sided()} adjusted")
  }
}
```
```text
10 items among 9,999 samples (from a chain, 25 trades apart)
Rows (0, 1): 0.0551 alone, 0.4072 adjusted
0 pairs avoid each other
Cell (0, 0) stands out: 0.0005 adjusted
```

**What an adjusted p-value promises.** If your table is just a random one with its totals, the chance of any finding on a side is at most the level, however many items you scan and however slowly the chain mixes. Above, some pair looks as extreme as rows 0 and 1 in about 41% of random tables. An adjusted p-value is never below the item's own, nor above 1.
- The promise is for one side of one scan. To look both ways, ask for `:two_sided`.
- It only allows for the items that you scan. A shorter list makes a real pattern easier to find, but choose it before you look at the table.
- It says nothing about a table that has a real pattern. The totals tie the items together, so one that really stands out can make others stand out too.

**A scan of many items can miss even a pattern that no sample comes near.** Among thousands of items, many a sample has some item at an extreme of its own, as when two rare species happen to meet, and that can outrank your pattern. Two species that shared the same 100 of 200 islands, among 100 rare species, had an effect size of 16. A default scan still gave them an adjusted high p-value of 0.13, and had no finding.
- **How to tell.** No sample reaches the item's number, so its `tied` and `above` are both 0 (`tied` and `below` on the low side), and its own p-value is the smallest possible, 1 / (`samples` + 1). Its effect size is large, yet its adjusted p-value is far above its own.
- **What to do.** Scan again with ten times the `samples`, and again if the item still looks like that. With 99,999, that pair's adjusted p-value was 0.00001, and it was the one finding. A shorter list of `items` helps too, and gave 0.0001 for that pair alone. But that's only valid if you chose the list before you looked at the table, so don't narrow a scan to what it turned up.

## Writing up a result
A ranking, or an item of a scan, gives a one-line `summary` on a side. An item's line doesn't give its position, so put your own names in front.
```stet
import you/margins { Scan, YesNoTable }
import random

fn main() {
  species = ["Wren", "Robin", "Thrush", "Finch"]
  observed = YesNoTable.new([
    [1, 1, 1, 1, 1, 1, 1, 0, 0, 0, 0, 0, 0, 0],
    [1, 1, 1, 1, 1, 1, 1, 0, 0, 0, 0, 0, 0, 0],
    [1, 0, 0, 0, 0, 0, 0, 1, 1, 1, 1, 1, 0, 0],
    [0, 1, 0, 0, 0, 0, 0, 1, 0, 0, 1, 1, 1, 1],
  ])

  var rng = random.new(2027)
  for pair in Scan.of_yes_no(observed, edit rng).findings(:high, 0.05) {
    (first, second) = pair.position
    Console.print("{species[first]} and {species[second]}: {pair.summary(:high)}")
    Console.print("With four places: {pair.summary(:high, places: 4)}")
  }
}
```
```text
Wren and Robin: observed 7, expected 2.795, effect size 4.430, high p < 0.001, adjusted p < 0.001
With four places: observed 7, expected 2.7954, effect size 4.4303, high p = 0.0001, adjusted p = 0.0002
```
- "Expected" is the mean of the samples. If there's no mean, or no effect size, that part is left out. A ranking's line has no adjusted p-value.
- If every sampled value is a whole number of up to 15 digits, "expected" is their exact mean, rounded to the nearest, with a half going away from zero. So a ranking and an item with the same samples show the same one. Otherwise it's a float, and only its first 15 or so digits are sure.
- An item's observed number is exact. The others are rounded to the nearest, with three `places` unless you ask for another count from 1 to 9. Any other count is refused as a bad tolerance is, so use `Places.of(number)` on a number from outside.
- A p-value is never 0, so one that would round to zero is written as a bound, as in `p < 0.001`.
- Findings go by the unrounded p-value, so `p = 0.050` may not be a finding at 0.05.
- No number has an exponent or a thousands separator, and a zero has no minus sign. An infinite observed value is `Infinity` or `-Infinity`.

## Drawing tables from totals
```stet
import you/margins { Chain, CountTable, Totals, YesNoTable }
import random

fn main() {
  var rng = random.new(2027)
  totals = Totals.new(rows: [2, 1, 2], columns: [2, 2, 1])

  counts = CountTable.draw(totals, edit rng)
  Console.print("{counts.table.cells}, {counts.origin}")

  var chain = Chain.new(YesNoTable.with_totals(totals))
  for _ in 0..2 {
    sample = chain.next(edit rng)
    Console.print("{sample.table.cells()}, {sample.origin}")
  }

  _ = YesNoTable.with_totals(Totals.new([3, 1, 3], [3, 3, 1])) catch e { Console.print("{e}") }
}
```
```text
[[1, 0, 1], [0, 1, 0], [1, 1, 0]], drawn independently
[[1, 1, 0], [0, 0, 1], [1, 1, 0]], from a chain, 315 trades apart
[[1, 1, 0], [0, 0, 1], [1, 1, 0]], from a chain, 15 trades apart
no yes-or-no table has these totals: rows 0, 2 need 6 yeses, but the columns can supply only 5
```

## The calls
Rows and columns are numbered from 0. The same `random.Rng` state gives the same samples.

| Call | What it does |
|-|-|
| `Totals.new(rows, columns)` | Fails with a `TotalsError` if a total is negative, or the two sums differ or don't fit in an Int. |
| `CountTable.new(cells)` | Makes a table from its rows, or fails with a `TableError`. It has `cells`, `totals` and `chi_square()`. |
| `CountTable.draw(totals, edit rng)` | Draws a `Sample` as if row and column labels were independent. |
| `YesNoTable.new(cells)` | Makes a table from rows of 0 and 1, or fails with a `TableError`. It has `cells()`, `totals`, `has(row, column)`, `shared(row, row)` and `c_score()`. |
| `YesNoTable.with_totals(totals)` | Builds a table that isn't random, or fails with a `Shortfall`: the `rows` responsible, the yeses `needed` and those `available`. |
| `Chain.new(start, spacing:, warm_up:)` | Starts a chain of trades between rows. `next(edit rng)` returns each `Sample`. |
| `Ranking.of_counts(observed, statistic, edit rng, samples:, tolerance:)` | Ranks a table among independent draws. |
| `Ranking.of_yes_no(observed, statistic, edit rng, samples:, spacing:, tolerance:)` | Ranks a table among samples from a chain that passes through it. |
| `Ranking.of_count_totals`, `Ranking.of_yes_no_totals` | The same, with the totals and the observed statistic's value in place of the table. |
| `Scan.of_counts(observed, edit rng, samples:, items:)` | Scans a table's cells. An item's number is the cell's count. |
| `Scan.of_yes_no(observed, edit rng, samples:, spacing:, items:)` | Scans a table's pairs of rows. An item's number is how many columns they share. |
| `scan.findings(side, level)` | Lists the items whose adjusted p-value on that side (`:low`, `:high` or `:two_sided`) is at most the level. They're ordered by it, then by their own p-value, then by position. |
| `ranking.summary(side, places:)`, `item.summary(side, places:)` | Sums up the result on that side in one line of text, with no line break. |

A `Sample` has a `table` and an `origin`, which is `:independent`, or `:chain(trades)` with the number of trades since the sample before.

A statistic is any function from a table to an F64. It may fail or be infinite, but the first NaN ends the ranking with `NotANumber`. A `Ranking` has the `observed` value, the sampled `values` (9,999 by default), how many of them are `below`, `tied` and `above`, their `origin`, and the `tolerance` for ties. It gives `p_low()`, `p_high()`, `p_two_sided()`, `mean()` and `effect_size()`. Ties count against the observed table, and that table counts as one more sample, so a p-value is never 0.

**Ties.** Two values are tied if they're equal, or differ by less than one part in 10^10 of whichever is nearer to 0. Each of the four rankings takes another fraction as `tolerance:`, from 0 up to but not including 1. With 0, only equal values are tied, and an infinity is always tied only with itself. The tolerance changes no sample, and samples that are all tied with each other have no effect size. A tolerance outside that range, or NaN, panics before a sample is drawn, and a literal that's out of range doesn't compile. `Tolerance.of(number)` gives none for those, so use it on a number from outside.

No tolerance suits every statistic:
- **Rounding that's larger than the tolerance splits ties,** which makes p-values too small. That happens when a statistic subtracts large sums, as G does: a G of about 4 starts to lose ties at some 100,000 items, and a smaller one sooner. Give a larger tolerance, or round the statistic, as in `(g * 1e6).round()`. Only rounding helps a statistic that should be exactly 0.
- **A large constant part hides a pattern.** By default, 10^11 plus a small count is tied with every sample, so its p-values are 1 and it has no effect size. Leave the constant out, or give a smaller tolerance.

**Scans.** A scan has the defaults and the samples of a ranking of the same table, and leaves your random numbers as that would. It takes every item in order of position, unless you list some, as in `items: [(3, 1), (0, 2)]`. An entry that's outside the table, repeats an item or pairs a row with itself fails with an `ItemError` before any sampling. That has the first such `entry`, the place that it's `at` in your list, and the `problem`. A level has to be above 0 and at most 1. Any other is refused as a bad tolerance is, so use `Level.of(number)` on a number from outside.

A `Scan` has its `items`, the number of `samples` and their `origin`. An `Item` has its `position` (a pair's smaller row comes first) and its `number` in your table. It has a ranking's `below`, `tied`, `above`, `p_low()`, `p_high()`, `p_two_sided()`, `mean()` and `effect_size()`, with numbers compared exactly. It also has `adjusted_low()`, `adjusted_high()` and `adjusted_two_sided()`, which are worked out from the samples and your table together:
1. Scanned items with the same two totals, in either order, are alike, and their numbers in all those tables form one pool.
2. On the low side, a number's rarity is how many in its pool are as low or lower, divided by the pool's count of items and rounded up. A smaller rarity is more extreme. Between equal ones, so is the number that's more standard deviations below its pool's mean, and distances within one part in 10^10 are tied.
3. An item's adjusted low p-value is the share of the tables in which some scanned item is at least as extreme as this one is in yours.
4. The high side mirrors that. For two-sided, each number takes its more extreme side, and the share is raised to the item's own two-sided p-value if that's larger.

## How far to trust a chain
Neighboring samples resemble each other. The default `spacing` and `warm_up` are rules of thumb, no default suits every table, and a call gives no warning when they're too short.
- `Chain` and `of_yes_no_totals` depend on them. If they're too short, the samples resemble the start and each other, and a ranking can give a false alarm.
- `Ranking.of_yes_no` and `Scan.of_yes_no` use Besag and Clifford's serial test. Too short a spacing can hide a pattern, but doesn't make false alarms more common than the p-value says. **The mean and the effect size can still be far off, even though the p-values are valid.**

Each trade picks any row. Half of the time its partner is any other row, and otherwise it's one with the same total or the next larger one (the next smaller, for the fullest rows). That helps with some nearly nested tables, where only rows with similar totals have anything to trade. The defaults are known to be too short for these, and may be for others:
- **Many identical rows,** which take most of the trades and change nothing. With 3,000 of them added to a staircase of 20 rows, a statistic whose mean is 5 averaged 8.4 in a chain's first sample, or 1.6 starting from the totals. Ranked from the totals with 99 samples, a value whose true p-value is 0.17 was significant at 0.05 for 162 of 200 seeds.
- **A large nested table with a stray yes.** At 1,000 by 1,000, with one yes in the far corner, the first sample averaged 365 yeses above the diagonal, where a fair table has 447. `of_yes_no` gave an effect size of -19.7, where the true one is -33.4.
- **A widespread species among rows that share a large core of islands.** It has hundreds of entries to trade, and each trade can only move a few. In one such table of about 300 rows, it kept 186 of its 300 islands outside the core in the first sample, where a fair table leaves it 150. At 1,000 rows it kept 824 in place of 500.

**For any table, raise the spacing and the warm-up tenfold together, until the answer stops moving.** The default spacing is `Chain.new(table).spacing`, and the default warm-up is 20 times that. If you only have totals, `YesNoTable.with_totals` gives a table with the same defaults. `of_yes_no` and scans have no warm-up, so just raise their spacing.
```stet
import you/margins { Chain, Ranking, Spacing, YesNoTable }
import random

// In a fair table, these ten cells are ten coin tosses.
fn heads(found: YesNoTable) -> F64 {
  F64(List.filled_by(10, step => 2 * step).count(at => found.has(at, at)))
}

fn main() {
  // A staircase of 20 rows, and ten sets of 100 identical rows.
  var cells = List.filled_by(20, i => List.filled_by(20, j => Int(j / 2 < i / 2 or i == j)))
  for width in 2..=20 by 2 { cells.grow_by(100, List.filled_by(20, j => Int(j < width))) }
  totals = YesNoTable.new(cells).totals

  default_spacing = Chain.new(YesNoTable.with_totals(totals)).spacing
  for factor in [1, 10, 100] {
    // The default is 0 if there's nothing to trade, and then this is none.
    spacing = Spacing.of(factor * default_spacing)
    warm_up = factor * 20 * default_spacing
    var rng = random.new(2027)
    ranking = Ranking.of_yes_no_totals(totals, 7.0, heads, edit rng, samples: 99, spacing, warm_up)
    Console.print("{ranking.origin}: {ranking.summary(:high, places: 2)}")
  }
}
```
```text
from a chain, 4,600 trades apart: observed 7.00, expected 4.49, effect size 1.81, high p = 0.03
from a chain, 46,000 trades apart: observed 7.00, expected 4.75, effect size 1.38, high p = 0.15
from a chain, 460,000 trades apart: observed 7.00, expected 4.74, effect size 1.46, high p = 0.15
```
Here the defaults give a false alarm, and the last two answers agree. Each step takes ten times as long. An answer always moves a little by chance, and more samples make that smaller. If the samples hardly differ from each other, the chain may not have begun to move, so go on a step further.

## Speed and memory
On one core, a draw of counts takes 0.1 to 0.4 microseconds a cell, however large the counts are. A yes-or-no sample at the default spacing takes about 15 microseconds at 50 by 50, 6 ms at 1,000 by 1,000 (a fifth full), and 0.13 s at 10,000 by 10,000 (a hundredth full). A few rows that are far fuller than the rest, such as widespread species among rare ones, raise the default spacing, and can make a large table tens or hundreds of times slower. Swapping its rows and columns avoids that, if the columns' totals are more even. `c_score()` looks at every pair of rows, so on a tall table it takes longer than the sampling does.

A scan makes its samples twice, so that it needn't keep them. A default scan of 200 species by 100 sites takes 2.5 to 5 times as long as ranking it by C-score, which is 3 to 10 s, and about 7 MB. Beyond what the table and a sample take, it needs up to about:
- 250 bytes for each item
- 200 for each pool, of which a nested table has one for each item
- 60 for each different number in each pool
- 150 for each sample.

A nested table took 12 MB at 250 by 250, and 180 MB at 1,000 by 1,000. The different numbers add up when counts are so large that they seldom repeat: a default scan of 30 by 30 counts took 75 MB when they were under a million, and 250 MB when they were under 10^15.

## What's proved
These hold whatever the random numbers are. Apart from the summaries, they don't promise that a call never panics. Nor do they promise fair samples, which every p-value and finding depends on. Fairness is only tested.

**Tables**
- Every table that's drawn, built or reached by trades has exactly the given row and column totals. No cell is negative, and a yes-or-no table's are all 0 or 1. For `with_totals`, this rests on the check in the next section.
- `Totals.new` accepts totals exactly when none is negative, and the rows and the columns have the same sum, which fits in an Int.
- `CountTable.new` accepts cells exactly when the rows are equally long, no cell is negative and their sum fits in an Int. `YesNoTable.new` also needs every cell to be 0 or 1.

**Refusals**
- `with_totals` never refuses totals that some yes-or-no table has. The rows that a refusal names really do need more yeses than the columns can give them, and its two numbers are right.
- No group of rows falls further short than the one that's named, and no smaller group falls as far.

**Chains**
- A draw of counts says that it's independent, and a chain's sample says that it came from a chain. The number in its `origin` is the number of trades that were made for it, including those that changed nothing.
- A chain uses the `spacing` and the `warm_up` that you give it, unless there's nothing to trade. The defaults' sizes are only tested.
- A chain leaves a row out of its trades only if the totals fix all of that row's cells. It makes no trades at all only if they fix the whole table. How it pairs the other rows is only tested.

**Rankings**
- A ranking has as many values as you asked for, and says rightly whether they came from a chain. Its draws and its chains have the totals that you gave.
- A ranking of counts makes as many draws as it has samples. A ranking from totals ranks the observed value that you gave.
- A yes-or-no ranking's `origin` has the `spacing` that you gave, unless there's nothing to trade. Its trades add up to that many for each sample, plus the `warm_up` that you gave `of_yes_no_totals`. That they're spread evenly between the samples is only tested.
- `below`, `tied` and `above` count the values exactly, with those within the `tolerance` that you gave as ties. The default's size is only tested.
- Whatever the tolerance, `p_low()` and `p_high()` count the ties and the observed table against it, so they're never smaller than a count with no tolerance gives. `p_two_sided()` is twice the smaller of them, and at most 1. All three are above 0.

For all four kinds of ranking, it's only tested that each value is your statistic of the right table. That includes the `observed` value when you give a table. It's also only tested that a ranking fails just for a NaN, impossible totals or your statistic's own failure.

**Scans**
- A list is refused exactly when an entry is outside the table, repeats an item or pairs a row with itself. The refusal names the first such entry, and leaves your random numbers untouched. Otherwise the items are the ones listed, in that order.
- Each item's `below`, `tied` and `above` add up to the number of samples that you asked for.
- A scan of counts says that its samples are independent. A yes-or-no scan says that they're from a chain, with the `spacing` that you gave unless there's nothing to trade.
- Every p-value is above 0, and an adjusted one is never below the item's own, nor above 1. This rests in part on a check in the next section.
- The findings are exactly the items whose adjusted p-value is at most the level, in the order described, and each one's own p-value is at most the level too.

It's only tested that a scan takes the samples that a ranking would, and that each item's `number`, `below`, `tied`, `above` and p-values are right. It's also only tested that findings and summaries use the side that you asked for.

**Summaries**
- Asking a ranking or an item for a summary never fails or panics, on any side and with any count of places from 1 to 9.
- Rounding never puts an item's adjusted p-value below its own. That they're rounded correctly, and that the line shows those two, is only tested.

The compiler also refuses any use of a clock or of the system's random numbers in these calls, so your `random.Rng` is their only source of chance, unless your statistic has one of its own.

## What's checked on every call
`YesNoTable.with_totals` checks the table that it builds, and would panic rather than return a wrong one. That it never has to is tested, on all the totals of some small shapes, on random larger ones, and on 70 by 70 totals right up to the edge of what's possible.

A scan checks that no item's adjusted low or high p-value is below its own, and that none of the three is above 1. It would panic rather than return one. That it never has to is tested on random tables.

Indexes and sums that the compiler couldn't prove safe are checked too, and would panic. So does a row or a column number that's outside the table.

## What's only tested
- That draws of counts are fair. Small tables are compared with Fisher's formula, and those of up to 10,000 cells with their known mean and spread. The chances are worked out in floating point, so they can be off by up to about one part in 10,000 when the totals near the largest Int, and by far less at ordinary sizes.
- That chains are fair. Small tables are compared with a list of every possible table, and ones of 600 by 3, 3 by 600 and a sparse 130 by 130 with exact chances. That covers how a trade deals the entries, since the proofs only say that it keeps the totals.
- That any two rows that can trade may be paired, with the chances given above, so that trades can reach every table.
- That `of_yes_no` stays valid when its chain barely moves, and that the defaults forget a small table, and staircases of up to 1,000 rows that have no identical rows and no stray yes. That ten times the defaults forget one table of each of the three kinds above. Nothing shows that the tenfold rule settles on the right answer for every table.
- That the default tolerance keeps the ties of chi-square, and of a G of 1 or more, on 2 by 2 tables of up to 4,000 items. That a tolerance changes no sample, and that one outside its range isn't accepted.
- That a scan with no list has every item, that each gets what ranking it alone gives, and that the adjusted p-values are those of a slow model that keeps every number.
- That a random table seldom has a finding. Sets of 2,000 random tables are scanned, with a chain that barely moves too. In generated sets of tables, with each taken as yours in turn, the share that has a finding is never above the level.
- That rare rows can hide a finding, and that more samples or a shorter list bring it out. The scan with 99,999 samples takes about a minute, so it's run by hand, with `slow/rare_rows.sh`.
- That a level outside its range isn't accepted, and that a scan of 200 by 100 finds a planted pair in at most six times a ranking's time.
- That a scan's peak memory is within the figures above, for nine kinds of table, with from 1 to 70,000 samples.
- A summary's wording and its rounding, that it never shows a p-value as zero, and that a count of places outside its range isn't accepted. The rounding of p-values, and of the mean of whole numbers, is compared with exact fractions, and an item's "expected" with a ranking's.
- The statistics, the mean and the effect size, against plain sums. The tests include published p-values for the finches and for a survey.
- That the same random numbers repeat the samples, that the examples above give what they show, and the place and the wording in a `TotalsError` or a `TableError`, and the problem and the wording in an `ItemError`.
