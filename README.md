# margins
This Stet package tells you whether a pattern in a table is remarkable, or is just what the table's row and column totals would lead you to expect. It compares your table with *samples*, which are random tables with the same totals. An ecologist can use it to ask whether two species share fewer islands than chance would explain.

It handles two kinds of table:
- A **table of counts** is sampled by independent draws, as if its row and column labels were independent.
- A **yes-or-no table**, such as species by island, is sampled by *trades*. In a trade, two rows swap some of their entries at random, in a way that keeps every total. A *chain* is a long run of trades that stops now and then to take a sample. Its *spacing* is the number of trades between samples, and its *warm-up* is the number of extra trades before the first.

Add it to your project with `stet add PATH_TO_THIS_FOLDER you/margins`. To see it at work on Darwin's finches, run `stet run demo/main.stet` here. Read [Limits](#limits) before you publish a result.

## Ranking a table
The package's main job is a *ranking*. You choose a *statistic*, which is any function from a table to an F64, and the ranking says where your table's value falls among the samples' values. Here the statistic is the number of islands that the first two species share.
```stet
import you/margins { Ranking, YesNoTable }
import random

fn main() {
  // Each row is a species, and each column is an island.
  observed = YesNoTable.new([
    [1, 1, 1, 1, 0, 0, 0, 0],
    [0, 0, 0, 0, 1, 1, 1, 1],
    [1, 0, 1, 0, 1, 1, 0, 0],
    [0, 1, 1, 0, 0, 1, 0, 1],
    [1, 0, 0, 1, 1, 0, 1, 0],
  ])

  var rng = random.new(2027)
  ranking = Ranking.of_yes_no(observed, found => F64(found.shared(0, 1)), edit rng)
  Console.print("{ranking}")
  Console.print("The chance of sharing so few islands is {ranking.p_low().to_fixed(3)}")
}
```
```text
of 9,999 samples (from a chain, 25 trades apart), 0 below, 550 tied and 9449 above
The chance of sharing so few islands is 0.055
```
Those two species never meet, but nor do they in 550 of the 9,999 samples, so that's only weak evidence that they avoid each other.

A `Ranking` has the `observed` value, the sampled `values`, how many of them are `below`, `tied` and `above`, their `origin`, and the `tolerance` for ties. It gives `p_low()`, `p_high()` and `p_two_sided()`. Ties count against your table, and that table counts as one more sample, so a p-value is never 0. It also gives the samples' `mean()`, and an `effect_size()`, which is how many standard deviations your value is above that mean.

A statistic may fail or be infinite, but the first NaN ends the ranking with `NotANumber`.

Two values are **tied** if they're equal, or differ by less than one part in 10^10 of whichever is nearer to 0. Any ranking takes another fraction as its `tolerance`, which changes no sample. With 0, only equal values are tied, and an infinity is always tied only with itself. Samples that are all tied with each other have no effect size.

## Scanning every pair or cell
If you rank many pairs one at a time, some will look remarkable by luck. A *scan* judges many *items* against one set of samples, and adjusts their p-values to allow for how many it tried. In a yes-or-no table an item is a pair of rows, and its number is how many columns they share. In a table of counts it's a cell, and its number is the count. A *finding* is an item whose adjusted p-value is at most a *level* that you choose.
```stet
import you/margins { CountTable, Scan, YesNoTable }
import random

fn main() {
  observed = YesNoTable.new([
    [1, 1, 1, 1, 0, 0, 0, 0],
    [0, 0, 0, 0, 1, 1, 1, 1],
    [1, 0, 1, 0, 1, 1, 0, 0],
    [0, 1, 1, 0, 0, 1, 0, 1],
    [1, 0, 0, 1, 1, 0, 1, 0],
  ])

  var rng = random.new(2027)
  pairs = Scan.of_yes_no(observed, edit rng)
  Console.print("{pairs}")
  first = pairs.items[0]
  Console.print("Rows {first.position}: {first.p_low()} alone, {first.adjusted_low()} adjusted")
  Console.print("{pairs.findings(:low, 0.05).size} pairs avoid each other")

  cells = Scan.of_counts(CountTable.new([[18, 6, 5], [9, 14, 13], [8, 12, 19]]), edit rng)
  for cell in cells.findings(:two_sided, 0.05) {
    Console.print("Cell {cell.position}: {cell.summary(:two_sided, places: 4)}")
  }
}
```
```text
10 items among 9,999 samples (from a chain, 25 trades apart)
Rows (0, 1): 0.0551 alone, 0.4072 adjusted
0 pairs avoid each other
Cell (0, 0): observed 18, expected 9.7389, effect size 3.8365, two-sided p = 0.0002, adjusted p = 0.0005
```
Here some pair looks as extreme as rows 0 and 1 in about 41% of random tables, so they aren't a finding.

If your table is just a random one with its totals, the chance of any finding on a side is at most the level, however many items you scan and however slowly the chain mixes. The side is `:low`, `:high` or `:two_sided`. Findings are ordered by their adjusted p-value, then by their own, and then by position.

A scan has the defaults and the samples of a ranking of the same table, and leaves your random numbers as that would. A `Scan` has its `items`, the number of `samples` and their `origin`. An `Item` has its `position`, in which a pair's smaller row comes first, and its `number` in your table. It has a ranking's `below`, `tied`, `above`, three p-values, `mean()` and `effect_size()`, with numbers compared exactly. It also has `adjusted_low()`, `adjusted_high()` and `adjusted_two_sided()`.

A scan takes every item in order of position, unless you list some, as in `items: [(3, 1), (0, 2)]`. An entry that's outside the table, repeats an item or pairs a row with itself fails with an `ItemError` before any sampling. That has the first such `entry`, the place that it's `at` in your list, and the `problem`.

The adjusted p-values are worked out from the samples and your table together, in four steps:
1. Scanned items with the same two totals, in either order, are alike, and their numbers in all those tables form one pool.
2. On the low side, a number's rarity is how many in its pool are as low or lower, divided by the pool's count of items and rounded up. A smaller rarity is more extreme. Between equal ones, so is the number that's more standard deviations below its pool's mean, and distances within one part in 10^10 are tied.
3. An item's adjusted low p-value is the share of the tables in which some scanned item is at least as extreme as this one is in yours.
4. The high side mirrors that. For two-sided, each number takes its more extreme side, and the share is raised to the item's own two-sided p-value if that's larger.

## Writing up a result
A ranking, or an item of a scan, gives a one-line `summary` on a side, as the cell did above. An item's line doesn't give its position, so put your own names in front.
- "Expected" is the mean of the samples. If there's no mean, or no effect size, that part is left out. A ranking's line has no adjusted p-value.
- An item's observed number is exact. The other numbers are rounded to the nearest, with three `places` unless you ask for another count.
- If every sampled value is a whole number of up to 15 digits, "expected" is rounded from their exact mean, with a half going away from zero. So a ranking and an item with the same samples show the same one.
- A p-value that would round to zero is written as a bound, as in `p < 0.001`.
- No number has an exponent or a thousands separator, and a zero has no minus sign. An infinite observed value is `Infinity` or `-Infinity`.

## Drawing tables from totals
You can also take the samples yourself. A `Sample` has a `table` and an `origin`, which is `:independent`, or `:chain(trades)` with the number of trades since the sample before. Totals that no yes-or-no table can meet are refused, with the rows responsible.
```stet
import you/margins { Chain, CountTable, Totals, YesNoTable }
import random

fn main() {
  var rng = random.new(2027)
  totals = Totals.new(rows: [2, 1, 2], columns: [2, 2, 1])

  counts = CountTable.draw(totals, edit rng)
  Console.print("{counts.table.cells}, {counts.origin}")

  var chain = Chain.new(YesNoTable.with_totals(totals))
  for _ in 0..2 {
    sample = chain.next(edit rng)
    Console.print("{sample.table.cells()}, {sample.origin}")
  }

  _ = YesNoTable.with_totals(Totals.new([3, 1, 3], [3, 3, 1])) catch e { Console.print("{e}") }
}
```
```text
[[1, 0, 1], [0, 1, 0], [1, 1, 0]], drawn independently
[[1, 1, 0], [0, 0, 1], [1, 1, 0]], from a chain, 315 trades apart
[[1, 1, 0], [0, 0, 1], [1, 1, 0]], from a chain, 15 trades apart
no yes-or-no table has these totals: rows 0, 2 need 6 yeses, but the columns can supply only 5
```

## The calls
Rows and columns are numbered from 0. The same `random.Rng` state gives the same samples, and there are 9,999 unless you ask for another number.

| Call | What it does |
|-|-|
| `Totals.new(rows, columns)` | Fails with a `TotalsError` if a total is negative, or the two sums differ or don't fit in an Int. |
| `CountTable.new(cells)` | Makes a table from its rows, or fails with a `TableError`. It has `cells`, `totals` and `chi_square()`. |
| `CountTable.draw(totals, edit rng)` | Draws an independent `Sample`. |
| `YesNoTable.new(cells)` | Makes a table from rows of 0 and 1, or fails with a `TableError`. It has `cells()`, `totals`, `has(row, column)`, `shared(row, row)` and `c_score()`. |
| `YesNoTable.with_totals(totals)` | Builds a table that isn't random, or fails with a `Shortfall`: the `rows` responsible, the yeses `needed` and those `available`. |
| `Chain.new(start, spacing:, warm_up:)` | Starts a chain at a table. `next(edit rng)` returns each `Sample`. |
| `Ranking.of_counts(observed, statistic, edit rng, samples:, tolerance:)` | Ranks a table among independent draws. |
| `Ranking.of_yes_no(observed, statistic, edit rng, samples:, spacing:, tolerance:)` | Ranks a table among samples from a chain that passes through it. |
| `Ranking.of_count_totals`, `Ranking.of_yes_no_totals` | These take the totals and the observed statistic's value in place of the table. The second also takes a `warm_up`. |
| `Scan.of_counts(observed, edit rng, samples:, items:)` | Scans a table's cells. |
| `Scan.of_yes_no(observed, edit rng, samples:, spacing:, items:)` | Scans a table's pairs of rows. |
| `scan.findings(side, level)` | Lists the findings on a side. |
| `ranking.summary(side, places:)`, `item.summary(side, places:)` | Sums up a side in one line, with no line break. |

## Limits
### Arguments
A tolerance is from 0 up to but not including 1, a level is above 0 and at most 1, and a count of places is from 1 to 9. A literal that's out of range doesn't compile. Any other bad value panics, including NaN, and a bad tolerance does so before a sample is drawn. For a number from outside, use `Tolerance.of`, `Level.of` or `Places.of`, which give none for a bad one. A row or a column number that's outside the table panics too.

### A chain's defaults can be too short
Neighboring samples resemble each other. The default `spacing` and `warm_up` are rules of thumb, no default suits every table, and a call gives no warning when they're too short.
- `Chain` and `of_yes_no_totals` depend on them. If they're too short, the samples resemble the start and each other, and a ranking can give a false alarm.
- `Ranking.of_yes_no` and `Scan.of_yes_no` use Besag and Clifford's serial test, which runs the chain both ways from your table. Too short a spacing can hide a pattern, but doesn't make false alarms more common than the p-value says. **The mean and the effect size can still be far off, even though the p-values are valid.**

Each trade picks any row. Half of the time its partner is any other row, and otherwise it's one with the same total or the next larger one (the next smaller, for the fullest rows). That helps with some nearly nested tables, where only rows with similar totals have anything to trade. (A table is *nested* if each row has all the columns of every emptier row, and a *staircase* is nested except within small steps of rows.) The defaults are known to be too short for these, and may be for others:
- **Many identical rows,** which take most of the trades and change nothing. With 3,000 of them added to a staircase of 20 rows, a statistic whose mean is 5 averaged 8.4 in a chain's first sample, or 1.6 starting from the totals. Ranked from the totals with 99 samples, a value whose true p-value is 0.17 was significant at 0.05 for 162 of 200 seeds.
- **A large nested table with a stray yes.** At 1,000 by 1,000, with one yes in the far corner, the first sample averaged 365 yeses above the diagonal, where a fair table has 447. `of_yes_no` gave an effect size of -19.7, where the true one is -33.4.
- **A widespread species among rows that share a large core of islands.** It has hundreds of entries to trade, and each trade can only move a few. In one such table of about 300 rows, it kept 186 of its 300 islands outside the core in the first sample, where a fair table leaves it 150. At 1,000 rows it kept 824 in place of 500.

**For any table, raise the spacing and the warm-up tenfold together, until the answer stops moving.** The default spacing is `Chain.new(table).spacing`, and the default warm-up is 20 times that. If you only have totals, `YesNoTable.with_totals` gives a table with the same defaults. `of_yes_no` and scans have no warm-up, so just raise their spacing.
```stet
import you/margins { Chain, Ranking, Spacing, YesNoTable }
import random

// In a fair table, these ten cells are ten coin tosses.
fn heads(found: YesNoTable) -> F64 {
  F64(List.filled_by(10, step => 2 * step).count(at => found.has(at, at)))
}

fn main() {
  // A staircase of 20 rows, and ten sets of 100 identical rows.
  var cells = List.filled_by(20, i => List.filled_by(20, j => Int(j / 2 < i / 2 or i == j)))
  for width in 2..=20 by 2 { cells.grow_by(100, List.filled_by(20, j => Int(j < width))) }
  totals = YesNoTable.new(cells).totals

  default_spacing = Chain.new(YesNoTable.with_totals(totals)).spacing
  for factor in [1, 10, 100] {
    // The default is 0 if there's nothing to trade, and then this is none.
    spacing = Spacing.of(factor * default_spacing)
    warm_up = factor * 20 * default_spacing
    var rng = random.new(2027)
    ranking = Ranking.of_yes_no_totals(totals, 7.0, heads, edit rng, samples: 99, spacing, warm_up)
    Console.print("{ranking.origin}: {ranking.summary(:high, places: 2)}")
  }
}
```
```text
from a chain, 4,600 trades apart: observed 7.00, expected 4.49, effect size 1.81, high p = 0.03
from a chain, 46,000 trades apart: observed 7.00, expected 4.75, effect size 1.38, high p = 0.15
from a chain, 460,000 trades apart: observed 7.00, expected 4.74, effect size 1.46, high p = 0.15
```
Here the defaults give a false alarm, and the last two answers agree. Each step takes ten times as long. An answer always moves a little by chance, and more samples make that smaller. If the samples hardly differ from each other, the chain may not have begun to move, so go on a step further.

### No tolerance suits every statistic
- **Rounding that's larger than the tolerance splits ties,** which makes p-values too small. That happens when a statistic subtracts large sums, as the G statistic does: a G of about 4 starts to lose ties at some 100,000 items, and a smaller one sooner. Give a larger tolerance, or round the statistic, as in `(g * 1e6).round()`. Only rounding helps a statistic that should be exactly 0.
- **A large constant part hides a pattern.** By default, 10^11 plus a small count is tied with every sample, so its p-values are 1 and it has no effect size. Leave the constant out, or give a smaller tolerance.

### A scan's promise is narrow
- It's for one side of one scan. To look both ways, ask for `:two_sided`.
- It only allows for the items that you scan. A shorter list makes a real pattern easier to find, but it's only valid if you chose it before you looked at the table. So don't narrow a scan to what it turned up.
- It says nothing about a table that has a real pattern. The totals tie the items together, so one that really stands out can make others stand out too.

### A scan of many items can miss a strong pattern
Among thousands of items, many a sample has some item at an extreme of its own, as when two rare species happen to meet. That can outrank even a pattern that no sample comes near. Two species that shared the same 100 of 200 islands, among 100 rare species, had an effect size of 16. A default scan still gave them an adjusted high p-value of 0.13, and had no finding.

You can tell because no sample reaches the item's number. Its `tied` and `above` are both 0 (`tied` and `below` on the low side), and its own p-value is the smallest possible, 1 / (`samples` + 1). Its effect size is large, yet its adjusted p-value is far above its own.

If so, scan again with ten times the `samples`, and again if the item still looks like that. With 99,999, that pair's adjusted p-value was 0.00001, and it was the one finding. A list that was chosen beforehand gave 0.0001 for that pair alone.

### Some numbers are rounded
- Findings go by the unrounded p-value, so a summary's `p = 0.050` may not be a finding at 0.05.
- If a sampled value has a fraction or more than 15 digits, "expected" is a float, and only its first 15 or so digits are sure.
- The chances in a draw of counts are worked out in floating point. They can be off by up to about one part in 10,000 when the totals near the largest Int, and by far less at ordinary sizes.

### Speed and memory
On one core, a draw of counts takes 0.1 to 0.4 microseconds a cell, however large the counts are. A yes-or-no sample at the default spacing takes about 15 microseconds at 50 by 50, 6 ms at 1,000 by 1,000 (a fifth full), and 0.13 s at 10,000 by 10,000 (a hundredth full). A few rows that are far fuller than the rest, such as widespread species among rare ones, raise the default spacing, and can make a large table tens or hundreds of times slower. Swapping its rows and columns avoids that, if the columns' totals are more even. `c_score()` looks at every pair of rows, so on a tall table it takes longer than the sampling does.

A scan makes its samples twice, so that it needn't keep them. A default scan of 200 species by 100 sites takes 2.5 to 5 times as long as ranking it by C-score, which is 3 to 10 s, and about 7 MB. Beyond what the table and a sample take, it needs up to about:
- 250 bytes for each item
- 200 for each pool, of which a nested table has one for each item
- 60 for each different number in each pool
- 150 for each sample.

A nested table took 12 MB at 250 by 250, and 180 MB at 1,000 by 1,000. The different numbers add up when counts are so large that they seldom repeat: a default scan of 30 by 30 counts took 75 MB when they were under a million, and 250 MB when they were under 10^15.

## What's proved and what's tested
A **proved** rule holds whatever the random numbers are. A **checked** one is verified on every call, which would panic rather than break it. A **tested** one has only been tried on some inputs.

The proofs don't promise fair samples, which every p-value and finding depends on. Apart from the summaries, they don't rule out a panic either, since some indexes and sums are only checked.

### Tables and totals
**Proved**
- Every table that's drawn or reached by trades has exactly the given row and column totals. No cell is negative, and a yes-or-no table's are all 0 or 1.
- `Totals.new` accepts totals exactly when none is negative, and the rows and the columns have the same sum, which fits in an Int.
- `CountTable.new` accepts cells exactly when the rows are equally long, no cell is negative and their sum fits in an Int. `YesNoTable.new` also needs every cell to be 0 or 1.
- `with_totals` never refuses totals that some yes-or-no table has. The rows that a refusal names really do need more yeses than the columns can give them, and its two numbers are right. No group of rows falls further short, and no smaller group falls as far.

**Checked**
- The table that `with_totals` builds has the given totals. That check has never failed in tests, which go up to the edge of what's possible at 70 by 70.

**Tested**
- A `TotalsError` or a `TableError` has the right place and wording.
- `chi_square()`, `shared` and `c_score()` match plain sums.

### Samples
**Proved**
- A draw of counts says that it's independent, and a chain's sample says that it came from a chain. The number in its `origin` is the number of trades that were made for it, including those that changed nothing.
- A chain uses the `spacing` and the `warm_up` that you give it, unless there's nothing to trade.
- A chain leaves a row out of its trades only if the totals fix all of that row's cells. It makes no trades at all only if they fix the whole table.
- Your `random.Rng` is the only source of chance, unless your statistic has one of its own. The compiler refuses any use of a clock or of the system's random numbers in these calls.

**Tested**
- Draws of counts are fair. Small tables are compared with Fisher's formula, and those of up to 10,000 cells with their known mean and spread.
- Chains are fair, which includes how a trade deals the entries. Small tables are compared with a list of every possible table, and ones of 600 by 3, 3 by 600 and a sparse 130 by 130 with exact chances.
- Any two rows that can trade may be paired, with the chances given above, so trades can reach every table.
- The default spacing and warm-up have the right sizes. They forget a small table, and staircases of up to 1,000 rows that have no identical rows and no stray yes. Ten times the defaults forget one table of each of the three kinds above. Nothing shows that the tenfold rule settles on the right answer for every table.
- The same random numbers repeat the samples, and the examples above give what they show.

### Rankings
**Proved**
- A ranking has as many values as you asked for, and says rightly whether they came from a chain. Its draws and its chains have the totals that you gave.
- A ranking of counts makes as many draws as it has samples. A ranking from totals ranks the observed value that you gave.
- A yes-or-no ranking's `origin` has the `spacing` that you gave, unless there's nothing to trade. Its trades add up to that many for each sample, plus the `warm_up` that you gave `of_yes_no_totals`.
- `below`, `tied` and `above` count the values exactly, with those within the `tolerance` that you gave as ties.
- Whatever the tolerance, `p_low()` and `p_high()` count the ties and the observed table against it, so they're never smaller than a count with no tolerance gives. `p_two_sided()` is twice the smaller of them, and at most 1. All three are above 0.

**Tested**
- Each value is your statistic of the right table, and so is the `observed` value when you give a table. The trades are spread evenly between the samples.
- A ranking fails just for a NaN, impossible totals or your statistic's own failure.
- `of_yes_no` stays valid when its chain barely moves.
- The default tolerance has the right size. It keeps the ties of chi-square, and of a G of 1 or more, on 2 by 2 tables of up to 4,000 items. A tolerance changes no sample, and one outside its range isn't accepted.
- The mean and the effect size match plain sums. The finches and a survey get their published p-values.

### Scans
**Proved**
- A list is refused exactly when an entry is outside the table, repeats an item or pairs a row with itself. The refusal names the first such entry, and leaves your random numbers untouched. Otherwise the items are the ones listed, in that order.
- Each item's `below`, `tied` and `above` add up to the number of samples that you asked for, and its p-values are above 0.
- A scan of counts says that its samples are independent. A yes-or-no scan says that they're from a chain, with the `spacing` that you gave unless there's nothing to trade.
- The findings are exactly the items whose adjusted p-value is at most the level, in the order described.

**Checked**
- No adjusted p-value is below the item's own, nor above 1, so a finding's own p-value is at most the level too. That check has never failed in tests on random tables.

**Tested**
- A scan with no list has every item. It takes the samples that a ranking would, and each item gets the `number`, the counts and the p-values that ranking it alone gives.
- The adjusted p-values are those of a slow model that keeps every number.
- A random table has a finding no more often than the level allows, even if the chain barely moves.
- Findings use the side that you asked for, and a level outside its range isn't accepted. An `ItemError` has the right problem and wording.
- Rare rows can hide a finding, and more samples or a shorter list bring it out. The test with 99,999 samples, `slow/rare_rows.sh`, is run by hand.
- A scan of 200 by 100 finds a planted pair in at most six times a ranking's time. Peak memory is within the figures above, for nine kinds of table, with from 1 to 70,000 samples.

### Summaries
**Proved**
- Asking a ranking or an item for a summary never fails or panics, on any side and with any count of places from 1 to 9.
- Rounding never puts an item's adjusted p-value below its own.

**Tested**
- The line has the right wording, shows the p-values of the side that you asked for, and never shows one as zero. A count of places outside its range isn't accepted.
- The numbers are rounded correctly, and a ranking and an item agree on the mean of whole numbers.
