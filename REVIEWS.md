# Reviews

## 2027-01-07, at ef8be14
Rows and columns are numbered from 0.

### Bugs, worst first

**1. A nearly nested table with many identical rows still gives false alarms with the defaults.**
- **Input.** Take the owner's staircase of size 20, which has a yes in row i and column j when j / 2 < i / 2 or i = j. For each of n = 2, 4, …, 20, add k species that have just the first n columns. The statistic counts the yeses at (0, 0), (2, 2), …, (18, 18).
- **Right answer.** The added rows are the same in every table with these totals, so the statistic is ten coin tosses for any k. Its mean is 5, and the high p-value is 0.172 for 7 and 0.623 for 5. README.md says that the way trades are paired "lets the defaults serve a nearly nested table". The only shortfall that it names is a row with hundreds of entries to trade, and no row here has more than 20 yeses.
- **What it did,** with the seeds 0 to 199, and the default spacing and warm-up except in the fourth line:

  | | k = 0 | k = 100 | k = 300 |
  |-|-|-|-|
  | The size of the table | 20 by 20 | 1,020 by 20 | 3,020 by 20 |
  | Mean of `Chain`'s first sample, started from the table | 5.07 | 6.45 | 8.44 |
  | The same, started from `with_totals` | 5.07 | 3.39 | 1.60 |
  | From the table, with README.md's cure (spacing n × m, warm-up five times that) | 4.95 | 6.12 | 8.09 |
  | Seeds for which `of_yes_no_totals` of 7, with 99 samples, has `p_high()` ≤ 0.05 | 0 | 72 | 162 |
  | The same for 5, which is exactly the average | 0 | 4 | 57 |

- **A second input.** Row 0 has columns 0 to 19 and row 1 has 20 to 39. Row 2 has all 41 columns, and 1,000 more rows have 0 to 39. Rows 0 and 1 can share out their columns in over 10^11 ways, but the first sample was the starting table itself in 86 of 200 default chains, and in 116 of 200 with README.md's cure. I ranked the sum of row 0's column numbers from the totals, with 99 samples, for 400 fair tables. Of those, 146 had a two-sided p-value of at most 0.05, where about 20 should.
- **How far it goes.** It's much milder with the default 9,999 samples, where the second input gave 6 alarms in 90. Swapping the rows and columns cured the first samples of both inputs. `of_yes_no` and scans don't rely on mixing to be valid.

**2. A scan of a nested table takes four to six times the memory that README.md gives.** This one is minor.
- **Input.** `Scan.of_yes_no` of an n by n table with a yes in row i and column j when j ≤ i.
- **Right answer.** README.md says about 250 bytes for each item, and up to about 50 for each different number in each pool. Here each pool has one item and one number, so that's about 9 MB for n = 250, and 150 MB for n = 1,000.
- **What it did.** It peaked at 54 MB for n = 250, with 99 samples or with 9,999, and at 570 MB for n = 1,000, with 9 samples.

### For the owner to decide
Each of these is as a ticket, README.md or NOTES.md says, but could hurt a user.
1. **Rare rows can hide the strongest possible finding from a default scan,** and README.md doesn't say that more samples help. Both of these use the seed 2027, and both are found, with an adjusted p-value of 0.00001, with 99,999 samples.
   - Rows 0 and 1 both have just columns 0 to 99 of 200. Row 2 + i has columns 100 + 2i and 101 + 2i, modulo 200, for i up to 99. Pair (0, 1) has an effect size of 16, but an adjusted high p-value of 0.13, and there's no high finding at 0.05.
   - To the counts [[10000, 0], [0, 10000]], add 50 rows and 50 columns that each have a single 1, in the first two columns or rows by turns. Cell (0, 0) has an effect size of 142, but its adjusted high p-value goes from 0.0001 to 0.117.
2. **A summary can show a p-value that's over 0.05 as 0.05.** Ranked by chi-square with the seed 2, [[491, 536], [536, 491]] has a `p_high()` of 0.0503, and shows `high p = 0.050`, or `0.05` with two places. NOTES.md already asks about this.
3. **A summary's `expected` can be impossible for huge counts.** The only table with the totals of [[9223372036854775807]] shows `expected 9223372036854775808.000`. NOTES.md gives the limit of 15 digits, but README.md doesn't.
4. **A widespread species among rows with a large core isn't forgotten by default,** as README.md says. It kept 188 of its 300 islands in the first sample, and should keep 150. The call gives no warning.
5. **G loses ties at about 100,000 items,** as README.md says. With 999,999 samples, [[25216, 24906], [24906, 25216]] got a `p_high()` of 0.0503 by G, and 0.0511 by chi-square on the same samples.
6. **A large constant part hides a pattern,** as README.md says. Ranked by 10^12 plus its first cell, [[30, 1], [1, 30]] shows `observed 1000000000030.000, expected 1000000000015.488, high p = 1.000`.
7. **Widespread species slow a chain,** as README.md says. In a table of 1,000 by 1,000 with one yes in each row, making three rows half full took 999 samples from 0.8 s to 24 s.

### Also tried, with nothing wrong
- I compared 3,000 scans of small random tables with a model in exact fractions, written from README.md. They were of both kinds, with 0 to 199 samples, many ties, empty rows, and counts of up to 3 × 10^17. Every sample kept its totals, and each scan left the random numbers as a ranking does. All 65,544 adjusted p-values matched, and so did the p-values in their summaries, with 1 to 9 places. Means and effect sizes were right to within one in the last place, or to 14 digits.
- Summaries of rankings with 0 and 1 samples, with infinite values, and with statistics scaled by 10^300, 10^21, 10^-300, the smallest float and -0.
- In a copy, I put the system's random numbers into a draw, a ranking and a scan, and the clock into a ranking. The compiler refused each, as README.md says.

## 2027-01-07, a second review, at 7ee856d
This one looked where the first didn't: at the draws of counts, at other shapes of yes-or-no table, and at the package as another project uses it. The code hasn't changed, so the findings above still stand.

### Bugs

**1. The defaults don't forget a large nested table that has one stray yes.** `Chain`'s early samples aren't fair, and a default ranking's effect size is far off. Unlike bug 1 above, this needs no identical rows, and swapping the rows and columns doesn't cure it.
- **Input.** An n by n table with a yes in row i and column j when j ≤ i, and one more in row 0 and column n - 1. The statistic counts the strays, which are the yeses with j > i.
- **Right answer.** Of the tables with these totals, C(n - 2 + d, 2d) have d + 1 strays. I checked that by listing every table for n = 4, 6 and 8. It gives the fair figures below. README.md says that the defaults "serve a nearly nested table", and that they're tested on staircases of up to 1,000 rows. The only shortfall that it names is a row with hundreds of entries to trade, but any two rows here can only ever trade one.
- **What it did,** with the default spacing and warm-up. The chains' figures are means over the seeds 0 to 99.

  | | n = 500 | n = 1,000 | n = 2,000 |
  |-|-|-|-|
  | Strays in a fair table, and their standard deviation | 224 ± 9 | 447 ± 13 | 895 ± 19 |
  | Strays in `Chain`'s first sample, started from the table | 210 | 365 | 550 |
  | The most in any of those 100 first samples | 237 | 412 | 649 |
  | Strays in its eleventh sample | 223 | 427 | 750 |
  | The table's true effect size | | -33.4 | -47.3 |
  | `Ranking.of_yes_no`'s effect size, with 9,999 samples and the seed 2027 | | -19.7 | -18.0 |

  With 999 samples, the effect size for n = 1,000 was -7.5.
- **From totals, it depends on the order of the rows.** In the order above, a chain from `with_totals` is fine. For n = 1,000, let row r be the staircase's row 381 × r modulo 1,000, and its first sample averages 375 strays. A random order did the same.
- **How far it goes.** I saw no false alarm. `of_yes_no`'s p-values stay valid, and its effect size came out too near 0. But `of_yes_no_totals` can make a table look more remarkable than it is. For n = 4,000, with row 1,529 × r modulo n as row r, a value of 1,789 has a true high p-value of 0.51. With 99 samples and the seeds 0 to 2, it got 0.19, 0.16 and 0.25. README.md's n × m spacing and warm-up cured the first sample for n = 1,000, but that spacing is 200 times the default.

### For the owner to decide
1. **One widespread species can make a chain hundreds of times slower,** where README.md says tens. This is item 7 above, and it grows with the table. In a table of 5,000 by 5,000 with one random yes in each row, making row 0 half full took a sample from 9 ms to 2 s. At that rate a default ranking goes from a minute and a half to over five hours, with no warning.
2. **A ranking and a scan of the same samples can print different `expected` values,** when the mean is exactly halfway. NOTES.md allows them to differ by rounding, but it also says that a half goes away from zero. Take pair (0, 1) of README.md's table of 5 by 8, with the seed 246, 1,000 samples and two places. The samples add up to 1,625, and the item shows `expected 1.63`, but the ranking shows `expected 1.62`. With 10,000 samples and three places, the two differed for 14 of 300 seeds. With the default 9,999, they differed for none.

### Also tried, with nothing wrong
- **Draws of counts** matched the exact chances for some 650 sets of 2 by 2 totals, with 400,000 draws each. Those included very lopsided totals, and grand totals from 26 to about the largest Int. Fifteen sets with huge cells matched the normal curve, and 40 sets of up to 3 by 3 or 2 by 4 matched Fisher's formula table by table.
- **Default chains** gave about the same first samples from the table as from `with_totals`, for ten noisy tables of up to 2,000 rows or columns. They were steeply nested, tall, wide, or had a few common species among many rare ones. For five tables made of two strong blocks, `of_yes_no` and `of_yes_no_totals` gave the same effect size, to within about 1%.
- **As another project's dependency,** added by `stet add`, it built and its claims proved. I tried a stored chain, a statistic that fails, a ranking inside a statistic, rankings in several tasks at once, an empty list of items, and tables with no rows, no columns, or 64, 65 or 128 columns. Built for JavaScript, that program printed the same bytes as it did natively.
- **Draws of counts are as fast as README.md says,** for counts from under 10 to 10^15.
