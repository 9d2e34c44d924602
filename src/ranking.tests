import random
import ./helpers {
  diagonal, expect_panic, fits, five_species, heads, random_cells, staircase, tables_with,
}

fn rank(observed: F64, values: [F64], tolerance: Tolerance = default_tolerance) -> Ranking {
  Ranking.new(rankable(observed), values.map(value => rankable(value)), :independent, tolerance)
}

test "ties count against the observed value on both sides" {
  ranking = rank(5.0, [1.0, 5.0, 9.0, 2.0, 5.0, 3.0, 4.0, 4.0, 0.0])
  expect (ranking.below, ranking.tied, ranking.above) == (6, 2, 1)
  expect ranking.p_high() == 0.4 and ranking.p_low() == 0.9 and ranking.p_two_sided() == 0.8
  expect "{ranking}" == "of 9 samples (drawn independently), 6 below, 2 tied and 1 above"
}

test "a value beyond every sample doesn't get a p-value of 0" {
  expect rank(9.0, [1.0, 2.0, 3.0]).p_high() == 0.25
  expect rank(0.0, [1.0, 2.0, 3.0]).p_low() == 0.25
}

test "a low value is as remarkable as a high one, on two sides" {
  values = List.filled_by(99, at => F64(at + 1))
  expect rank(0.0, values).p_two_sided() == 0.02 and rank(100.0, values).p_two_sided() == 0.02
  expect rank(2.0, values).p_two_sided() == 0.06 and rank(98.0, values).p_two_sided() == 0.06
  expect rank(50.0, values).p_two_sided() == 1.0
}

test "turning the statistic over swaps the two sides" (observed: i8, values: List<i8>) {
  ranking = rank(F64(observed), values.map(value => F64(value)))
  mirror = rank(-F64(observed), values.map(value => -F64(value)))
  expect mirror.p_low() == ranking.p_high() and mirror.p_high() == ranking.p_low()
  expect mirror.p_two_sided() == ranking.p_two_sided()
}

test "with no samples, nothing is remarkable" {
  ranking = rank(1.0, [])
  expect ranking.p_high() == 1.0 and ranking.p_low() == 1.0 and ranking.p_two_sided() == 1.0
  expect ranking.mean() is none and ranking.effect_size() is none
}

test "values that differ only by rounding are tied, at any scale" {
  scale = each(1.0, -1.0, 1e-200, 1e200)
  expect rank((0.1 + 0.2) * scale, [0.3 * scale, 0.3000001 * scale]).tied == 1
}

test "values are tied within one part in 10^10, and no further" {
  observed = each(1.0, -1.0, 489_300.0, 1e-290, -1e290)
  ranking = rank(observed, [-1.01e-10, -0.99e-10, 0.99e-10, 1.01e-10].map(part => {
    observed * (1.0 + part)
  }))

  expect (ranking.below, ranking.tied, ranking.above) == (1, 2, 1)
}

test "a tolerance is a fraction of the value that's nearer to 0, and its edge isn't a tie" {
  sign = each(1.0, -1.0)
  ranking = rank(sign * 6.0, [4.0, 4.001, 8.999, 9.0].map(value => sign * value), 0.5)
  expect (ranking.below, ranking.tied, ranking.above) == (1, 2, 1)
}

test "with a tolerance of 0, only equal values are tied" {
  ranking = rank(0.3, [0.3, 0.1 + 0.2], 0.0)
  expect (ranking.below, ranking.tied, ranking.above) == (0, 1, 1)
}

test "only 0 is tied with 0" {
  ranking = rank(0.0, [-1e-300, -0.0, 0.0, 1e-300], each(default_tolerance, 0.0, 0.999))
  expect (ranking.below, ranking.tied, ranking.above) == (1, 2, 1)
}

test "an infinite statistic, such as an odds ratio, is ranked" {
  infinity = F64.infinity()
  ranking = rank(infinity, [1e308, infinity, -infinity], each(default_tolerance, 0.0, 0.999))
  expect (ranking.below, ranking.tied, ranking.above) == (2, 1, 0)
  expect ranking.mean() is none and ranking.effect_size() is none
}

test "a statistic that isn't a number is refused" {
  expect rank(F64.nan(), [1.0]) fails NotANumber {}
  expect rank(1.0, [1.0, F64.nan()]) fails NotANumber {}
}

test "the effect size is in standard deviations, at any scale" {
  scale = each(1.0, 1e-200, 1e200)
  ranking = rank(10.0 * scale, [2.0 * scale, 4.0 * scale, 6.0 * scale])
  expect ranking.mean() is some(mean) and (mean / scale).is_near(4.0, 1e-12)
  expect ranking.effect_size() is some(size) and size.is_near(3.0, 1e-12)
}

test "a value below the mean has a negative effect size" {
  expect rank(1.0, [2.0, 4.0, 6.0]).effect_size() is some(size) and size.is_near(-1.5, 1e-12)
  expect rank(4.0, [2.0, 4.0, 6.0]).effect_size() == 0.0
}

test "the mean and the effect size match sums in whole numbers" (observed: i8, values: List<i8>) {
  scale = each(1.0, 1e-290, 1e306)
  ranking = rank(F64(observed) * scale, values.map(value => F64(value) * scale))
  if values.is_empty() { return }
  count = values.size
  sum = values.sum(value => Int(value))
  mean = F64(sum) / F64(count)
  expect ranking.mean() is some(found) and (found / scale).is_near(mean, 1e-10)

  spread = count * values.sum(value => Int(value).pow(2)) - sum * sum
  if spread == 0 {
    expect ranking.effect_size() is none
  } else {
    size = (F64(observed) - mean) / (F64(spread) / F64(count * (count - 1))).sqrt()
    expect ranking.effect_size() is some(found) and found.is_near(size, 1e-9)
  }
}

// A statistic may give the largest float in place of an infinity.
test "the largest finite values have a mean and an effect size" {
  most = F64.max_value()
  expect rank(0.0, [-most, most]).mean() == 0.0
  expect rank(0.0, [most; 7]).mean() == most
  expect rank(0.0, [66e306, -114e306]).mean() is some(mean) and mean.is_near(-24e306, 1e294)

  ranking = rank(-most, List.filled(50, 0.0) + [most / 2.0] + List.filled(50, most))
  expect ranking.effect_size() is some(size) and size.is_near(-3.0, 1e-12)
}

test "an infinite observed value has no effect size, though the samples have a mean" {
  ranking = rank(each(F64.infinity(), -F64.infinity()), [1.0, 3.0])
  expect ranking.mean() == 2.0 and ranking.effect_size() is none
}

test "samples that don't vary give no effect size" {
  expect rank(0.7, [0.1; 999]).effect_size() is none
  expect rank(0.3, [0.3, 0.1 + 0.2, 0.3]).effect_size() is none
}

test "samples that aren't tied with each other have an effect size" {
  ranking = rank(101.0, [100.0, 101.0, 100.0, 101.0], 0.008)
  expect (ranking.below, ranking.tied) == (2, 2)
  expect ranking.effect_size() is some(size) and size.is_near(0.866, 0.001)
}

test "there's an effect size just when a ranking would tell two of the samples apart" (
  offsets: List<u8>,
  percent: u8,
) {
  tolerance = F64(percent % 100) / 100.0
  base = each(100.0, -400.0, -2.0)
  values = offsets.map(offset => base + F64(offset))
  varies = values.any(value => rank(value, values, tolerance).tied < values.size)
  expect (rank(base, values, tolerance).effect_size() is not none) == varies
}

test "p-values are never smaller than a plain count gives" (
  observed: F64,
  values: List<F64>,
  tolerance: Tolerance,
) {
  ranking = rank(observed, values, each(default_tolerance, tolerance)) catch NotANumber(_) {
    return
  }

  tables = F64(values.size + 1)
  expect F64(values.count(value => value >= observed) + 1) / tables <= ranking.p_high() <= 1.0
  expect F64(values.count(value => value <= observed) + 1) / tables <= ranking.p_low() <= 1.0
  expect 0.0 < ranking.p_two_sided() <= 1.0
}

fn first_cell(counts: CountTable) -> F64 { F64(counts.cells[0][0]) }

test "the lady tasting tea gets Fisher's p-value of 17 in 70" {
  cups = CountTable.new([[3, 1], [1, 3]])
  var rng = random.new(13), twin = random.new(13)
  ranking = Ranking.of_counts(cups, first_cell, edit rng, samples: 40_000)
  expect (ranking.p_high() - 17.0 / 70.0).abs() < 0.01
  expect ranking.observed == 3.0 and ranking.origin == :independent
  expect Ranking.of_count_totals(cups.totals, 3.0, first_cell, edit twin, 40_000).values
    == ranking.values
}

test "a large constant part hides a pattern, unless the tolerance is smaller" {
  cups = CountTable.new([[3, 1], [1, 3]])
  var rng = random.new(36), twin = random.new(36)
  usual = Ranking.of_counts(cups, counts => 1e11 + first_cell(counts), edit rng)
  expect usual.tied == 9999 and usual.p_high() == 1.0 and usual.effect_size() is none

  exact = Ranking.of_counts(cups, counts => 1e11 + first_cell(counts), edit twin, tolerance: 0.0)
  expect exact.values == usual.values and exact.p_high().is_near(17.0 / 70.0, 0.02)
  expect exact.effect_size() is some(size) and size.is_near(1.32, 0.1)
}

fn x_ln_x(count: Int) -> F64 {
  if count == 0 { 0.0 } else { F64(count) * F64(count).ln() }
}

// The G statistic. It subtracts large sums, so a table and its mirror image can round differently.
fn g_statistic(counts: CountTable) -> F64 {
  var sum = 0.0
  for row in counts.cells {
    for cell in row { sum += x_ln_x(cell) }
  }

  for total in counts.totals.rows { sum -= x_ln_x(total) }
  for total in counts.totals.columns { sum -= x_ln_x(total) }
  2.0 * (sum + x_ln_x(counts.totals.grand_total))
}

test "the G statistic gets its exact p-value" {
  set_time_limit(120s)
  (few, many, exact) = each((491, 536, 0.0521), (301, 335, 0.0642))
  observed = CountTable.new([[few, many], [many, few]])
  var rng = random.new(35)
  ranking = Ranking.of_counts(observed, g_statistic, edit rng, samples: 999_999)
  expect ranking.p_high().is_near(exact, 0.001)
}

// How far the first row is from an even split. It's a whole number, so it has no rounding.
fn imbalance(counts: CountTable) -> F64 { F64((counts.cells[0][0] - counts.cells[0][1]).abs()) }

// With two rows and two equal columns, both statistics put the tables in the same order.
test "a statistic with rounding ranks a table as an exact one does" (seed: Int) {
  statistic_is_g = each(true, false)
  var rng = random.new(seed)
  halves = [10 + rng.below(1000), 10 + rng.below(1000)]
  totals = Totals.new(halves.map(half => 2 * half), [halves.sum(), halves.sum()])

  // Near 0, the rounding is too large a part of G for a tolerance, but no such table is remarkable.
  var observed = CountTable.draw(totals, edit rng).table
  while g_statistic(observed) < 1.0 { observed = CountTable.draw(totals, edit rng).table }

  var twin = copy rng
  exact = Ranking.of_counts(observed, imbalance, edit twin, samples: 999)
  rounded = Ranking.of_counts(observed, counts => {
    if statistic_is_g { g_statistic(counts) } else { counts.chi_square() }
  }, edit rng, samples: 999)

  expect (rounded.below, rounded.tied, rounded.above) == (exact.below, exact.tied, exact.above)
}

// Reads the cells as a binary number, so that no two tables are tied.
fn as_number(cells: [List<Int>]) -> F64 {
  var number = 0.0
  for cell in cells.flat_map(row => row) { number = 2.0 * number + F64(cell) }
  number
}

fn table_number(found: YesNoTable) -> F64 { as_number(found.cells()) }

test "a yes-or-no table gets the p-value that listing every table gives" {
  totals = Totals.new([3, 2, 2, 1], [2, 2, 1, 3])
  possible = tables_with(totals.rows, totals.columns, largest_cell: 1)
  cells = possible[each(3, 15)]
  exact = F64(possible.count(other => as_number(other) >= as_number(cells))) / F64(possible.size)
  var rng = random.new(14)
  from_table = Ranking.of_yes_no(YesNoTable.new(cells), table_number, edit rng)
  from_totals = Ranking.of_yes_no_totals(totals, as_number(cells), table_number, edit rng)
  for ranking in [from_table, from_totals] {
    expect (ranking.p_high() - exact).abs() < 0.025
    expect ranking.values.size == 9999 and ranking.origin == :chain(20)
  }
}

// A chain that only ran forward would put the observed table at an extreme too often.
test "a random table takes each rank equally often, even if the chain barely moves" {
  // With the second of these, some pairs of rows trade more often than others.
  totals = Totals.new(each([3, 3, 2, 2], [3, 1, 4, 2]), [2, 2, 2, 2, 2])
  possible = tables_with(totals.rows, totals.columns, largest_cell: 1)
  samples = each(9, 2)
  var rng = random.new(15), seen = List.filled(samples + 1, 0)
  for _ in 0..20_000 {
    observed = YesNoTable.new(possible[rng.below(possible.size)])
    ranking = Ranking.of_yes_no(observed, table_number, edit rng, samples, spacing: 1)
    seen[ranking.below + rng.below(ranking.tied + 1)] += 1
  }

  expect fits(seen, seen.map(_ => 1.0 / F64(seen.size)))
}

// Tells apart the tables that have one yes in each row.
fn places_of_yeses(found: YesNoTable) -> F64 {
  var number = 0.0
  for row in found.cells() { number = F64(row.size) * number + F64(row.find(1) else 0) }
  number
}

fn next_values(take chain: Chain, samples: Int, edit rng: Rng) -> List<F64> {
  List.filled_by(samples, _ => places_of_yeses(chain.next(edit rng).table))
}

test "a table is ranked among the samples before and after it, at the spacing given" (seed: Int) {
  spacing: Spacing? = each(none, 1, 7)
  observed = YesNoTable.new(diagonal(10))
  var rng = random.new(seed), twin = random.new(seed)
  ranking = Ranking.of_yes_no(observed, places_of_yeses, edit rng, samples: 6, spacing)
  expect ranking.origin == :chain(spacing else 50) and ranking.observed == 123_456_789.0

  start = Chain.new(observed, spacing, warm_up: 0)
  earlier = next_values(start, twin.below(7), edit twin)
  later = next_values(start, 6 - earlier.size, edit twin)
  expect ranking.values == earlier.reversed() + later
}

// Ranks by a statistic that gives 0 on its first call, 1 on its second, and so on.
fn values_by_call(seed: Int) -> List<F64> {
  var rng = random.new(seed), calls = 0
  ranking = Ranking.of_yes_no(five_species(), _ => {
    calls += 1
    F64(calls - 1)
  }, edit rng, samples: 6)

  expect ranking.observed == 0.0
  ranking.values
}

test "the values are in the chain's order, though the run backward is made first" {
  expect values_by_call(2027) == [3.0, 2.0, 1.0, 4.0, 5.0, 6.0]
  expect values_by_call(1) == [4.0, 3.0, 2.0, 1.0, 5.0, 6.0]
  expect values_by_call(2) == [1.0, 2.0, 3.0, 4.0, 5.0, 6.0]
}

test "totals are ranked among a chain's samples, at the spacing and the warm-up given" {
  spacing: Spacing? = each(none, 1, 7)
  warm_up: Size? = each(none, 0, 33)
  totals = YesNoTable.new(diagonal(10)).totals
  var rng = random.new(25), twin = random.new(25)
  ranking = Ranking.of_yes_no_totals(totals, 5.0, places_of_yeses, edit rng, 6, spacing, warm_up)
  expect ranking.origin == :chain(spacing else 50) and ranking.observed == 5.0

  chain = Chain.new(YesNoTable.with_totals(totals), spacing, warm_up)
  expect ranking.values == next_values(chain, 6, edit twin)
}

test "a ranking from totals has forgotten the table that was built for it" {
  totals = Totals.new([3, 2, 2, 1], [2, 2, 1, 3])
  possible =
    tables_with(totals.rows, totals.columns, largest_cell: 1).map(cells => as_number(cells))
  var rng = random.new(26), seen = List.filled(possible.size, 0)
  for _ in 0..2000 {
    ranking = Ranking.of_yes_no_totals(totals, 0.0, table_number, edit rng, samples: 1, spacing: 1)
    seen[possible.find(ranking.values[0]) else panic("no table has this number")] += 1
  }

  expect fits(seen, possible.map(_ => 1.0 / F64(possible.size)))
}

test "an average value isn't remarkable among the totals of a staircase of 1,000 rows" {
  set_time_limit(120s)
  totals = YesNoTable.new(staircase(1000)).totals
  var rng = random.new(33)
  ranking = Ranking.of_yes_no_totals(totals, 250.0, found => F64(heads(found)), edit rng, 99)
  expect ranking.mean() is some(mean) and 244.0 < mean < 256.0
  expect 0.3 < ranking.p_high() < 0.75
}

test "the only table with its totals isn't remarkable" {
  only = YesNoTable.new([[1, 1], [1, 0]])
  var rng = random.new(27)
  for ranking in [
    Ranking.of_yes_no(only, table_number, edit rng, samples: 9, spacing: 5),
    Ranking.of_yes_no_totals(only.totals, table_number(only), table_number, edit rng, 9, 5, 5),
  ] {
    expect ranking.tied == 9 and ranking.p_two_sided() == 1.0 and ranking.origin == :chain(0)
  }
}

test "two species that avoid each other get the low p-value and effect size that a listing gives" {
  observed =
    YesNoTable.new([[1, 1, 1, 0, 0, 0], [0, 0, 0, 1, 1, 1], [1, 1, 0, 1, 0, 0], [0, 0, 1, 0, 1, 1]])

  possible = tables_with(observed.totals.rows, observed.totals.columns, largest_cell: 1)
  shared = possible.map(cells => List.filled_by(6, at => cells[0][at] * cells[1][at]).sum())
  tables = F64(possible.size)
  mean = F64(shared.sum()) / tables
  deviation = (F64(shared.sum(count => count * count)) / tables - mean * mean).sqrt()

  var rng = random.new(28)
  ranking = Ranking.of_yes_no(observed, found => F64(found.shared(0, 1)), edit rng, samples: 40_000)
  expect ranking.p_two_sided().is_near(2.0 * F64(shared.count(count => count == 0)) / tables, 0.02)
  expect ranking.effect_size() is some(size) and size.is_near(-mean / deviation, 0.05)
}

// A statistic that adds the cells up afresh, and is 1 if they have these totals.
fn matches(cells: [List<Int>], totals: Totals) -> F64 {
  if CountTable.new(cells).totals == totals { 1.0 } else { 0.0 }
}

test "a statistic only sees tables with the totals given" (height: u8, width: u8, seed: Int) {
  var rng = random.new(seed)
  cells = random_cells(height % 20, width, edit rng)
  totals = CountTable.new(cells).totals
  for ranking in [
    Ranking.of_counts(CountTable.new(cells), drawn => matches(drawn.cells, totals), edit rng, 3),
    Ranking.of_count_totals(totals, 1.0, drawn => matches(drawn.cells, totals), edit rng, 3),
    Ranking.of_yes_no(YesNoTable.new(cells), found => matches(found.cells(), totals), edit rng, 3),
    Ranking.of_yes_no_totals(totals, 1.0, found => matches(found.cells(), totals), edit rng, 3),
  ] {
    expect ranking.observed == 1.0 and ranking.values == [1.0, 1.0, 1.0]
  }
}

test "impossible totals can't be ranked" {
  var rng = random.new(16)
  expect Ranking.of_yes_no_totals(
    Totals.new([2, 0], [2, 0]),
    1.0,
    _ => 1.0,
    edit rng,
  ) fails Shortfall { rows: [0], .. }
}

fn refusal_of_nan(rows: [Int], columns: [Int]) -> Text {
  var rng = random.new(2027)
  _ = Ranking.of_yes_no_totals(Totals.new(rows, columns), F64.nan(), _ => 1.0, edit rng) catch e {
    return "{e}"
  }

  "accepted"
}

// Impossible totals are refused ahead of an observed value that isn't a number.
test refusal_of_nan {
  [2, 0], [2, 0] => "no yes-or-no table has these totals: row 0 needs 2 yeses, but the columns can supply only 1"
  [1, 1], [1, 1] => "the statistic isn't a number for some table with these totals"
}

// The share of two species's islands that have both, which is 0 / 0 if neither was found.
fn jaccard(found: YesNoTable, first: Int, second: Int) -> F64 {
  both = found.shared(first, second)
  F64(both) / F64(found.totals.rows[first] + found.totals.rows[second] - both)
}

test "an observed statistic that isn't a number is refused before any sampling" {
  observed = YesNoTable.new([[0, 0], [0, 0], [1, 0], [0, 1]])
  var rng = random.new(30), tables_seen = 0
  expect Ranking.of_yes_no(observed, found => {
    tables_seen += 1
    jaccard(found, 0, 1)
  }, edit rng) fails NotANumber {}

  expect tables_seen == 1
}

type RankingKind = counts | count_totals | yes_no | yes_no_totals

// A statistic that counts its calls, and is NaN on one of them. Call 0 is for the observed table.
type Spoiled { bad_call: Int, calls: Int = 0 }

fn Spoiled.value(edit self) -> F64 {
  value = if @calls == @bad_call { F64.nan() } else { F64(@calls) }
  @calls += 1
  value
}

fn Spoiled.rank(edit self, kind: RankingKind, samples: Size, edit rng: Rng) -> Ranking {
  cells = diagonal(3)
  totals = CountTable.new(cells).totals
  match kind {
    :counts => Ranking.of_counts(CountTable.new(cells), _ => @value(), edit rng, samples)
    :count_totals => Ranking.of_count_totals(totals, @value(), _ => @value(), edit rng, samples)
    :yes_no => Ranking.of_yes_no(YesNoTable.new(cells), _ => @value(), edit rng, samples)
    :yes_no_totals => Ranking.of_yes_no_totals(totals, @value(), _ => @value(), edit rng, samples)
  }
}

test "a ranking goes on until its statistic isn't a number, and no further" (
  samples: u8,
  bad_call: u8,
  seed: Int,
) {
  kind = each(RankingKind.all)
  var rng = random.new(seed), statistic = Spoiled { bad_call }
  if bad_call <= samples {
    expect statistic.rank(kind, samples, edit rng) fails NotANumber {}
  } else {
    expect statistic.rank(kind, samples, edit rng).values.size == samples
  }

  expect statistic.calls == 1 + Int(min(bad_call, samples))

  // A bad observed value doesn't even cost a warm-up.
  var unused = random.new(seed)
  if bad_call == 0 { expect rng.next() == unused.next() }
}

// Ranks [[1, 0], [0, 1]] by 100 plus its top left cell.
fn rank_corner(kind: RankingKind, tolerance: F64, edit rng: Rng) -> Ranking {
  counts = CountTable.new(diagonal(2))
  yeses = YesNoTable.new(diagonal(2))
  match kind {
    :counts => Ranking.of_counts(counts, count_corner, edit rng, 99, tolerance)
    :count_totals =>
      Ranking.of_count_totals(counts.totals, 101.0, count_corner, edit rng, 99, tolerance)
    :yes_no => Ranking.of_yes_no(yeses, yes_corner, edit rng, 99, tolerance: tolerance)
    :yes_no_totals =>
      Ranking.of_yes_no_totals(yeses.totals, 101.0, yes_corner, edit rng, 99, tolerance: tolerance)
  }
}

fn count_corner(counts: CountTable) -> F64 { 100.0 + first_cell(counts) }
fn yes_corner(found: YesNoTable) -> F64 { 100.0 + F64(heads(found)) }

test "every kind of ranking ties by the tolerance given, which changes no sample" (seed: Int) {
  kind = each(RankingKind.all)
  var rng = random.new(seed), twin = random.new(seed)
  wide = rank_corner(kind, 0.02, edit rng)
  expect wide.tied == 99 and wide.effect_size() is none

  narrow = rank_corner(kind, 0.005, edit twin)
  expect narrow.below == narrow.values.count(value => value == 100.0) and narrow.below > 0
  expect narrow.tied == narrow.values.count(value => value == 101.0) and narrow.above == 0
  expect narrow.values == wide.values and rng.next() == twin.next()
}

test "no kind of ranking accepts a tolerance that isn't from 0 up to 1" {
  kind = each(RankingKind.all)
  tolerance = each(-0.1, 1.0, F64.nan(), F64.infinity())
  expect Tolerance.of(tolerance) is none

  expect_panic(() => {
    var rng = random.new(37)
    _ = rank_corner(kind, tolerance, edit rng)
  })
}

data EmptyCorner {}

test "a statistic's own failure reaches the caller" {
  var rng = random.new(17)
  expect Ranking.of_counts(
    CountTable.new([[1, 0], [0, 1]]),
    counts => if counts.cells[0][0] == 0 { fail EmptyCorner {} } else { 1.0 },
    edit rng,
  ) fails EmptyCorner {}
}

data BadCall {}

fn fail_on(bad_call: Int, edit calls: Int) -> F64 {
  calls += 1
  if calls == bad_call { fail BadCall {} }
  0.0
}

// With this seed, `of_yes_no` makes its second call on the run backward, and its sixth on the run
// forward.
test "a yes-or-no ranking stops at its statistic's own failure" {
  call = each(2, 6)
  found = five_species()
  var rng = random.new(2027), calls = 0
  if each(true, false) {
    expect Ranking.of_yes_no(found, _ => fail_on(call, edit calls), edit rng, 6) fails BadCall {}
  } else {
    expect Ranking.of_yes_no_totals(
      found.totals,
      0.0,
      _ => fail_on(call, edit calls),
      edit rng,
      6,
    ) fails BadCall {}
  }

  expect calls == call
}

// Each row and column has one item, so every table has the same chi-square.
test "rounding doesn't break the ties of a large, sparse table" {
  set_time_limit(120s)
  ones = List.filled(700, 1)
  var rng = random.new(18)
  ranking = Ranking.of_count_totals(
    Totals.new(ones, ones),
    700.0 * 699.0,
    counts => counts.chi_square(),
    edit rng,
    samples: 3,
  )
  expect ranking.tied == 3
}
