import math
import random
import /slow/rare_rows { twins_among_rare_species }
import ./helpers { expect_panic, five_species, random_cells, three_by_three }
import ./ranking { Ranking }
import ./totals { Totals }

fn positions_of(items: [Item]) -> List<Position> { items.map(item => item.position) }

test "a yes-or-no scan has every pair, in order of position" {
  var rng = random.new(2027)
  scan = Scan.of_yes_no(five_species(), edit rng)
  expect positions_of(scan.items)
    == [(0, 1), (0, 2), (0, 3), (0, 4), (1, 2), (1, 3), (1, 4), (2, 3), (2, 4), (3, 4)]
  expect scan.samples == 9999 and scan.origin == :chain(25)
  expect "{scan}" == "10 items among 9,999 samples (from a chain, 25 trades apart)"

  pair = scan.items[0]
  expect (pair.number, pair.below, pair.tied, pair.above) == (0, 0, 550, 9449)
}

test "a scan of counts has every cell, in order of position" {
  var rng = random.new(40)
  scan = Scan.of_counts(CountTable.new([[1, 2, 3], [4, 5, 6]]), edit rng)
  expect positions_of(scan.items) == [(0, 0), (0, 1), (0, 2), (1, 0), (1, 1), (1, 2)]
  expect scan.items.map(item => item.number) == [1, 2, 3, 4, 5, 6]
  expect "{scan}" == "6 items among 9,999 samples (drawn independently)"
}

fn are_near(found: F64?, expected: F64?) -> Bool {
  if found is some(a) and expected is some(b) { a.is_near(b, 1e-9) } else { found == expected }
}

fn expect_ranked_alike(item: Item, alone: Ranking) {
  expect F64(item.number) == alone.observed
  expect (item.below, item.tied, item.above) == (alone.below, alone.tied, alone.above)
  expect item.p_low() == alone.p_low() and item.p_high() == alone.p_high()
  expect item.p_two_sided() == alone.p_two_sided()
  expect are_near(item.mean(), alone.mean()) and are_near(item.effect_size(), alone.effect_size())
}

test "a pair gets what ranking it alone gives" (height: u8, width: u8, samples: u8, seed: Int) {
  spacing: Spacing? = each(none, 1)
  var rng = random.new(seed)
  observed = YesNoTable.new(random_cells(height % 7, width % 80, edit rng))
  before = copy rng
  scan = Scan.of_yes_no(observed, edit rng, samples % 30, spacing)
  for item in scan.items {
    (first, second) = item.position
    var twin = copy before
    expect_ranked_alike(
      item,
      Ranking.of_yes_no(observed, found => { F64(found.shared(first, second)) }, edit twin, samples
        % 30, spacing),
    )
  }

  var twin = copy before
  ranking = Ranking.of_yes_no(observed, found => found.c_score(), edit twin, samples % 30, spacing)
  expect scan.samples == ranking.values.size and scan.origin == ranking.origin
  expect rng.next() == twin.next()
}

fn random_counts(height: Size, width: Size, most: Int, edit rng: Rng) -> CountTable {
  CountTable.new(List.filled_by(height, _ => List.filled_by(width, _ => rng.below(most + 1))))
}

test "a cell gets what ranking it alone gives" (height: u8, width: u8, samples: u8, seed: Int) {
  var rng = random.new(seed)
  observed = random_counts(height % 4, width % 5, each(2, 1000), edit rng)
  before = copy rng
  scan = Scan.of_counts(observed, edit rng, samples % 30)
  for item in scan.items {
    (row, column) = item.position
    var twin = copy before
    expect_ranked_alike(
      item,
      Ranking.of_counts(observed, drawn => { F64(drawn.cells[row][column]) }, edit twin, samples
        % 30),
    )
  }

  var twin = copy before
  ranking = Ranking.of_counts(observed, drawn => drawn.chi_square(), edit twin, samples % 30)
  expect scan.samples == ranking.values.size and scan.origin == ranking.origin
  expect rng.next() == twin.next()
}

// The first row fixes the second, so each cell of the second is ranked as a small one is.
test "counts that are too large for a float are compared exactly" {
  huge = Int.max_value() / 2 - 10
  var rng = random.new(41)
  scan = Scan.of_counts(CountTable.new([[5, 1], [huge, huge + 4]]), edit rng, samples: 999)
  small = scan.items[0]
  large = scan.items[2]
  expect small.below > 0 and small.tied > 0 and small.above > 0
  expect (large.below, large.tied, large.above) == (small.above, small.tied, small.below)
  expect small.effect_size() is some(size) and are_near(large.effect_size(), -size)
}

test "the only table with its totals is every sample of its scan, whatever the spacing" {
  var rng = random.new(2027)
  scan = Scan.of_yes_no(YesNoTable.new([[1, 1, 1], [1, 1, 0], [1, 0, 0]]), edit rng, 9, spacing: 7)
  expect "{scan}" == "3 items among 9 samples (from a chain, 0 trades apart)"
  expect scan.items.map(pair => (pair.number, pair.tied)) == [(2, 9), (1, 9), (1, 9)]
}

test "a scan may have no items" {
  var rng = random.new(42)
  for scan in [
    Scan.of_yes_no(YesNoTable.new([[1, 0, 1]]), edit rng),
    Scan.of_yes_no(YesNoTable.new([]), edit rng),
    Scan.of_counts(CountTable.new([[], []]), edit rng),
    Scan.of_yes_no(five_species(), edit rng, samples: 9, items: []),
  ] {
    expect scan.items.is_empty() and Side.all.all(side => scan.findings(side, 1.0).is_empty())
  }
}

test "listed items are scanned in the order given, and a pair may be either way round" {
  var rng = random.new(2027)
  scan = Scan.of_yes_no(five_species(), edit rng, items: [(0, 2), (1, 0)])
  expect positions_of(scan.items) == [(0, 2), (0, 1)]
  pair = scan.items[1]
  expect (pair.number, pair.below, pair.tied, pair.above) == (0, 0, 550, 9449)

  cells = Scan.of_counts(three_by_three(), edit rng, 9, [(2, 2), (0, 1), (1, 0)]).items
  expect positions_of(cells) == [(2, 2), (0, 1), (1, 0)]
  expect cells.map(cell => cell.number) == [19, 6, 9]
}

test "an empty list gives no items, and uses the random numbers as a ranking does" {
  var rng = random.new(43), twin = random.new(43)
  expect Scan.of_yes_no(five_species(), edit rng, samples: 9, items: []).items.is_empty()
  expect Scan.of_counts(three_by_three(), edit rng, samples: 9, items: []).items.is_empty()

  _ = Ranking.of_yes_no(five_species(), _ => 0.0, edit twin, samples: 9)
  _ = Ranking.of_counts(three_by_three(), _ => 0.0, edit twin, samples: 9)
  expect rng.next() == twin.next()
}

// Returns the scan's refusal, and checks that it left the random numbers untouched.
fn refusal_of<E: Shown>(scan: fn(edit Rng) -> Scan fails E) -> Text {
  var rng = random.new(44), unused = random.new(44)
  _ = scan(edit rng) catch e {
    expect rng.next() == unused.next()
    return "{e}"
  }

  "accepted"
}

fn pairs_refusal(items: [(Int, Int)]) -> Text {
  refusal_of((edit rng) => Scan.of_yes_no(five_species(), edit rng, items: items))
}

test pairs_refusal {
  [(0, 1), (2, 2)]         => "entry 1 of the list, (2, 2), pairs a row with itself"
  [(0, 5)]                 => "entry 0 of the list, (0, 5), is outside the table"
  [(5, 0)]                 => "entry 0 of the list, (5, 0), is outside the table"
  [(-1, 0)]                => "entry 0 of the list, (-1, 0), is outside the table"
  [(5, 5)]                 => "entry 0 of the list, (5, 5), is outside the table"
  [(0, 1), (1, 0)]         => "entry 1 of the list, (1, 0), repeats an earlier item"
  [(3, 4), (3, 4), (9, 0)] => "entry 1 of the list, (3, 4), repeats an earlier item"
  [(4, 0), (0, 3)]         => "accepted"
}

fn cells_refusal(items: [(Int, Int)]) -> Text {
  refusal_of((edit rng) => Scan.of_counts(three_by_three(), edit rng, items: items))
}

test cells_refusal {
  [(0, 1), (1, 0), (2, 2)] => "accepted"
  [(0, 3)]                 => "entry 0 of the list, (0, 3), is outside the table"
  [(3, 0)]                 => "entry 0 of the list, (3, 0), is outside the table"
  [(0, -1), (-1, 0)]       => "entry 0 of the list, (0, -1), is outside the table"
  [(1, 1), (1, 1)]         => "entry 1 of the list, (1, 1), repeats an earlier item"
}

test "a cell's row and column each have their own limit" {
  wide = CountTable.new([[1, 2, 3], [4, 5, 6]])
  var rng = random.new(46)
  expect Scan.of_counts(wide, edit rng, 9, [(1, 2)]).items[0].number == 6
  expect Scan.of_counts(wide, edit rng, 9, [(2, 1)]) fails ItemError {
    at: 0,
    entry: (2, 1),
    problem: :outside_table,
  }
}

// In 41.4% of the 869,590 tables with these totals, some pair shares nothing.
test "a pair that shares nothing isn't remarkable among ten pairs" {
  var rng = random.new(2027)
  scan = Scan.of_yes_no(five_species(), edit rng)
  expect scan.items[0].adjusted_low().is_near(0.414, 0.025)
  expect scan.items[9].adjusted_low().is_near(0.414, 0.025)
  expect scan.findings(:low, 0.05).is_empty()
  expect positions_of(scan.findings(:low, 0.5)).sorted() == [(0, 1), (3, 4)]
}

test "only the listed items count against each other" {
  var rng = random.new(2027), twin = random.new(2027)
  alone = Scan.of_yes_no(five_species(), edit rng, items: [(1, 0)]).items
  expect positions_of(alone) == [(0, 1)]
  expect (alone[0].below, alone[0].tied, alone[0].above) == (0, 550, 9449)
  expect alone[0].adjusted_low() == 0.0551 and alone[0].p_low() == 0.0551

  two = Scan.of_yes_no(five_species(), edit twin, items: [(0, 2), (0, 1)]).items
  expect two[1].adjusted_low().is_near(0.102, 0.015)
}

test "each of the tea taster's cells has a rival in the opposite result" {
  var rng = random.new(47)
  cell = Scan.of_counts(CountTable.new([[3, 1], [1, 3]]), edit rng).items[0]
  expect cell.p_high().is_near(17.0 / 70.0, 0.02)
  expect cell.adjusted_high().is_near(34.0 / 70.0, 0.04)
  expect cell.adjusted_two_sided().is_near(34.0 / 70.0, 0.04)
}

// A slow model of the adjusted p-values, from the four steps in README.md. It keeps every number.
data ModelItem { totals: (Int, Int), numbers: List<F64> }  // The observed number comes first.
data Score { rarity: F64, distance: F64 }

// `sign` is 1 for the low side, and -1 for the high side.
fn score_in(pool: [F64], items: Int, number: F64, sign: F64) -> Score {
  size = F64(pool.size)
  mean = math.sum(pool) / size
  variance = math.sum_of(pool, other => (other - mean).powi(2)) / size
  Score {
    rarity: (F64(pool.count(other => sign * other <= sign * number)) / F64(items)).ceil(),
    distance: if variance == 0.0 { 0.0 } else { sign * (mean - number) / variance.sqrt() },
  }
}

fn is_as_extreme(one: Score, other: Score) -> Bool {
  margin = 1e-10 * other.distance.abs()
  one.rarity < other.rarity
    or (one.rarity == other.rarity and one.distance >= other.distance - margin)
}

// Returns each item's share of the tables, where each number takes the most extreme of these sides.
fn model_shares(items: [ModelItem], signs: [F64]) -> List<F64> {
  scores = items.map(item => {
    (one, other) = item.totals
    alike = items.filter(peer => peer.totals == (one, other) or peer.totals == (other, one))
    pool = alike.flat_map(peer => peer.numbers)
    item.numbers.map(number => {
      sides = signs.map(sign => score_in(pool, alike.size, number, sign))
      if is_as_extreme(sides[0], sides[sides.size - 1]) { sides[0] } else { sides[1] }
    })
  })

  scores.map(own => {
    tables = List.filled_by(own.size, at => at)
    rivals = tables.count(at => scores.any(other => is_as_extreme(other[at], own[0])))
    F64(rivals) / F64(tables.size)
  })
}

fn expect_as_modeled(scan: Scan, model: [ModelItem]) {
  expect scan.items.map(item => item.adjusted_low()) == model_shares(model, [1.0])
  expect scan.items.map(item => item.adjusted_high()) == model_shares(model, [-1.0])
  for at, share in model_shares(model, [1.0, -1.0]) {
    expect scan.items[at].adjusted_two_sided() == max(share, scan.items[at].p_two_sided())
  }
}

// Half of the time this is every item, and otherwise some of them in any order.
fn random_list(everything: Scan, edit rng: Rng) -> List<Position> {
  var positions = positions_of(everything.items)
  if rng.chance(0.5) { return positions }
  rng.shuffle(edit positions)
  positions[..rng.below(positions.size + 1)]
}

test "pairs get the adjusted p-values that the model gives" (seed: Int) {
  spacing: Spacing? = each(none, 1)
  var rng = random.new(seed)
  observed = YesNoTable.new(random_cells(rng.below(8), rng.below(14), edit rng))
  pairs = random_list(Scan.of_yes_no(observed, edit rng, 0), edit rng)
  samples = rng.below(30)
  model = pairs.map(((first, second)) => {
    var twin = copy rng
    alone = Ranking.of_yes_no(observed, found => {
      F64(found.shared(first, second))
    }, edit twin, samples, spacing)

    totals = (observed.totals.rows[first], observed.totals.rows[second])
    ModelItem { totals, numbers: [alone.observed] + alone.values }
  })

  expect_as_modeled(Scan.of_yes_no(observed, edit rng, samples, spacing, pairs), model)
}

test "cells get the adjusted p-values that the model gives" (seed: Int) {
  var rng = random.new(seed)
  observed = random_counts(rng.below(5), rng.below(5), each(2, 9, 10_000), edit rng)
  cells = random_list(Scan.of_counts(observed, edit rng, 0), edit rng)
  samples = rng.below(30)
  model = cells.map(((row, column)) => {
    var twin = copy rng
    alone = Ranking.of_counts(observed, drawn => F64(drawn.cells[row][column]), edit twin, samples)
    totals = (observed.totals.rows[row], observed.totals.columns[column])
    ModelItem { totals, numbers: [alone.observed] + alone.values }
  })

  expect_as_modeled(Scan.of_counts(observed, edit rng, samples, cells), model)
}

test "one cell stands out, and another only does if the rest are ignored" {
  var rng = random.new(48)
  scan = Scan.of_counts(three_by_three(), edit rng)
  expect scan.origin == :independent
  expect positions_of(scan.findings(:two_sided, 0.05)) == [(0, 0)]
  expect scan.items[2].p_two_sided() < 0.035 and 0.06 < scan.items[2].adjusted_two_sided() < 0.14
}

// slow/rare_rows.sh finds the pair with more samples.
test "rare rows can hide a pair that no sample comes near, and its results show that" {
  set_time_limit(300s)
  var rng = random.new(2027)
  scan = Scan.of_yes_no(twins_among_rare_species(), edit rng)
  pair = scan.items[0]
  expect (pair.tied, pair.above, pair.p_high(), pair.adjusted_high()) == (0, 0, 0.0001, 0.1305)
  expect pair.effect_size() is some(size) and size.round() == 16.0
  expect scan.findings(:high, 0.05).is_empty()
}

test "rare rows don't hide a pair that's listed alone" {
  set_time_limit(300s)
  var rng = random.new(2027)
  scan = Scan.of_yes_no(twins_among_rare_species(), edit rng, items: [(0, 1)])
  expect scan.items[0].adjusted_high() == 0.0001
}

test "with no samples, nothing is remarkable" {
  var rng = random.new(49)
  for scan in [
    Scan.of_yes_no(five_species(), edit rng, samples: 0),
    Scan.of_counts(three_by_three(), edit rng, samples: 0),
    Scan.of_yes_no(five_species(), edit rng, samples: 0, items: [(4, 3), (0, 2), (1, 0)]),
  ] {
    expect scan.items.all(item => item.mean() is none and item.effect_size() is none)
    for side in Side.all {
      expect scan.items.all(item => item.own(side) == 1.0 and item.adjusted(side) == 1.0)
      expect positions_of(scan.findings(side, 1.0)) == positions_of(scan.items).sorted()
      expect scan.findings(side, 0.999).is_empty()
    }
  }
}

// What the findings are ordered by.
fn order_on(side: Side, item: Item) -> (F64, F64, Position) {
  match side {
    :low => (item.adjusted_low(), item.p_low(), item.position)
    :high => (item.adjusted_high(), item.p_high(), item.position)
    :two_sided => (item.adjusted_two_sided(), item.p_two_sided(), item.position)
  }
}

test "the findings are the items at or under the level, in order" (seed: Int) {
  side = each(Side.all)
  var rng = random.new(seed)
  observed = random_counts(4, 4, 9, edit rng)
  cells = random_list(Scan.of_counts(observed, edit rng, 0), edit rng)
  scan = Scan.of_counts(observed, edit rng, 19, cells)
  for twentieths in 1..=20 {
    level = F64(twentieths) / 20.0
    expected = scan.items.map(item => order_on(side, item)).filter(order => order.0 <= level)
    expect scan.findings(side, level).map(item => order_on(side, item)) == expected.sorted()
  }
}

test "a level that isn't above 0 and at most 1 isn't accepted" {
  level = each(0.0, 1.5, F64.nan(), -0.05)
  expect Level.of(level) is none

  expect_panic(() => {
    var rng = random.new(50)
    _ = Scan.of_counts(three_by_three(), edit rng, samples: 9).findings(:low, level)
  })
}

// Scans 2,000 random tables, and counts those with any finding at 0.05 on each side.
fn false_alarms(scan_random_table: fn() -> Scan) -> List<Int> {
  var alarms = List.filled(Side.all.size, 0)
  for _ in 0..2000 {
    scan = scan_random_table()
    for at, side in Side.all { alarms[at] += Int(not scan.findings(side, 0.05).is_empty()) }
  }

  alarms
}

test "random yes-or-no tables seldom have a finding, even if the chain barely moves" {
  set_time_limit(120s)
  spacing: Spacing? = each(1, none)
  var rng = random.new(51)
  alarms = false_alarms(() => {
    cells = List.filled_by(8, _ => List.filled_by(12, _ => rng.below(2)))
    Scan.of_yes_no(YesNoTable.new(cells), edit rng, samples: 99, spacing)
  })

  expect alarms.all(count => count <= 130)
}

test "random tables of counts seldom have a finding" {
  set_time_limit(120s)
  totals = Totals.new([30, 20, 10, 5], [30, 20, 10, 5])
  var rng = random.new(52)
  alarms = false_alarms(() => Scan.of_counts(CountTable.draw(totals, edit rng).table, edit rng, 99))
  expect alarms.all(count => count <= 130)
}
