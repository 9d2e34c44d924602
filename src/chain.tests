import random
import ./helpers {
  coins, crowded_staircase, diagonal, fits, heads, ln_factorials, nested, random_cells, splits_of,
  staircase, tables_with,
}

// Fairness: a chain keeps the totals, reaches every table that has them, and favors none.

test "samples keep the totals, and repeat with the random numbers" (
  height: u8,
  width: u8,
  seed: Int,
) {
  var rng = random.new(seed)
  start = YesNoTable.new(random_cells(height % 20, width, edit rng))
  var chain = Chain.new(start, warm_up: 10)
  var twin = Chain.new(start, warm_up: 10)
  var twin_rng = copy rng
  for _ in 0..3 {
    sample = chain.next(edit rng)
    expect YesNoTable.new(sample.table.cells()).totals == start.totals
    expect twin.next(edit twin_rng).table == sample.table
  }
}

test "a chain visits every table equally often" {
  totals = each(
    // Chains that skip the trades that change nothing are known to be biased on these totals.
    Totals.new([1, 2, 1], [1, 2, 1]),
    Totals.new([1, 1], [1, 1]),
    Totals.new([3, 2, 2, 1], [2, 2, 1, 3]),
    Totals.new([5, 1, 3, 2, 4, 2], [6, 0, 3, 3, 2, 3]),
    // Here some pairs of rows trade more often than others.
    Totals.new([3, 1, 4, 2], [2, 2, 2, 2, 2]),
  )

  possible = tables_with(totals.rows, totals.columns, largest_cell: 1)
  var chain = Chain.new(YesNoTable.with_totals(totals), spacing: 40), rng = random.new(9)
  var seen = Map.of(possible, cells => (cells, 0))
  for _ in 0..10_000 { seen.increment(chain.next(edit rng).table.cells()) }
  expect seen.size == possible.size and seen.values().all(times => times > 0)
  expect fits(seen.values(), possible.map(_ => 1.0 / F64(possible.size)))
}

// A table of 600 species on three islands. The even species live on one island, and the odd on two.
const species = 600
const half = species / 2
const islands: List<Int> = [200, 300, 400]

// For each island, the chance of each number of even species, if all tables are equally likely.
// The tables are too many to list, so this counts the ways to choose each even species's island,
// and the island that each odd one lacks.
fn chances_of_even_species() -> List<List<F64>> {
  var ways = List.filled(3, List.filled(half + 1, 0.0)), all_ways = 0.0
  for present in splits_of(half, 3, most: half) {
    absent = List.filled_by(3, island => present[island] + half - islands[island])
    if absent.any(count => count < 0) { continue }
    ln_ways = 2.0 * ln_factorials([half]) - ln_factorials(present) - ln_factorials(absent)
    for island, count in present { ways[island][count] += ln_ways.exp() }
    all_ways += ln_ways.exp()
  }

  ways.map(row => row.map(count => count / all_ways))
}

test "a chain is fair on a table of 600 rows, or of 600 columns" {
  set_time_limit(120s)
  is_tall = each(true, false)
  ranges = List.filled_by(species, at => 1 + at % 2)
  totals = if is_tall { Totals.new(ranges, islands) } else { Totals.new(islands, ranges) }
  samples = 1000
  var chain = Chain.new(YesNoTable.with_totals(totals)), rng = random.new(21)
  var evens_seen = List.filled(3, List.filled(half + 1, 0))
  var times_present = List.filled(3, List.filled(species, 0))
  for _ in 0..samples {
    found = chain.next(edit rng).table
    for island in 0..3 {
      var evens = 0
      for at in 0..species {
        is_present = if is_tall { found.has(at, island) } else { found.has(island, at) }
        times_present[island][at] += Int(is_present)
        evens += Int(is_present and at % 2 == 0)
      }

      evens_seen[island][evens] += 1
    }
  }

  for island, chances in chances_of_even_species() {
    expect fits(evens_seen[island], chances)

    // Species with the same total are alike, wherever they come in the table.
    var mean_evens = 0.0
    for count, chance in chances { mean_evens += F64(count) * chance }
    for at, times in times_present[island] {
      chance =
        (if at % 2 == 0 { mean_evens } else { F64(islands[island]) - mean_evens }) / F64(half)
      expect fits([times, samples - times], [chance, 1.0 - chance])
    }
  }
}

// Such a table is a shuffle of its rows, and if all of those are equally likely, the cycle that
// leads from a row back to itself has each length equally often.
test "a chain is fair on a large square table with one yes in each row and column" {
  set_time_limit(120s)
  size = 130
  var chain = Chain.new(YesNoTable.new(diagonal(size))), rng = random.new(29)
  var seen = List.filled(size, 0)
  for _ in 0..2000 {
    found = chain.next(edit rng).table
    var row = 0
    for steps in 0..size {
      var column = 0
      while not found.has(row, column) { column += 1 }
      row = column
      if row == 0 {
        seen[steps] += 1
        break
      }
    }
  }

  expect seen.sum() == 2000 and fits(seen, List.filled(size, 1.0 / F64(size)))
}

test "one trade picks each pair of rows equally often" {
  start = Chain.new(YesNoTable.new(diagonal(6)), spacing: 1, warm_up: 0)
  var rng = random.new(19), seen = Map<List<Int>, Int>()
  for _ in 0..20_000 {
    var chain = copy start
    found = chain.next(edit rng).table
    seen.increment(List.filled_by(6, row => row).filter(row => not found.has(row, row)))
  }

  // Half of the deals give each row its own column back.
  expect seen.size == 16 and seen.keys().all(moved => moved.size is 0 | 2)
  expect fits(
    seen.values(),
    seen.keys().map(moved => if moved.is_empty() { 0.5 } else { 0.5 / 15.0 }),
  )
}

test "no row or column stays put, whatever the table's size" {
  size = each(64, 66, 130, 5000)
  is_tall = each(true, false)
  (many, two) = (List.filled(size, 1), [size / 2, size / 2])
  start =
    YesNoTable.with_totals(if is_tall { Totals.new(many, two) } else { Totals.new(two, many) })
  var chain = Chain.new(start, warm_up: 0), rng = random.new(22), moved = Set<Int>()
  for _ in 0..35 {
    found = chain.next(edit rng).table
    for at in 0..size {
      (row, column) = if is_tall { (at, 0) } else { (0, at) }
      if found.has(row, column) != start.has(row, column) { moved.add(at) }
    }
  }

  expect moved.size == size
}

test "every row that differs between two small tables takes part in trades" {
  (height, width) = each((3, 3), (4, 3), (3, 4))
  for total in 0..=height * width {
    for rows in splits_of(total, height, most: width) {
      for columns in splits_of(total, width, most: height) {
        possible = tables_with(rows, columns, largest_cell: 1)
        first = possible.first() else continue
        chain = Chain.new(YesNoTable.new(first))
        for row, cells in first {
          if possible.any(other => other[row] != cells) {
            expect chain.pairing.rows.has(row) and chain.spacing > 0
          }
        }
      }
    }
  }
}

// Forgetting: the defaults leave no trace of the table that a chain began with.

test "the first sample has forgotten the table that the chain began with" {
  totals = Totals.new([3, 2, 2, 1], [2, 2, 1, 3])
  possible = tables_with(totals.rows, totals.columns, largest_cell: 1)
  start = Chain.new(YesNoTable.with_totals(totals), spacing: 1)
  var rng = random.new(10), seen = Map.of(possible, cells => (cells, 0))
  for _ in 0..3000 {
    var chain = copy start
    seen.increment(chain.next(edit rng).table.cells())
  }

  expect fits(seen.values(), possible.map(_ => 1.0 / F64(possible.size)))
}

test "a chain is fair on a nearly nested table, with the default warm-up" {
  set_time_limit(120s)
  size = 100
  start = Chain.new(YesNoTable.new(staircase(size)), spacing: 1)
  var rng = random.new(31), seen = 0
  for _ in 0..100 {
    var chain = copy start
    seen += heads(chain.next(edit rng).table)
  }

  expect fits([100 * coins(size).size - seen, seen], [0.5, 0.5])
}

// The new place of each row and each column of a square table.
data Shuffle { rows: List<Int>, columns: List<Int> }

fn Shuffle.in_order(size: Size) -> Shuffle {
  Shuffle { rows: List.filled_by(size, at => at), columns: List.filled_by(size, at => at) }
}

fn Shuffle.redraw(edit self, edit rng: Rng) {
  rng.shuffle(edit @rows)
  rng.shuffle(edit @columns)
}

fn Shuffle.arrange(self, cells: [List<Int>]) -> YesNoTable {
  var moved = copy cells
  for row, found in cells {
    for column, cell in found { moved[@rows[row]][@columns[column]] = cell }
  }

  YesNoTable.new(moved)
}

// Says whether this cell of the diagonal is a yes, in its new place.
fn Shuffle.has_diagonal(self, found: YesNoTable, at: Int) -> Bool {
  found.has(@rows[at], @columns[at])
}

test "first samples of a staircase of 200 rows average 50 heads, from any start and in any order" {
  set_time_limit(120s)
  is_shuffled = each(false, true)
  is_from_totals = each(true, false)
  var rng = random.new(32), shuffle = Shuffle.in_order(200), seen = 0
  if is_shuffled { shuffle.redraw(edit rng) }
  observed = shuffle.arrange(staircase(200))
  start = if is_from_totals { YesNoTable.with_totals(observed.totals) } else { observed }
  for _ in 0..200 {
    var chain = Chain.new(start)
    found = chain.next(edit rng).table
    seen += coins(200).count(at => shuffle.has_diagonal(found, at))
  }

  expect 48.5 < F64(seen) / 200.0 < 51.5
}

// Each step's rows have all the columns of the steps above, and one each of the step's own columns.
// So a fair table shuffles each step, and a shuffle leaves one row in place on average, with a
// variance of 1.
test "a default chain forgets any staircase, and each sample mostly forgets the last" (
  widest_step: u8,
  seed: Int,
) {
  set_time_limit(120s)
  var rng = random.new(seed), step_of = List<Int>(), steps = 0
  while step_of.size < 300 {
    step_of.grow_by(2 + rng.below(1 + widest_step % 8), steps)
    steps += 1
  }

  size = step_of.size
  var shuffle = Shuffle.in_order(size)
  shuffle.redraw(edit rng)
  start = shuffle.arrange(List.filled_by(size, row => List.filled_by(size, column => {
    Int(step_of[column] < step_of[row] or column == row)
  })))

  var chain = Chain.new(start)
  first = chain.next(edit rng).table
  in_place = List.filled_by(size, at => shuffle.has_diagonal(first, at)).count(is_yes => is_yes)
  expect F64(in_place - steps).abs() < 6.0 * F64(steps).sqrt()

  // Of the rows that an independent sample would move, over half do move.
  var last = copy first, moved = 0
  for _ in 0..10 {
    found = chain.next(edit rng).table
    for row in 0..size { moved += Int(has_moved(found, last, row)) }
    last = found
  }

  expect 2 * moved > 10 * (size - steps)
}

fn has_moved(after: YesNoTable, before: YesNoTable, row: Int) -> Bool {
  for column in 0..after.totals.columns.size {
    if after.has(row, column) != before.has(row, column) { return true }
  }

  false
}

// Forgetting, in the three kinds of table for which README.md says that the defaults are too short.

// The first step of the README's rule for a table that the defaults may not suit.
fn tenfold_chain(start: YesNoTable) -> Chain {
  spacing = 10 * Chain.new(start).spacing
  Chain.new(start, spacing, warm_up: 20 * spacing)
}

// Averages a statistic of the chain's first sample, over the seeds from 0 up to `seeds`.
fn mean_of_first_samples(start: Chain, seeds: Int, statistic: fn(YesNoTable) -> Int) -> F64 {
  var sum = 0
  for seed in 0..seeds {
    var chain = copy start, rng = random.new(seed)
    sum += statistic(chain.next(edit rng).table)
  }

  F64(sum) / F64(seeds)
}

test "a staircase among many identical rows is forgotten with ten times the defaults" {
  set_time_limit(300s)
  is_from_totals = each(false, true)
  observed = crowded_staircase(300)
  start = if is_from_totals { YesNoTable.with_totals(observed.totals) } else { observed }
  expect Chain.new(start).spacing == 13_600
  expect 4.3 < mean_of_first_samples(tenfold_chain(start), 50, heads) < 5.7
}

fn yeses_above_diagonal(found: YesNoTable) -> Int {
  var yeses = 0
  for row in 0..found.totals.rows.size {
    for column in row + 1..found.totals.columns.size { yeses += Int(found.has(row, column)) }
  }

  yeses
}

// A fair table has 447 yeses above its diagonal on average, with a standard deviation of 13.
test "a large nested table with one stray yes is forgotten with ten times the defaults" {
  set_time_limit(120s)
  var cells = nested(1000)
  cells[0][999] = 1
  start = YesNoTable.new(cells)
  expect Chain.new(start).spacing == 4995
  expect 437.0 < mean_of_first_samples(tenfold_chain(start), 20, yeses_above_diagonal) < 458.0
}

// Each of `size` species has the core's islands and one of its own. A widespread species has the
// core and `size` more, and a last species lacks the core, so that its columns aren't full.
fn is_in_core_table(row: Int, column: Int, size: Int) -> Bool {
  if row < size { return column < size or column == 2 * size + row }
  if row == size { column < 2 * size } else { column == 3 * size }
}

const core_size = 400

fn core_cells() -> List<List<Int>> {
  List.filled_by(core_size + 2, row => List.filled_by(3 * core_size + 1, column => {
    Int(is_in_core_table(row, column, core_size))
  }))
}

// The widespread species keeps about half of its own islands, with a standard deviation of 7.
fn expect_half_kept(is_on_island: fn(Int) -> Bool) {
  expect 170 < List.filled_by(core_size, at => core_size + at).count(is_on_island) < 230
}

// The core makes every row look free, so the defaults give the widespread species too few trades.
test "a widespread species among rows with a large core is forgotten with ten times the defaults" {
  set_time_limit(120s)
  var chain = tenfold_chain(YesNoTable.new(core_cells())), rng = random.new(34)
  found = chain.next(edit rng).table
  expect_half_kept(island => found.has(core_size, island))
}

test "the defaults forget that widespread species if it's a column, and the islands are rows" {
  set_time_limit(120s)
  cells = core_cells()
  swapped = List.filled_by(cells[0].size, at => cells.map(row => row[at]))
  var chain = Chain.new(YesNoTable.new(swapped)), rng = random.new(34)
  found = chain.next(edit rng).table
  expect_half_kept(island => found.has(island, core_size))
}

// Counting trades: how many a chain makes, and how many it says that it made.

test "a sample says how many trades led to it" {
  var chain = Chain.new(YesNoTable.new([[1, 0], [0, 1]]), spacing: 7, warm_up: 100)
  var rng = random.new(11)
  expect chain.next(edit rng).origin == :chain(107)
  expect "{chain.next(edit rng).origin}" == "from a chain, 7 trades apart"
}

test "a sample is as many single trades on as its origin says" {
  spacing: Spacing? = each(none, 1, 7, 1000)
  warm_up: Size? = each(none, 0, 5)
  start = YesNoTable.new(diagonal(30))
  var chain = Chain.new(start, spacing, warm_up), rng = random.new(20)
  var stepper = Chain.new(start, spacing: 1, warm_up: 0), twin_rng = random.new(20)

  // The default spacing is 5 trades a row, and the default warm-up is 20 times that.
  apart = spacing else 150
  for trades in [(warm_up else 3000) + apart, apart, apart] {
    sample = chain.next(edit rng)
    for _ in 0..trades { _ = stepper.advance(edit twin_rng) }

    expect sample.origin == :chain(trades) and sample.table == stepper.table
  }
}

test "a table whose rows can't trade is its own only sample" {
  only =
    each(YesNoTable.new([]), YesNoTable.new([[1, 0]]), YesNoTable.new([[1, 1], [1, 0], [0, 0]]))
  var chain = Chain.new(only, spacing: 5), rng = random.new(12)
  sample = chain.next(edit rng)
  expect sample.table == only and sample.origin == :chain(0)
}

test "no trades are wasted on species that only live where all the others do" {
  var cells = List<List<Int>>.filled(500, [1, 0, 0])
  cells.append([[1, 1, 0], [1, 0, 1]])
  chain = Chain.new(YesNoTable.new(cells))
  expect chain.pairing.rows == [500, 501] and chain.spacing == 10
}

test "no trades are wasted on species that live on every island that isn't empty" {
  chain = Chain.new(YesNoTable.new([[1, 1, 0], [1, 0, 0], [1, 1, 0], [0, 1, 0]]))
  expect chain.pairing.rows == [1, 3] and chain.spacing == 10
}

test "the default spacing grows when one row dwarfs the rest" {
  expect default_spacing([4, 5, 6]) == 15
  expect default_spacing([101] + List.filled(99, 1)) == 5100

  // The first row can trade 20 entries and each other row 1, so it's 10.5 times as free as the
  // average.
  dwarfed = [List.filled(20, 1) + List.filled(20, 0)] + diagonal(40)[20..]
  expect Chain.new(YesNoTable.new(dwarfed)).spacing == 21 * 11
}
