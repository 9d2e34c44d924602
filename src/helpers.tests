import random { Rng }
import sim
import tasks
import ./counts { CountTable }
import ./yes_no { YesNoTable }

// The table in the README.
pub fn five_species() -> YesNoTable {
  YesNoTable.new([
    [1, 1, 1, 1, 0, 0, 0, 0],
    [0, 0, 0, 0, 1, 1, 1, 1],
    [1, 0, 1, 0, 1, 1, 0, 0],
    [0, 1, 1, 0, 0, 1, 0, 1],
    [1, 0, 0, 1, 1, 0, 1, 0],
  ])
}

pub fn three_by_three() -> CountTable { CountTable.new([[18, 6, 5], [9, 14, 13], [8, 12, 19]]) }

// Expects the call to panic, as one does when an argument doesn't fit its type.
pub fn expect_panic<E: Copy>(call: concurrent fn() fails E) {
  sim.allow_panics(1)
  expect tasks.isolated(f: call) fails tasks.StopReport { .. }
}

// Says whether outcomes were seen about as often as their chances predict, by a chi-square test
// that a fair sampler fails about once in a million seeds. The rare outcomes are judged as one.
pub fn fits(seen: [Int], chances: [F64]) -> Bool {
  require seen.size == chances.size

  draws = F64(seen.sum())
  var distance = 0.0, groups = 0.0, rare_excess = 0.0, rare_expected = 0.0
  for at, chance in chances {
    expected = draws * chance
    excess = F64(seen[at]) - expected
    if expected >= 10.0 {
      distance += excess * excess / expected
      groups += 1.0
    } else {
      rare_excess += excess
      rare_expected += expected
    }
  }

  distance += rare_excess * rare_excess / max(rare_expected, 10.0)

  // This is Wilson and Hilferty's approximation, at 4.75 standard deviations.
  spread = 2.0 / (9.0 * groups)
  distance <= groups * (1.0 - spread + 4.75 * spread.sqrt()).powi(3)
}

expect fits([5040, 4960], [0.5, 0.5])
expect not fits([5300, 4700], [0.5, 0.5])
expect not fits([4980, 4980, 40], [0.5, 0.5, 0.0])

// Lists every table that has these totals and no cell above `largest_cell`, by trying them all.
pub fn tables_with(rows: [Int], columns: [Int], largest_cell: Int) -> List<List<List<Int>>> {
  if rows.is_empty() {
    return if columns.all(left => left == 0) { [[]] } else { [] }
  }

  var tables = List<List<List<Int>>>()
  for row in rows_with(rows[0], columns.map(left => min(left, largest_cell))) {
    left = List.filled_by(columns.size, column => columns[column] - row[column])
    for rest in tables_with(rows[1..], left, largest_cell) { tables.push([row] + rest) }
  }

  tables
}

fn rows_with(total: Int, limits: [Int]) -> List<List<Int>> {
  if limits.is_empty() {
    return if total == 0 { [[]] } else { [] }
  }

  var rows = List<List<Int>>()
  for cell in 0..=min(total, limits[0]) {
    for rest in rows_with(total - cell, limits[1..]) { rows.push([cell] + rest) }
  }

  rows
}

// These counts are OEIS A000681 and A001499.
expect tables_with([2, 2, 2, 2], [2, 2, 2, 2], 2).size == 282
expect tables_with([2, 2, 2, 2], [2, 2, 2, 2], 1).size == 90

// Lists every list of `size` numbers from 0 to `most` that adds up to `total`.
pub fn splits_of(total: Int, size: Size, most: Int) -> List<List<Int>> {
  rows_with(total, List.filled(size, most))
}

// Makes yes-or-no cells whose rows and columns range from nearly empty to nearly full.
pub fn random_cells(height: Size, width: Size, edit rng: Rng) -> List<List<Int>> {
  richness = List.filled_by(width, _ => rng.float())
  List.filled_by(height, _ => {
    commonness = 2.0 * rng.float()
    richness.map(chance => Int(rng.chance(chance * commonness)))
  })
}

// Makes square cells in which each row has a column to itself.
pub fn diagonal(size: Size) -> List<List<Int>> {
  List.filled_by(size, row => List.filled_by(size, column => Int(row == column)))
}

// Makes square cells in which each row has the columns of the row above, and one more.
pub fn nested(size: Size) -> List<List<Int>> {
  List.filled_by(size, row => List.filled_by(size, column => Int(column <= row)))
}

// Makes nearly nested cells. Each pair of rows has all the columns of the pairs above it, so a row
// can only trade with its partner, and each cell on the diagonal is a fair coin.
pub fn staircase(size: Size) -> List<List<Int>> {
  List.filled_by(size, row => List.filled_by(size, column => {
    Int(column / 2 < row / 2 or column == row)
  }))
}

// Adds ten sets of identical rows to a staircase of 20. They're the same in every table with these
// totals, so it still has ten fair coins, but they take nearly all the trades.
pub fn crowded_staircase(copies: Size) -> YesNoTable {
  var cells = staircase(20)
  for width in 2..=20 by 2 {
    cells.grow_by(copies, List.filled_by(20, column => Int(column < width)))
  }

  YesNoTable.new(cells)
}

// The places on a staircase's diagonal whose cells are independent coins, one for each step.
pub fn coins(size: Size) -> List<Int> { List.filled_by(size / 2, step => 2 * step) }

// How many of its coins are a yes, in a table with a staircase's totals.
pub fn heads(found: YesNoTable) -> Int {
  coins(found.totals.columns.size).count(at => found.has(at, at))
}

// The logarithm of the product of these numbers' factorials.
pub fn ln_factorials(numbers: [Int]) -> F64 {
  var sum = 0.0
  for number in numbers { sum += F64(number + 1).ln_gamma() }
  sum
}
