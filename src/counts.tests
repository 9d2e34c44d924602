import random
import ./helpers { fits, ln_factorials, tables_with }

test "a table knows its totals" {
  counts = CountTable.new([[1, 0, 5], [2, 0, 7]])
  expect counts.cells[1][2] == 7
  expect counts.totals == Totals.new([6, 9], [3, 0, 12])
}

test "a table may be empty" {
  expect CountTable.new([]).totals == Totals.new([], [])
  expect CountTable.new([[], []]).totals == Totals.new([0, 0], [])
}

test "cells that aren't a table of counts are refused, with the place" {
  expect CountTable.new([[1, 2], [3, 4], [5]]) fails :uneven_row(2)
  expect CountTable.new([[1, 2], [-3, 4]]) fails :negative_cell(1, 0)
}

test "a row's length is refused ahead of its negative cell" {
  expect CountTable.new([[1, 0], [-2]]) fails :uneven_row(1)
}

test "the cells may add up to any Int, but no more" {
  most = Int.max_value()
  expect CountTable.new([[most - 1, 0], [0, 1]]).totals.grand_total == most
  expect CountTable.new([[most, 1]]) fails :too_large
  expect CountTable.new([[most], [1]]) fails :too_large
  expect CountTable.new([[most, 0], [0, 1]]) fails :too_large
}

// Fisher's formula, for the chance that shuffling the labels gives these cells.
fn chance_of(cells: [List<Int>], totals: Totals) -> F64 {
  ways = ln_factorials(totals.rows) + ln_factorials(totals.columns)
  (ways - ln_factorials([totals.grand_total]) - ln_factorials(cells.flat_map(row => row))).exp()
}

test "each table is drawn as often as Fisher's formula says" {
  totals = each(
    Totals.new([3, 2, 4], [2, 4, 3]),
    Totals.new([2, 0, 5, 1], [4, 0, 1, 3]),
    Totals.new([30, 25], [20, 16, 19]),
  )
  possible = tables_with(totals.rows, totals.columns, largest_cell: totals.grand_total)
  var rng = random.new(4), seen = Map.of(possible, cells => (cells, 0))
  for _ in 0..40_000 {
    seen.increment(CountTable.draw(totals, edit rng).table.cells)
  }

  expect seen.size == possible.size
  expect fits(seen.values(), possible.map(cells => chance_of(cells, totals)))
}

test "the cells of a large table have the mean and the spread that shuffling gives" {
  set_time_limit(120s)
  (height, width) = each((100, 100), (700, 6), (6, 700))
  totals = CountTable.new(
    List.filled_by(height, row => List.filled_by(width, column => (1 + row % 3) * (1 + column % 5)))
  ).totals
  draws = 100
  var rng = random.new(23), seen = List.filled(height * width, 0), mean_chi_square = 0.0
  for _ in 0..draws {
    drawn = CountTable.draw(totals, edit rng).table
    for at, cell in drawn.cells.flat_map(row => row) { seen[at] += cell }
    mean_chi_square += drawn.chi_square() / F64(draws)
  }

  items = F64(totals.grand_total)
  expect fits(
    seen,
    totals.rows.flat_map(row => totals.columns.map(column => F64(row * column) / (items * items))),
  )

  // This mean is exact, and the margin is five standard errors.
  freedom = F64((height - 1) * (width - 1))
  expect mean_chi_square.is_near(
    freedom * items / (items - 1.0),
    5.0 * (2.0 * freedom / F64(draws)).sqrt(),
  )
}

test "a draw keeps the totals, and says that it's independent" (
  rows: List<[u32; 4]>,
  shift: u8,
  seed: Int,
) {
  given = CountTable.new(rows.first_items(8).map(row => row.map(cell => Int(cell) << (shift % 26))))
  var rng = random.new(seed)
  sample = CountTable.draw(given.totals, edit rng)
  expect CountTable.new(sample.table.cells).totals == given.totals
  expect sample.origin == :independent
}

test "the largest totals can be drawn" {
  third = Int.max_value() / 3
  totals = Totals.new([third, third, third + 1], [Int.max_value() - 20, 19, 1])
  var rng = random.new(5)
  expect CountTable.new(CountTable.draw(totals, edit rng).table.cells).totals == totals
}

test "a draw keeps the shape of an empty table" {
  var rng = random.new(6)
  expect CountTable.draw(Totals.new([0, 0], []), edit rng).table.cells == [[], []]
  expect CountTable.draw(Totals.new([], [0]), edit rng).table.totals.columns == [0]
}

test "the same random numbers give the same table" {
  totals = Totals.new([300, 500, 200], [100, 450, 450])
  var rng = random.new(7), twin = random.new(7)
  first = CountTable.draw(totals, edit rng).table
  expect CountTable.draw(totals, edit twin).table == first
  expect CountTable.draw(totals, edit rng).table != first
}

test "chi-square matches cases worked by hand" {
  expect CountTable.new([[3, 1], [1, 3]]).chi_square() == 2.0
  expect CountTable.new([[10, 0, 20], [0, 0, 0], [30, 0, 40]])
    .chi_square()
    .is_near(50.0 / 63.0, 1e-14)
  expect CountTable.new([[1, 2], [1 << 60, 1 << 61]]).chi_square() == 0.0
  expect CountTable.new([[0, 0]]).chi_square() == 0.0
}
