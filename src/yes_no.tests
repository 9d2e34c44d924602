import random
import ./helpers { random_cells, splits_of, tables_with }

test "a table knows its cells and its totals" {
  found = YesNoTable.new([[1, 0, 1], [0, 0, 1]])
  expect found.has(0, 2) and not found.has(1, 0)
  expect found.totals == Totals.new([2, 1], [1, 0, 2])
}

test "cells read back at any width" {
  width = each(0, 1, 63, 64, 65, 128, 200)
  cells = List.filled_by(3, row => List.filled_by(width, column => Int((row + column) % 3 != 1)))
  expect YesNoTable.new(cells).cells() == cells
}

test "cells that aren't a yes-or-no table are refused, with the place" {
  expect YesNoTable.new([[1, 0], [0, 2]]) fails :not_yes_or_no(1, 1)
  expect YesNoTable.new([[1, -1]]) fails :not_yes_or_no(0, 1)
  expect YesNoTable.new([[1, 0], [1]]) fails :uneven_row(1)
}

test "a cell that's neither 0 nor 1 is refused ahead of its row's length" {
  expect YesNoTable.new([[1, 0], [2]]) fails :not_yes_or_no(1, 0)
}

test "all small totals are either met or impossible" {
  (height, width) = each((3, 3), (4, 3), (2, 5))
  for total in 0..=height * width {
    for rows in splits_of(total, height, most: width) {
      for columns in splits_of(total, width, most: height) {
        possible = tables_with(rows, columns, largest_cell: 1)
        built = YesNoTable.with_totals(Totals.new(rows, columns)) catch Shortfall(_) {
          expect possible.is_empty()
          continue
        }

        expect possible.has(built.cells())
      }
    }
  }
}

test "the totals of any table can be met" (height: u8, width: u8, seed: Int) {
  var rng = random.new(seed)
  totals = YesNoTable.new(random_cells(height, width, edit rng)).totals
  expect YesNoTable.new(YesNoTable.with_totals(totals).cells()).totals == totals
}

test "impossible totals are refused, with the rows responsible" {
  expect YesNoTable.with_totals(Totals.new([3, 1, 3], [3, 3, 1])) fails Shortfall {
    rows: [0, 2],
    ..,
  }
}

test "shared columns and the C-score match a count of the cells" (
  height: u8,
  width: u8,
  seed: Int,
) {
  var rng = random.new(seed), checkerboards = 0, pairs = 0
  cells = random_cells(height % 6, width, edit rng)
  found = YesNoTable.new(cells)
  for first, one in cells {
    for second, other in cells[..first] {
      both = List.filled_by(width, column => one[column] * other[column])
      expect found.shared(first, second) == both.sum()
      pairs += 1
      for left in 0..width {
        for right in 0..width {
          checkerboards += Int(one[left] > other[left] and one[right] < other[right])
        }
      }
    }
  }

  expect found.c_score() == if pairs == 0 { 0.0 } else { F64(checkerboards) / F64(pairs) }
}

// Each round moves a yes to a row that has at least as many, until no table has the totals.
test "large totals are met right up to the edge of what's possible" (seed: Int) {
  var rng = random.new(seed)
  start = YesNoTable.new(random_cells(70, 70, edit rng)).totals
  var rows = copy start.rows
  loop {
    totals = Totals.new(rows, start.columns)
    built = YesNoTable.with_totals(totals) catch Shortfall(shortfall) {
      expect shortfall.needed == shortfall.rows.sum(row => rows[row])
      expect shortfall.available == start.columns.sum(total => min(total, shortfall.rows.size))
      expect shortfall.needed == shortfall.available + 1
      return
    }

    expect built.totals == totals
    pair = rng.sample(List.filled_by(70, row => row).filter(row => rows[row] > 0), 2)
      .sorted_by(row => rows[row])
    rows[pair[0]] -= 1
    rows[pair[1]] += 1
  }
}

test "the C-score counts every pair of rows in a tall table" {
  cells: List<List<Int>> = List.filled_by(200, row => [row % 2, 1 - row % 2])
  expect YesNoTable.new(cells).c_score() == 100.0 * 100.0 / (200.0 * 199.0 / 2.0)
}
