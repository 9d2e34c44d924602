// Lemmas for the proof that the rows that a chain leaves out are fixed by the totals.

part of chain

// Such a row has a yes in just the full columns, or else in just those that aren't empty.
proof fn idle_row_is_forced(cells: [List<Int>], totals: Totals, row: Int) {
  require has_totals(cells, totals.rows, totals.columns), is_yes_or_no(cells)
  require 0 <= row < totals.rows.size, not can_trade(totals, row)

  spec is_poor = totals.rows[row] <= totals.columns.count(total => total == totals.rows.size)
  claim every column, total in totals.columns {
    cells[row][column] == Int(if is_poor { total == totals.rows.size } else { total > 0 })
  }

  fewest = totals.columns.map(total => Int(total == totals.rows.size))
  most = totals.columns.map(total => Int(total > 0))
  prove every column in 0..totals.columns.size {
    fewest[column] <= cells[row][column] <= most[column]
  } by {
    column_limits_cell(cells, row, column)
  }

  prove fewest.sum() == totals.columns.count(total => total == totals.rows.size)
  prove most.sum() == totals.columns.count(total => total > 0)
  no_room_to_differ(fewest, cells[row])
  no_room_to_differ(cells[row], most)
}

proof fn column_limits_cell(cells: [List<Int>], row: Int, column: Int) {
  require is_yes_or_no(cells), 0 <= row < cells.size, 0 <= column < cells[row].size
  claim cells[row][column] <= column_sum(cells, column) <= cells[row][column] + cells.size - 1

  sum_without(cells, row, each => each.get(column) else 0)
  sum_bounds(cells.without(row), each => each.get(column) else 0, 0, 1)
}

proof fn no_room_to_differ(low: [Int], high: [Int]) {
  require low.size == high.size, every at, number in low { number <= high[at] }
  claim low.sum() <= high.sum()
  claim if low.sum() >= high.sum() { low == high }

  if low.size > 0 {
    no_room_to_differ(low[..low.size - 1], high[..high.size - 1])
  }
}
