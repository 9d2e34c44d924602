// Lemmas for the proof that the rows that a chain leaves out are fixed by the totals.

part of chain

// Such a row has a yes in just the full columns, or else in just those that aren't empty.
proof fn idle_row_is_forced(cells: [List<Int>], totals: Totals, row: Int) {
  require has_totals(cells, totals.rows, totals.columns), is_yes_or_no(cells)
  require 0 <= row < totals.rows.size, not can_trade(totals, row)

  spec is_poor = totals.rows[row] <= totals.columns.count(total => total == totals.rows.size)
  claim every column, total in totals.columns {
    cells[row][column] == Int(if is_poor { total == totals.rows.size } else { total > 0 })
  }

  // The row lies between these two, cell by cell, and its total leaves no room to differ from one.
  fewest = totals.columns.map(total => Int(total == totals.rows.size))
  most = totals.columns.map(total => Int(total > 0))
  prove every column in 0..totals.columns.size {
    fewest[column] <= cells[row][column] <= most[column]
  } by {
    column_limits_cell(cells, row, column)
  }
}

proof fn column_limits_cell(cells: [List<Int>], row: Int, column: Int) {
  require is_yes_or_no(cells), 0 <= row < cells.size, 0 <= column < cells[row].size
  claim cells[row][column] <= column_sum(cells, column) <= cells[row][column] + cells.size - 1
}
