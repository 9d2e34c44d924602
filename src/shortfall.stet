// Finds the rows that make a set of totals impossible for a yes-or-no table.
//
// A column can give a group of rows no more yeses than its total, and no more than one for each
// row. By the Gale-Ryser theorem, a table exists unless some group needs more than that allows.

import ./cells { column_sum, has_totals, is_yes_or_no }
import ./totals { Totals }

// A group of rows that need more yeses between them than the columns can give them.
pub data Shortfall {
  rows: List<Int>,  // These are numbered from 0, in ascending order.
  needed: Int,
  available: Int,
}

Shortfall is Shown {
  fn text(self) -> Text {
    numbers = @rows.map(row => "{row}").join(", ")
    subject = if @rows.size == 1 { "row {numbers} needs" } else { "rows {numbers} need" }
    "no yes-or-no table has these totals: {subject} {@needed} yeses, but the columns can supply only {@available}"
  }
}

// The shortfall names different rows of these totals, and its numbers are right.
pub spec fn is_genuine(shortfall: Shortfall, totals: Totals) -> Bool {
  ascends_below(shortfall.rows, totals.rows.size)
    and shortfall.needed == shortfall.rows.sum(row => totals.rows.get(row) else 0)
    and shortfall.available == totals.columns.sum(total => min(total, shortfall.rows.size))
    and shortfall.needed > shortfall.available
}

pub spec fn ascends_below(rows: [Int], end: Int) -> Bool {
  every at, row in rows { 0 <= row < end and (at == 0 or rows[at - 1] < row) }
}

// Returns the smallest of the groups that fall furthest short, or none if no group falls short.
internal fn find_shortfall(totals: Totals) -> Shortfall? {
  claim if result is some(shortfall) { is_genuine(shortfall, totals) }

  cutoff = try worst_cutoff(totals)
  var rows = List<Int>(), needed = 0
  for row, total in totals.rows {
    invariant ascends_below(rows, row) and needed == rows.sum(each => totals.rows.get(each) else 0)

    if total >= cutoff {
      rows.push(row)
      needed += total
    }
  }

  available = totals.columns.sum(total => min(total, rows.size))
  if needed <= available { panic("the rows that fall furthest short don't fall short") }
  Shortfall { rows, needed, available }
}

// The worst group of each size is the rows with the largest totals, so this returns the smallest
// total in the worst group of all. That group never splits rows with equal totals: if one of them
// deepens the shortfall, the next does too.
fn worst_cutoff(totals: Totals) -> Int? {
  rows = totals.rows.sorted_by(total => -total)
  columns = totals.columns.sorted()
  var cutoff: Int? = none, shortfall = 0, worst = 0
  for earlier_rows, total in rows {
    open_columns = columns.size - columns.partition_point(column => column <= earlier_rows)
    shortfall += total - open_columns
    if shortfall > worst { (cutoff, worst) = (total, shortfall) }
  }

  cutoff
}

// Totals that some yes-or-no table has are never refused.
pub proof fn possible_totals_have_no_shortfall(
  cells: [List<Int>],
  totals: Totals,
  shortfall: Shortfall,
) {
  require has_totals(cells, totals.rows, totals.columns), is_yes_or_no(cells)
  claim not is_genuine(shortfall, totals)

  if ascends_below(shortfall.rows, totals.rows.size) {
    group = shortfall.rows
    columns = range_list(0, totals.columns.size)

    // Count the group's yeses by rows, and again by columns.
    sum_by_rows_or_columns(
      group,
      columns,
      (row, column) => cell_at(cells, row, column),
      row => totals.rows.get(row) else 0,
      column => supplied(cells, group, column),
    )
    prove every column in columns {
      supplied(cells, group, column) <= min(totals.columns[column], group.size)
    } by {
      supply_is_limited(cells, group, column)
    }
  }
}

spec fn cell_at(cells: [List<Int>], row: Int, column: Int) -> Int {
  if 0 <= row < cells.size { cells[row].get(column) else 0 } else { 0 }
}

// The yeses that one column gives to a group of rows.
spec fn supplied(cells: [List<Int>], group: [Int], column: Int) -> Int {
  group.sum(row => cell_at(cells, row, column))
}

proof fn supply_is_limited(cells: [List<Int>], group: [Int], column: Int) {
  require is_yes_or_no(cells), ascends_below(group, cells.size)
  claim supplied(cells, group, column) <= group.size
  claim supplied(cells, group, column) <= column_sum(cells, column)

  supply_is_within_first_rows(cells, group, column, cells.size)
}

proof fn supply_is_within_first_rows(cells: [List<Int>], group: [Int], column: Int, end: Int) {
  require is_yes_or_no(cells), ascends_below(group, cells.size), 0 <= end <= cells.size
  require group.is_empty() or group[group.size - 1] < end
  claim supplied(cells, group, column) <= column_sum(cells[..end], column)
  decreases end

  if end > 0 {
    rest = if group.last() == end - 1 { group[..group.size - 1] } else { group }
    supply_is_within_first_rows(cells, rest, column, end - 1)
  }
}
