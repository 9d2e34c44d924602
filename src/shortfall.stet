// Finds the rows that make a set of totals impossible for a yes-or-no table.
//
// A column can give a group of rows no more yeses than its total, and no more than one for each
// row. By the Gale-Ryser theorem, a table exists unless some group needs more than that allows.

part proofs/shortfall

import ./cells { column_sum, has_totals, is_yes_or_no }
import ./totals { Totals }

// A group of rows that need more yeses between them than the columns can give them.
pub data Shortfall {
  rows: List<Int>,  // These are numbered from 0, in ascending order.
  needed: Int,
  available: Int,
}

Shortfall is Shown {
  fn text(self) -> Text {
    numbers = @rows.map(row => "{row}").join(", ")
    subject = if @rows.size == 1 { "row {numbers} needs" } else { "rows {numbers} need" }
    "no yes-or-no table has these totals: {subject} {@needed} yeses, but the columns can supply only {@available}"
  }
}

// The shortfall names different rows of these totals, and its numbers are right.
pub spec fn is_genuine(shortfall: Shortfall, totals: Totals) -> Bool {
  ascends_below(shortfall.rows, totals.rows.size)
    and shortfall.needed == shortfall.rows.sum(row => totals.rows.get(row) else 0)
    and shortfall.available == totals.columns.sum(total => min(total, shortfall.rows.size))
    and shortfall.needed > shortfall.available
}

pub spec fn ascends_below(rows: [Int], end: Int) -> Bool {
  every at, row in rows { 0 <= row < end and (at == 0 or rows[at - 1] < row) }
}

// No group of rows falls more than `gap` short, and none with fewer than `size` rows falls that
// far.
pub spec fn is_worst(totals: Totals, gap: Int, size: Int) -> Bool {
  every group: List<Int> {
    if ascends_below(group, totals.rows.size) {
      gap_of(totals, group) <= if group.size < size { gap - 1 } else { gap }
    }
  }
}

// How many more yeses these rows need than the columns can give them.
pub spec fn gap_of(totals: Totals, group: [Int]) -> Int {
  group.sum(row => totals.rows.get(row) else 0) - supply(totals.columns, group.size)
}

pub spec fn supply(columns: [Int], size: Int) -> Int { columns.sum(total => min(total, size)) }

// Returns the smallest of the groups that fall furthest short, or none if no group falls short.
internal fn find_shortfall(totals: Totals) -> Shortfall? {
  claim if result is some(shortfall) { is_genuine(shortfall, totals) }
  claim if result is some(found) {
    is_worst(totals, found.needed - found.available, found.rows.size)
  } else {
    is_worst(totals, 0, 0)
  }

  cutoff = try worst_cutoff(totals)
  var rows = List<Int>(), needed = 0
  for row, total in totals.rows {
    invariant ascends_below(rows, row) and needed == rows.sum(each => totals.rows.get(each) else 0)
    invariant rows.size == count_from(totals.rows[..row], cutoff)
    invariant needed == sum_from(totals.rows[..row], cutoff)

    if total >= cutoff {
      rows.push(row)
      needed += total
    }
  }

  available = totals.columns.sum(total => min(total, rows.size))

  // A group with no rows doesn't fall short, and this one is worse.
  prove gap_of(totals, []) == 0 and needed > available
  Shortfall { rows, needed, available }
}

// The worst group of each size is the rows with the largest totals, so this returns the smallest
// total in the worst group of all. That group never splits rows with equal totals: if one of them
// deepens the shortfall, the next does too.
fn worst_cutoff(totals: Totals) -> Int? {
  claim if result is some(least) { count_from(totals.rows, least) > 0 }
  claim if result is some(least) {
    is_worst(
      totals,
      sum_from(totals.rows, least) - supply(totals.columns, count_from(totals.rows, least)),
      count_from(totals.rows, least),
    )
  } else {
    is_worst(totals, 0, 0)
  }

  rows = totals.rows.sorted_by(total => -total)
  columns = totals.columns.sorted()
  var cutoff: Int? = none, shortfall = 0, worst = 0
  spec var worst_size = 0
  for earlier_rows, total in rows {
    invariant shortfall == top_gap(rows, columns, earlier_rows)
    invariant 0 <= worst_size <= earlier_rows and worst == top_gap(rows, columns, worst_size)
    invariant if cutoff is some(least) {
      worst_size > 0 and least == rows[worst_size - 1]
    } else {
      worst_size == 0
    }

    invariant every size in 0..earlier_rows + 1 {
      top_gap(rows, columns, size) <= if size < worst_size { worst - 1 } else { worst }
    }

    open_columns = columns.size - columns.partition_point(column => column <= earlier_rows)
    prove open_columns == columns.count(column => column > earlier_rows)
    proof one_more_row(rows, columns, earlier_rows)
    shortfall += total - open_columns
    if shortfall > worst {
      (cutoff, worst) = (total, shortfall)
      spec worst_size = earlier_rows + 1
    }
  }

  proof worst_of_largest_is_worst(totals, rows, columns, worst_size)

  cutoff
}

// Totals that some yes-or-no table has are never refused.
pub proof fn possible_totals_have_no_shortfall(
  cells: [List<Int>],
  totals: Totals,
  shortfall: Shortfall,
) {
  require has_totals(cells, totals.rows, totals.columns), is_yes_or_no(cells)
  claim not is_genuine(shortfall, totals)

  if ascends_below(shortfall.rows, totals.rows.size) {
    group = shortfall.rows
    columns = range_list(0, totals.columns.size)

    // Count the group's yeses by rows, and again by columns.
    sum_by_rows_or_columns(
      group,
      columns,
      (row, column) => cell_at(cells, row, column),
      row => totals.rows.get(row) else 0,
      column => supplied(cells, group, column),
    )
    prove every column in columns {
      supplied(cells, group, column) <= min(totals.columns[column], group.size)
    } by {
      supply_is_limited(cells, group, column)
    }
  }
}

spec fn cell_at(cells: [List<Int>], row: Int, column: Int) -> Int {
  if 0 <= row < cells.size { cells[row].get(column) else 0 } else { 0 }
}

// The yeses that one column gives to a group of rows.
spec fn supplied(cells: [List<Int>], group: [Int], column: Int) -> Int {
  group.sum(row => cell_at(cells, row, column))
}

proof fn supply_is_limited(cells: [List<Int>], group: [Int], column: Int) {
  require is_yes_or_no(cells), ascends_below(group, cells.size)
  claim supplied(cells, group, column) <= group.size
  claim supplied(cells, group, column) <= column_sum(cells, column)

  supply_is_within_first_rows(cells, group, column, cells.size)
}

proof fn supply_is_within_first_rows(cells: [List<Int>], group: [Int], column: Int, end: Int) {
  require is_yes_or_no(cells), ascends_below(group, cells.size), 0 <= end <= cells.size
  require group.is_empty() or group[group.size - 1] < end
  claim supplied(cells, group, column) <= column_sum(cells[..end], column)
  decreases end

  if end > 0 {
    rest = if group.last() == end - 1 { group[..group.size - 1] } else { group }
    supply_is_within_first_rows(cells, rest, column, end - 1)
  }
}
