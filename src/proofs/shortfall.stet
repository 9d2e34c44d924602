// Definitions and lemmas for the proof that a refusal names the rows that fall furthest short.

part of shortfall

// The number of totals that are at least `least`, and their sum.
spec fn count_from(totals: [Int], least: Int) -> Int { totals.count(total => total >= least) }

spec fn sum_from(totals: [Int], least: Int) -> Int {
  totals.sum(total => if total >= least { total } else { 0 })
}

spec fn descends(rows: [Int]) -> Bool {
  every later in 0..rows.size {
    every earlier in 0..later { rows[earlier] >= rows[later] }
  }
}

// How far short the first `size` rows fall.
spec fn top_gap(rows: [Int], columns: [Int], size: Int) -> Int {
  rows[..size.clamp(0, rows.size)].sum() - supply(columns, size)
}

// One more row can have a yes from each column that isn't used up.
proof fn one_more_row(rows: [Int], columns: [Int], size: Int) {
  require 0 <= size < rows.size
  claim top_gap(rows, columns, size + 1)
    == top_gap(rows, columns, size) + rows[size] - columns.count(column => column > size)
}

// `rows` and `columns` are the totals, sorted. If their first `size` rows are the worst of the
// groups that begin the list, they're the worst of all, and they're all the rows down to some
// total.
proof fn worst_of_largest_is_worst(totals: Totals, rows: [Int], columns: [Int], size: Int) {
  require is_permutation(rows, totals.rows), descends(rows), is_permutation(columns, totals.columns)
  require 0 <= size <= rows.size

  spec gap = top_gap(rows, columns, size)

  require every other in 0..rows.size + 1 {
    top_gap(rows, columns, other) <= if other < size { gap - 1 } else { gap }
  }

  claim is_worst(totals, gap, size)
  claim supply(columns, size) == supply(totals.columns, size)
  claim if size > 0 {
    count_from(totals.rows, rows[size - 1]) == size
      and sum_from(totals.rows, rows[size - 1]) == rows[..size].sum()
  }

  permutation_sum(columns, totals.columns, total => min(total, size))
  prove every group: List<Int> {
    if ascends_below(group, totals.rows.size) {
      group.size <= rows.size and gap_of(totals, group) <= top_gap(rows, columns, group.size)
    }
  } by {
    if ascends_below(group, totals.rows.size) {
      largest_rows_need_most(totals.rows, rows, group)
      permutation_sum(columns, totals.columns, total => min(total, group.size))
    }
  }

  if 0 < size < rows.size {
    one_more_row(rows, columns, size - 1)
    one_more_row(rows, columns, size)
    prove columns.count(column => column > size) <= columns.count(column => column > size - 1)
    prove rows[size] < rows[size - 1]
  }

  if size > 0 {
    least = rows[size - 1]
    prove count_from(rows[..size], least) == size
      and sum_from(rows[..size], least) == rows[..size].sum()
    prove count_from(rows[size..], least) == 0 and sum_from(rows[size..], least) == 0
    prove count_from(rows, least) == size and sum_from(rows, least) == rows[..size].sum()
    permutation_sum(rows, totals.rows, total => if total >= least { total } else { 0 })
  }
}

// How much these totals exceed `level` by, between them.
spec fn excess(totals: [Int], level: Int) -> Int { totals.sum(total => max(total - level, 0)) }

// The largest rows hold all of the excess over the smallest of them, and no group can hold more.
proof fn largest_rows_need_most(rows: [Int], sorted: [Int], group: [Int]) {
  require is_permutation(sorted, rows), descends(sorted), ascends_below(group, rows.size)
  claim group.size <= rows.size
    and group.sum(row => rows.get(row) else 0) <= sorted[..group.size].sum()

  need_is_within_excess(rows, group, 0, rows.size)
  if group.size > 0 {
    level = sorted[group.size - 1]
    need_is_within_excess(rows, group, level, rows.size)
    prove excess(sorted[group.size..], level) == 0
    prove excess(sorted[..group.size], level) == sorted[..group.size].sum() - group.size * level
  }
}

proof fn need_is_within_excess(rows: [Int], group: [Int], level: Int, end: Int) {
  require ascends_below(group, rows.size), 0 <= end <= rows.size
  require group.is_empty() or group[group.size - 1] < end
  claim group.size <= end
  claim group.sum(row => rows.get(row) else 0) <= group.size * level + excess(rows[..end], level)
  decreases end

  if end > 0 {
    rest = if group.last() == end - 1 { group[..group.size - 1] } else { group }
    need_is_within_excess(rows, rest, level, end - 1)
  }
}
