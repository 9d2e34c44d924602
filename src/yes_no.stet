// Tables of yes-or-no cells, such as which species were found on which islands.

import random { Rng }
import ./bit_row { has_width, is_yes, yes_count }
import ./cells { TableError, column_sum, has_totals, is_table, is_yes_or_no, totals_of }
import ./first_table { fill_greedily }
import ./shortfall { Shortfall, find_shortfall, is_genuine, is_worst }
import ./totals { Totals }
import ./trade { trade_rows }

pub type YesNoTable { rows: List<List<u64>>, pub readonly totals: Totals }
  claim bits_have_totals(@rows, @totals)

pub YesNoTable is Equal

spec fn bits_have_totals(rows: [List<u64>], totals: Totals) -> Bool {
  rows.size == totals.rows.size
    and (every at, row in rows {
      has_width(row, totals.columns.size) and yes_count(row) == totals.rows[at]
    })
    and every column, total in totals.columns { column_count(rows, column) == total }
}

spec fn column_count(rows: [List<u64>], column: Int) -> Int {
  rows.count(row => is_yes(row, column))
}

// Makes a table from its rows, with 1 for yes and 0 for no.
pub fn YesNoTable.new(cells: [List<Int>]) -> YesNoTable fails TableError {
  claim succeeds == (is_table(cells) and is_yes_or_no(cells))
  claim if succeeds { has_totals(cells, result.totals.rows, result.totals.columns) }
  claim if succeeds { result.cells() == cells }

  for at, row in cells {
    if row.find_where(cell => cell < 0 or cell > 1) is some(column) {
      fail :not_yes_or_no(at, column)
    }
  }

  totals = totals_of(cells)
  rows = cells.map(row => bit_row.pack(row))
  proof same_columns(rows, cells, totals.columns.size)
  YesNoTable { rows, totals }
}

// Returns a table with these totals, or fails with the rows that make them impossible. The table
// isn't random, and is about as nested as the totals allow.
pub fn YesNoTable.with_totals(totals: Totals) -> YesNoTable fails Shortfall {
  claim if succeeds { result.totals == totals }
  claim if fails Shortfall(shortfall) { is_genuine(shortfall, totals) }
  claim if fails Shortfall(shortfall) {
    is_worst(totals, shortfall.needed - shortfall.available, shortfall.rows.size)
  }

  if find_shortfall(totals) is some(shortfall) { fail shortfall }
  rows = fill_greedily(totals)
  if not meets(rows, totals) { panic("totals with no shortfall weren't met") }
  YesNoTable { rows, totals }
}

fn meets(rows: [List<u64>], totals: Totals) -> Bool {
  claim if result { bits_have_totals(rows, totals) }

  width = totals.columns.size
  if rows.size != totals.rows.size { return false }
  for at, row in rows {
    if row.size != (width + 63) / 64 or bit_row.count(row) != totals.rows[at] { return false }
    for spare in width..64 * row.size {
      if bit_row.has(row, spare) { return false }
    }
  }

  for column, total in totals.columns {
    if rows.count(row => bit_row.has(row, column)) != total { return false }
  }

  true
}

// Says whether a cell is a yes.
pub fn YesNoTable.has(self, row: Int, column: Int) -> Bool {
  require 0 <= row < @totals.rows.size, 0 <= column < @totals.columns.size
  claim result == (@cells()[row][column] == 1)

  bit_row.has(@rows[row], column)
}

// Returns the rows, with 1 for yes and 0 for no.
pub fn YesNoTable.cells(self) -> List<List<Int>> {
  claim has_totals(result, @totals.rows, @totals.columns)
  claim is_yes_or_no(result)

  claim every at, row in result { bit_row.matches(@rows[at], row) }

  cells = @rows.map(row => bit_row.unpack(row, @totals.columns.size))
  proof same_columns(@rows, cells, @totals.columns.size)
  cells
}

// The number of columns in which both rows have a yes. It's low for species that avoid each other.
pub fn YesNoTable.shared(self, first: Int, second: Int) -> Int {
  require 0 <= first < @totals.rows.size, 0 <= second < @totals.rows.size

  bit_row.count_shared(@rows[first], @rows[second])
}

// Stone and Roberts's C-score, which is high when rows tend to avoid each other. For two rows,
// it's the number of pairs of columns in which each row has a yes that the other lacks. This is
// its mean over all pairs of rows, or 0 if there are none.
pub fn YesNoTable.c_score(self) -> F64 {
  totals = @totals.rows
  if totals.size < 2 { return 0.0 }
  var checkerboards: i128 = 0
  for first in 0..totals.size {
    for second in 0..first {
      both = @shared(first, second)
      checkerboards += i128(totals[first] - both) * (totals[second] - both)
    }
  }

  F64(checkerboards) / (F64(totals.size) * F64(totals.size - 1) / 2.0)
}

// Trades entries at random between two different rows.
internal fn YesNoTable.trade(edit self, first: Int, second: Int, edit rng: Rng) {
  require 0 <= first < @totals.rows.size, 0 <= second < @totals.rows.size, first != second
  claim @totals == old @totals

  @rows.edit_two(
    first,
    second,
    (edit one, edit other) => trade_rows(edit one, edit other, edit rng),
  )
}

proof fn same_columns(rows: [List<u64>], cells: [List<Int>], width: Int) {
  require rows.size == cells.size
  require every at, row in cells { row.size == width and bit_row.matches(rows[at], row) }
  claim every column in 0..width { column_count(rows, column) == column_sum(cells, column) }
}
