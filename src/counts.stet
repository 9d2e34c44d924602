// Tables of counts.

import math { ExactSum }
import random { Rng }
import ./cells { TableError, column_sum, has_totals, is_table, totals_of }
import ./sample { Sample }
import ./totals { Totals, none_negative }
import ./urn { Urn }

// `cells[row][column]` is one count.
pub type CountTable { pub readonly cells: List<List<Int>>, pub readonly totals: Totals }
  claim has_totals(@cells, @totals.rows, @totals.columns)

pub CountTable is Equal

// Makes a table from its rows.
pub fn CountTable.new(cells: [List<Int>]) -> CountTable fails TableError {
  claim succeeds == is_table(cells)
  claim if succeeds { result.cells == cells }

  CountTable { cells, totals: totals_of(cells) }
}

// Pearson's statistic, which is 0 when every row has the same proportions. Empty rows and columns
// add nothing to it.
pub fn CountTable.chi_square(self) -> F64 {
  grand_total = @totals.grand_total

  // A plain sum of many cells drifts far enough to hide the ties between tables.
  var sum = ExactSum.new()
  for row, row_total in @totals.rows {
    for column, column_total in @totals.columns {
      if row_total == 0 or column_total == 0 { continue }

      // Both of these are scaled by the grand total, so that the subtraction is exact.
      expected = i128(row_total) * column_total
      excess = F64(i128(@cells[row][column]) * grand_total - expected)
      sum.add(excess * excess / (F64(expected) * F64(grand_total)))
    }
  }

  sum.value()
}

// Draws a table as if each item's column were independent of its row, so a table is as likely as
// it would be if the items' column labels were shuffled. The time depends on the number of cells,
// and not on the counts.
pub fn CountTable.draw(totals: Totals, edit rng: Rng) -> Sample<CountTable> {
  claim has_totals(result.table.cells, totals.rows, totals.columns)
  claim result.table.totals == totals
  claim result.origin == :independent

  var cells = List<List<Int>>(), unplaced = copy totals.columns, balls = totals.grand_total
  for at, total in totals.rows {
    invariant balls == unplaced.sum() and balls == totals.rows[at..].sum()
    invariant cells.size == at

    invariant every column, left in unplaced {
      column_sum(cells, column) + left == totals.columns[column]
    }

    cells.push(draw_row(total, edit unplaced, balls, edit rng))
    balls -= total
  }

  Sample.new(CountTable { cells, totals }, :independent)
}

// Takes `total` items at random from those that each column has yet to place, which are `balls`
// in all. Returns how many came from each column.
fn draw_row(total: Int, edit unplaced: [Int], balls: Int, edit rng: Rng) -> List<Int> {
  proved require none_negative(unplaced) and 0 <= total <= balls and balls == unplaced.sum()
  claim result.size == unplaced.size and none_negative(result) and result.sum() == total
  claim none_negative(unplaced) and unplaced.sum() == balls - total
  claim every column, cell in result { unplaced[column] + cell == (old unplaced)[column] }

  var row = List.filled(unplaced.size, 0), wanted = total, remaining = balls
  for column in 0..unplaced.size {
    invariant 0 <= wanted <= remaining and remaining == (old unplaced)[column..].sum()
    invariant row.size == unplaced.size
      and row.sum() == total - wanted
      and unplaced.sum() == balls - row.sum()

    if wanted == 0 { break }
    cell = Urn { balls: remaining, marked: unplaced[column], picked: wanted }.draw_hits(edit rng)
    row[column] = cell
    wanted -= cell
    remaining -= unplaced[column]
    unplaced[column] -= cell
  }

  row
}
