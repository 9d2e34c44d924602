// Tables of counts.

import ./cells { TableError, has_totals, totals_of }
import ./totals { Totals }

// `cells[row][column]` is one count.
pub type CountTable { pub readonly cells: List<List<Int>>, pub readonly totals: Totals }
  claim has_totals(@cells, @totals.rows, @totals.columns)

pub CountTable is Equal

// Makes a table from its rows.
pub fn CountTable.new(cells: [List<Int>]) -> CountTable fails TableError {
  claim if succeeds { result.cells == cells }

  CountTable { cells, totals: totals_of(cells) }
}
