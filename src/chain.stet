// A chain of trades, which wanders over the yes-or-no tables that share one set of totals. It can
// reach them all, and in the long run it visits each equally often.

import random { Rng }
import ./sample { Sample }
import ./totals { Totals }
import ./yes_no { YesNoTable }

// The number of trades between one sample and the next.
pub type Spacing = Int where it >= 1

// The default spacing has each row take part in at least twice this many trades, on average.
const min_trades_per_row = 5

// The default warm-up is as long as this many default spacings.
const warm_up_spacings = 20

pub type Chain {
  pub readonly table: YesNoTable,  // This is where the chain has got to.
  pub readonly spacing: Int,
  warm_up_left: Int,
  free_rows: List<Int>,
}

// Starts a chain at this table. Before its first sample, it makes `warm_up` extra trades to forget
// where it began. The defaults grow with the table, and are a rule of thumb.
pub fn Chain.new(take start: YesNoTable, spacing: Spacing? = none, warm_up: Size? = none) -> Chain {
  claim result.table == old start

  freedoms = row_freedoms(start.totals)
  free_rows = List.filled_by(freedoms.size, row => row).filter(row => freedoms[row] > 0)

  // With nobody to trade with, there's only one table.
  if free_rows.size < 2 {
    return Chain { table: start, spacing: 0, warm_up_left: 0, free_rows }
  }

  usual = default_spacing(freedoms.filter(freedom => freedom > 0))
  Chain {
    table: start,
    spacing: spacing else usual,
    warm_up_left: warm_up else { warm_up_spacings * usual },
    free_rows,
  }
}

// For each row, the most entries that it could ever trade. Full and empty columns take no part.
// This depends on the totals alone, so leaving out the rows with no freedom favors no table.
fn row_freedoms(totals: Totals) -> List<Int> {
  full = totals.columns.count(total => total == totals.rows.size)
  occupied = totals.columns.count(total => total > 0)
  totals.rows.map(total => min(total - full, occupied - total))
}

// A trade moves no more entries than the less free of its rows has, so a row that's much freer
// than the average needs that many more trades to turn over.
fn default_spacing(freedoms: [Int]) -> Int {
  largest = freedoms.max() else panic("a chain that trades has free rows")
  freedoms.size * max(min_trades_per_row, (largest * freedoms.size).ceil_div(freedoms.sum()))
}

// Makes the next run of trades, and returns a copy of the table that they lead to.
pub fn Chain.next(edit self, edit rng: Rng) -> Sample<YesNoTable> {
  claim result.table.totals == old @table.totals and @table == result.table
  claim result.origin is :chain(_)

  trades = @advance(edit rng)
  Sample.new(@table, :chain(trades))
}

// Moves on to the next sample, and returns how many trades that took.
internal fn Chain.advance(edit self, edit rng: Rng) -> Int {
  claim @table.totals == old @table.totals

  trades = replace(edit @warm_up_left, 0) + @spacing

  // A trade that changes nothing still counts. Trying again would favor the tables that have many
  // trades to make.
  for _ in 0..trades {
    first = rng.below(@free_rows.size)
    other = rng.below(@free_rows.size - 1)
    second = other + Int(other >= first)
    @table.trade(@free_rows[first], @free_rows[second], edit rng)
  }

  trades
}
