// A chain of trades, which wanders over the yes-or-no tables that share one set of totals. It can
// reach them all, and in the long run it visits each equally often.

part proofs/chain

import random { Rng }
import ./cells { column_sum, has_totals, is_yes_or_no }
import ./pairing { Pairing }
import ./sample { Sample }
import ./totals { Totals }
import ./yes_no { YesNoTable }

// The number of trades between one sample and the next.
pub type Spacing = Int where it >= 1

// The default spacing has each row take part in at least twice this many trades, on average.
const min_trades_per_row = 5

// The default warm-up is as long as this many default spacings.
const warm_up_spacings = 20

pub type Chain {
  pub readonly table: YesNoTable,  // This is where the chain has got to.
  pub readonly spacing: Int,
  internal readonly warm_up_left: Int,
  pairing: Pairing,
}
  // Each row that can trade is listed once, and the chain only stands still if no pair can trade.
  claim is_permutation(@pairing.rows, rows_that_can_trade(@table.totals))
  claim if @pairing.rows.size >= 2 {
    @spacing >= 1 and @warm_up_left >= 0
  } else {
    @spacing == 0 and @warm_up_left == 0
  }

// A row can trade unless it has only the full columns, or every column that isn't empty.
pub spec fn can_trade(totals: Totals, row: Int) -> Bool {
  0 <= row < totals.rows.size
    and totals.rows[row] > totals.columns.count(total => total == totals.rows.size)
    and totals.rows[row] < totals.columns.count(total => total > 0)
}

pub spec fn rows_that_can_trade(totals: Totals) -> [Int] {
  range_list(0, totals.rows.size).filter(row => can_trade(totals, row))
}

// Samples are as far apart as the caller asked, unless these totals leave nothing to trade.
pub spec fn keeps_spacing(totals: Totals, spacing: Spacing?, apart: Int) -> Bool {
  if rows_that_can_trade(totals).size < 2 { return apart == 0 }
  if spacing is some(given) { apart == given } else { apart >= 1 }
}

// Starts a chain at this table. Before its first sample, it makes `warm_up` extra trades to forget
// where it began. The defaults grow with the table, and are a rule of thumb.
pub fn Chain.new(take start: YesNoTable, spacing: Spacing? = none, warm_up: Size? = none) -> Chain {
  claim result.table == old start
  claim if result.spacing > 0 and spacing is some(given) { result.spacing == given }
  claim if result.spacing > 0 and warm_up is some(given) { result.warm_up_left == given }

  freedoms = row_freedoms(start.totals)
  free_rows = List.filled_by(freedoms.size, row => row).filter(row => freedoms[row] > 0)
  pairing = Pairing.new(free_rows, start.totals)

  // With nobody to trade with, there's only one table.
  if free_rows.size < 2 {
    return Chain { table: start, spacing: 0, warm_up_left: 0, pairing }
  }

  usual = default_spacing(freedoms.filter(freedom => freedom > 0))
  Chain {
    table: start,
    spacing: spacing else usual,
    warm_up_left: warm_up else { warm_up_spacings * usual },
    pairing,
  }
}

// For each row, the most entries that it could ever trade. Full and empty columns take no part.
// This depends on the totals alone, so leaving out the rows with no freedom favors no table.
fn row_freedoms(totals: Totals) -> List<Int> {
  claim result.size == totals.rows.size
  claim every row, freedom in result { (freedom > 0) == can_trade(totals, row) }

  full = totals.columns.count(total => total == totals.rows.size)
  occupied = totals.columns.count(total => total > 0)
  totals.rows.map(total => min(total - full, occupied - total))
}

// A trade moves no more entries than the less free of its rows has, so a row that's much freer
// than the average needs that many more trades to turn over.
fn default_spacing(freedoms: [Int]) -> Int {
  largest = freedoms.max() else panic("a chain that trades has free rows")
  freedoms.size * max(min_trades_per_row, (largest * freedoms.size).ceil_div(freedoms.sum()))
}

// Makes the next run of trades, and returns a copy of the table that they lead to.
pub fn Chain.next(edit self, edit rng: Rng) -> Sample<YesNoTable> {
  claim result.table.totals == old @table.totals and @table == result.table
  claim result.origin is :chain(trades) and trades == YesNoTable.trade.calls.size
  claim result.origin is :chain(trades) and trades == old @warm_up_left + @spacing
  claim @warm_up_left == 0 and @spacing == old @spacing

  trades = @advance(edit rng)
  Sample.new(@table, :chain(trades))
}

// Moves on to the next sample, and returns how many trades that took.
internal fn Chain.advance(edit self, edit rng: Rng) -> Int {
  claim @table.totals == old @table.totals
  claim result == YesNoTable.trade.calls.size
  claim result == old @warm_up_left + @spacing and @warm_up_left == 0 and @spacing == old @spacing

  trades = replace(edit @warm_up_left, 0) + @spacing

  // A trade that changes nothing still counts. Trying again would favor the tables that have many
  // trades to make.
  for _ in 0..trades {
    (first, second) = @pairing.pick(edit rng)
    @table.trade(first, second, edit rng)
  }

  trades
}

// Visits the next samples of a copy of this chain, which itself stays where it is.
internal fn Chain.each_sample<E>(self, samples: Size, edit rng: Rng, visit: fn(YesNoTable) fails E)
    fails E {
  claim if succeeds {
    YesNoTable.trade.calls.size == if samples == 0 { 0 } else { @warm_up_left + samples * @spacing }
  } except [visit]

  var chain = copy self
  for taken in 0..samples {
    invariant YesNoTable.trade.calls.size + chain.warm_up_left == @warm_up_left + taken * @spacing

    _ = chain.advance(edit rng)
    visit(chain.table)
  }
}

// Leaving a row out of the trades loses no table, since every table has that row the same.
pub proof fn idle_row_never_differs(
  one: [List<Int>],
  other: [List<Int>],
  totals: Totals,
  row: Int,
) {
  require has_totals(one, totals.rows, totals.columns), is_yes_or_no(one)
  require has_totals(other, totals.rows, totals.columns), is_yes_or_no(other)
  require 0 <= row < totals.rows.size, not can_trade(totals, row)
  claim one[row] == other[row]

  idle_row_is_forced(one, totals, row)
  idle_row_is_forced(other, totals, row)
}

// A chain only stands still on the one table that has its totals.
pub proof fn idle_table_is_unique(one: [List<Int>], other: [List<Int>], totals: Totals) {
  require has_totals(one, totals.rows, totals.columns), is_yes_or_no(one)
  require has_totals(other, totals.rows, totals.columns), is_yes_or_no(other)
  require rows_that_can_trade(totals).size < 2
  claim one == other

  prove every row in 0..one.size { can_trade(totals, row) or one[row] == other[row] } by {
    if not can_trade(totals, row) { idle_row_never_differs(one, other, totals, row) }
  }

  if rows_that_can_trade(totals).first() is some(free) {
    prove every row in 0..one.size { row == free or not can_trade(totals, row) }
    prove other == one.with_item_at(free, other[free])
    prove every column in 0..totals.columns.size { one[free][column] == other[free][column] } by {
      sum_with(one, free, other[free], row => row.get(column) else 0)
    }
  }
}
