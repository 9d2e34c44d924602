// Rules about several calls, in a user's terms. This file is only here for its proofs.

import random { Rng }
import ./src/cells { has_totals, is_yes_or_no }
import ./src/chain { Chain }
import ./src/shortfall { Shortfall, possible_totals_have_no_shortfall }
import ./src/totals { Totals }
import ./src/yes_no { YesNoTable }

// If any yes-or-no cells have these totals, the totals aren't refused.
pub fn possible_totals_are_accepted(cells: [List<Int>], totals: Totals) -> Bool {
  claim if is_yes_or_no(cells) and has_totals(cells, totals.rows, totals.columns) { result }

  _ = YesNoTable.with_totals(totals) catch Shortfall(shortfall) {
    proof if is_yes_or_no(cells) and has_totals(cells, totals.rows, totals.columns) {
      possible_totals_have_no_shortfall(cells, totals, shortfall)
    }

    return false
  }

  true
}

// However far a chain has run, the cells that a user reads have the totals that they gave.
pub fn later_sample(rows: [Int], columns: [Int], skipped: Size, edit rng: Rng) -> List<List<Int>> {
  claim if succeeds { has_totals(result, rows, columns) and is_yes_or_no(result) }

  var chain = Chain.new(YesNoTable.with_totals(Totals.new(rows, columns)))
  for _ in 0..skipped { _ = chain.next(edit rng) }

  chain.next(edit rng).table.cells()
}
