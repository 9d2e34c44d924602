// Gives a scan its items' numbers, in the observed table and in the samples.

import random { Rng }
import ./chain { Chain }
import ./counts { CountTable }
import ./items { Position }
import ./sample { Origin }
import ./yes_no { YesNoTable }

// The observed table, or a chain that starts at it and has no warm-up.
internal type Sampler = counts(CountTable) | yes_no(Chain)

internal fn Sampler.origin(self) -> Origin {
  match self {
    :counts(_) => :independent
    :yes_no(start) => :chain(start.spacing)
  }
}

internal fn Sampler.observed_numbers(self, positions: [Position]) -> List<Int> {
  match self {
    :counts(observed) => counts_at(observed, positions)
    :yes_no(start) => shared_at(start.table, positions)
  }
}

// An item's two totals.
internal fn Sampler.totals_at(self, position: Position) -> (Int, Int) {
  match self {
    :counts(observed) => (observed.totals.rows[position.0], observed.totals.columns[position.1])
    :yes_no(start) => (start.table.totals.rows[position.0], start.table.totals.rows[position.1])
  }
}

// Passes each sample's numbers to `visit`. This has to use the random numbers just as
// `Ranking.of_counts` and `Ranking.of_yes_no` do, and the latter says why a chain runs both ways.
internal fn Sampler.each_sample(
  self,
  positions: [Position],
  samples: Size,
  edit rng: Rng,
  visit: fn([Int]),
) {
  match self {
    :counts(observed) => for _ in 0..samples {
      visit(counts_at(CountTable.draw(observed.totals, edit rng).table, positions))
    }
    :yes_no(start) => {
      earlier = rng.below(samples + 1)
      for run in [earlier, samples - earlier] {
        var chain = copy start
        for _ in 0..run {
          _ = chain.advance(edit rng)
          visit(shared_at(chain.table, positions))
        }
      }
    }
  }
}

fn counts_at(counts: CountTable, cells: [Position]) -> List<Int> {
  cells.map(((row, column)) => counts.cells[row][column])
}

simd fn shared_at(found: YesNoTable, pairs: [Position]) -> List<Int> {
  pairs.map(((first, second)) => found.shared(first, second))
}
