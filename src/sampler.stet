// Gives a scan its items' numbers, in the observed table and in the samples.

import random { Rng }
import ./counts { CountTable }
import ./positions { Position }
import ./sample { Origin }
import ./walk { TwoWayWalk }
import ./yes_no { YesNoTable }

// The observed table, or a walk that passes through it.
internal type Sampler = counts(CountTable) | yes_no(TwoWayWalk)

internal fn Sampler.origin(self) -> Origin {
  match self {
    :counts(_) => :independent
    :yes_no(walk) => :chain(walk.start.spacing)
  }
}

internal fn Sampler.observed_numbers(self, positions: [Position]) -> List<Int> {
  match self {
    :counts(observed) => counts_at(observed, positions)
    :yes_no(walk) => shared_at(walk.start.table, positions)
  }
}

// An item's two totals.
internal fn Sampler.totals_at(self, position: Position) -> (Int, Int) {
  match self {
    :counts(observed) => (observed.totals.rows[position.0], observed.totals.columns[position.1])
    :yes_no(walk) => {
      rows = walk.start.table.totals.rows
      (rows[position.0], rows[position.1])
    }
  }
}

// Passes each sample's numbers to `visit`. The samples are those that a ranking would take.
internal fn Sampler.each_sample(
  self,
  positions: [Position],
  samples: Size,
  edit rng: Rng,
  visit: fn([Int]),
) {
  match self {
    :counts(observed) => for _ in 0..samples {
      visit(counts_at(CountTable.draw(observed.totals, edit rng).table, positions))
    }
    :yes_no(walk) => {
      _ = walk.each_sample(samples, edit rng, found => visit(shared_at(found, positions)))
    }
  }
}

fn counts_at(counts: CountTable, cells: [Position]) -> List<Int> {
  cells.map(((row, column)) => counts.cells[row][column])
}

simd fn shared_at(found: YesNoTable, pairs: [Position]) -> List<Int> {
  pairs.map(((first, second)) => found.shared(first, second))
}
