// Prints how many items, pools and different numbers in each pool a scan of a job's table has.
// README.md's figures for memory are in terms of those.

import margins { CountTable, Ranking, YesNoTable }
import random { Rng }
import ./job { Job }

fn main() {
  var rng = random.new(2027)
  Job { observed, samples, .. } = Job.from_arguments(edit rng)
  match observed {
    :counts(counts) => count_cells(counts, samples, edit rng)
    :yes_no(found) => count_pairs(found, samples, edit rng)
  }
}

// For the two totals of each pool, the different numbers in it.
type Pools { numbers: Map<(Int, Int), Set<Int>> = Map() }

fn Pools.add(edit self, one: Int, other: Int, number: Int) {
  _ = @numbers.get_or_insert((min(one, other), max(one, other)), Set()).add(number)
}

fn Pools.print(self, items: Int) {
  Console.print("{items} {@numbers.size} {@numbers.map((_, seen) => seen.size).sum()}")
}

// A ranking's statistic sees the tables that a scan does.
fn count_cells(observed: CountTable, samples: Size, edit rng: Rng) {
  totals = observed.totals
  var pools = Pools {}
  _ = Ranking.of_counts(observed, drawn => {
    for row, cells in drawn.cells {
      for column, cell in cells { pools.add(totals.rows[row], totals.columns[column], cell) }
    }

    0.0
  }, edit rng, samples)

  pools.print(totals.rows.size * totals.columns.size)
}

fn count_pairs(observed: YesNoTable, samples: Size, edit rng: Rng) {
  totals = observed.totals.rows
  var pools = Pools {}
  _ = Ranking.of_yes_no(observed, found => {
    for first, total in totals {
      for second in 0..first {
        pools.add(total, totals[second], found.shared(first, second))
      }
    }

    0.0
  }, edit rng, samples)

  pools.print(totals.size * (totals.size - 1) / 2)
}
