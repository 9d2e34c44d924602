// Scans a square table, so that a script can measure its memory. The arguments are a job, the
// table's shape, its size and the number of samples. The job is `scan`, or `count` to print how
// many items, pools and different numbers in each pool that scan has.

import margins { CountTable, Ranking, Scan, YesNoTable }
import random { Rng }

data BadArguments {}

fn main() {
  [job, shape, size_text, samples_text] = Env.args() else fail BadArguments {}
  size = size_text.to_int() else fail BadArguments {}
  samples = samples_text.to_int() else fail BadArguments {}
  var rng = random.new(2027)

  // A shape that's a number stands for random counts below it.
  if shape.to_int() is some(limit) {
    observed = CountTable.new(square(size, (_, _) => rng.below(limit)))
    if job == "count" { return count_cells(observed, samples, edit rng) }
    return report(Scan.of_counts(observed, edit rng, samples))
  }

  observed = YesNoTable.new(square(size, (row, column) => {
    Int(match shape {
      "nested" => column <= row
      "graded" => rng.below(size) <= row
      "two_blocks" => (if row % 2 == 0 { column } else { size - 1 - column }) <= row
      "random" => rng.chance(0.4)
      else => fail BadArguments {}
    })
  }))

  if job == "count" { return count_pairs(observed, samples, edit rng) }
  report(Scan.of_yes_no(observed, edit rng, samples))
}

fn square<E>(size: Size, cell: fn(Int, Int) -> Int fails E) -> List<List<Int>> fails E {
  List.filled_by(size, row => List.filled_by(size, column => cell(row, column)))
}

fn report(scan: Scan) {
  // A nested table is the only one with its totals, so there this is every pair.
  forced = scan.items.count(pair => {
    pair.number == pair.position.0 + 1
      and pair.tied == scan.samples
      and [pair.p_low(), pair.p_high(), pair.p_two_sided()].all(p => p == 1.0)
      and [pair.adjusted_low(), pair.adjusted_high(), pair.adjusted_two_sided()].all(p => p == 1.0)
  })

  Console.print("{scan}")
  Console.print("{forced} pairs are as a nested table's totals force them to be")
}

// For the two totals of each pool, the different numbers in it.
type Pools { numbers: Map<(Int, Int), Set<Int>> = Map() }

fn Pools.add(edit self, one: Int, other: Int, number: Int) {
  _ = @numbers.get_or_insert((min(one, other), max(one, other)), Set()).add(number)
}

fn Pools.print(self, items: Int) {
  Console.print("{items} {@numbers.size} {@numbers.map((_, seen) => seen.size).sum()}")
}

// A ranking's statistic sees the tables that a scan does.
fn count_cells(observed: CountTable, samples: Size, edit rng: Rng) {
  totals = observed.totals
  var pools = Pools {}
  _ = Ranking.of_counts(observed, drawn => {
    for row, cells in drawn.cells {
      for column, cell in cells { pools.add(totals.rows[row], totals.columns[column], cell) }
    }

    0.0
  }, edit rng, samples)

  pools.print(totals.rows.size * totals.columns.size)
}

fn count_pairs(observed: YesNoTable, samples: Size, edit rng: Rng) {
  totals = observed.totals.rows
  var pools = Pools {}
  _ = Ranking.of_yes_no(observed, found => {
    for first, total in totals {
      for second in 0..first {
        pools.add(total, totals[second], found.shared(first, second))
      }
    }

    0.0
  }, edit rng, samples)

  pools.print(totals.size * (totals.size - 1) / 2)
}
