// Scans a square table, so that a script can measure its memory. The arguments are the table's
// shape, its size and the number of samples.

import margins { Scan, YesNoTable }
import random

data BadArguments {}

fn main() {
  ["nested", size_text, samples_text] = Env.args() else fail BadArguments {}
  size = size_text.to_int() else fail BadArguments {}
  samples = samples_text.to_int() else fail BadArguments {}

  var rng = random.new(2027)
  observed = YesNoTable.new(square(size, (row, column) => Int(column <= row)))
  scan = Scan.of_yes_no(observed, edit rng, samples)
  Console.print("{scan}")

  // A nested table is the only one with its totals.
  forced = scan.items.count(pair => {
    pair.number == pair.position.0 + 1
      and pair.tied == samples
      and [pair.p_low(), pair.p_high(), pair.p_two_sided()].all(p => p == 1.0)
      and [pair.adjusted_low(), pair.adjusted_high(), pair.adjusted_two_sided()].all(p => p == 1.0)
  })

  Console.print("{forced} pairs are as the totals force them to be")
}

fn square(size: Size, cell: fn(Int, Int) -> Int) -> List<List<Int>> {
  List.filled_by(size, row => List.filled_by(size, column => cell(row, column)))
}
