// What test/scan_memory.sh asks both of its programs to work on. Their arguments are a square
// table's shape, its size and the number of samples.

import margins { CountTable, YesNoTable }
import random { Rng }

pub type Observed = counts(CountTable) | yes_no(YesNoTable)

pub data Job { shape: Text, observed: Observed, samples: Size }

pub data BadArguments {}

pub fn Job.from_arguments(edit rng: Rng) -> Job {
  [shape_text, size_text, samples_text] = Env.args() else fail BadArguments {}
  shape = shape_text.utf8() else fail BadArguments {}
  size = size_text.to_int() else fail BadArguments {}
  samples = samples_text.to_int() else fail BadArguments {}
  Job { shape, observed: table_of(shape, size, edit rng), samples }
}

fn table_of(shape: Str, size: Size, edit rng: Rng) -> Observed {
  // A shape that's a number stands for random counts below it.
  if shape.to_int() is some(limit) {
    return :counts(CountTable.new(square(size, (_, _) => rng.below(limit))))
  }

  :yes_no(YesNoTable.new(square(size, (row, column) => {
    Int(match shape {
      "nested" => column <= row
      "graded" => rng.below(size) <= row
      "two_blocks" => (if row % 2 == 0 { column } else { size - 1 - column }) <= row
      "random" => rng.chance(0.4)
      else => fail BadArguments {}
    })
  })))
}

fn square<E>(size: Size, cell: fn(Int, Int) -> Int fails E) -> List<List<Int>> fails E {
  List.filled_by(size, row => List.filled_by(size, column => cell(row, column)))
}
