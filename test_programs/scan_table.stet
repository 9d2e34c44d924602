// Scans a job's table, so that test/scan_memory.sh can measure the memory that takes.

import margins { Item, Scan }
import random
import ./job { Job }

fn main() {
  var rng = random.new(2027)
  Job { shape, observed, samples } = Job.from_arguments(edit rng)
  scan = match take observed {
    :counts(counts) => Scan.of_counts(counts, edit rng, samples)
    :yes_no(found) => Scan.of_yes_no(found, edit rng, samples)
  }

  Console.print("{scan}")
  if shape == "nested" {
    forced = scan.items.count(pair => is_as_nesting_forces(pair, samples))
    Console.print("{forced} pairs are as a nested table's totals force them to be")
  }
}

// A nested table is the only one with its totals, so this should hold for every pair.
fn is_as_nesting_forces(pair: Item, samples: Size) -> Bool {
  pair.number == pair.position.0 + 1
    and pair.tied == samples
    and [pair.p_low(), pair.p_high(), pair.p_two_sided()].all(p => p == 1.0)
    and [pair.adjusted_low(), pair.adjusted_high(), pair.adjusted_two_sided()].all(p => p == 1.0)
}
