// Scans every pair of a table with many rare rows, with ten times the default samples, and prints
// the high findings.

import margins { Scan, YesNoTable }
import random

// Two species share the same 100 of 200 islands, and 100 rare ones have two islands each. This
// program can't import a test's helper, so src/scan.tests gets the table from here.
pub fn twins_among_rare_species() -> YesNoTable {
  twins = List.filled(2, List.filled_by(200, island => Int(island < 100)))
  rare =
    List.filled_by(100, at => List.filled_by(200, island => Int(island / 2 == (50 + at) % 100)))
  YesNoTable.new(twins + rare)
}

fn main() {
  var rng = random.new(2027)
  scan = Scan.of_yes_no(twins_among_rare_species(), edit rng, samples: 99_999)
  for pair in scan.findings(:high, 0.05) {
    Console.print("{pair.position} {pair.adjusted_high().to_fixed(9)}")
  }
}
