// Scans 200 species on 100 sites, or with the argument `rank`, ranks them by C-score. The first two
// species never meet, and the rest are random.

import margins { Ranking, Scan, YesNoTable }
import random

fn main() {
  var rng = random.new(2027)
  observed = YesNoTable.new(List.filled_by(200, row => List.filled_by(100, column => {
    Int(if row < 2 { column / 50 == row } else { rng.chance(0.4) })
  })))

  if Env.args() is ["rank"] {
    Console.print("{Ranking.of_yes_no(observed, found => found.c_score(), edit rng)}")
    return
  }

  scan = Scan.of_yes_no(observed, edit rng)
  Console.print("{scan}")
  for pair in scan.findings(:low, 0.05) { Console.print("{pair.position} {pair.adjusted_low()}") }
}
