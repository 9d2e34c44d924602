import margins { Scan }
import system { FakeLog, FakeStdout }

test "the demo finds the finches remarkable, and refuses the impossible totals" {
  set_time_limit(120s)
  var stdout = FakeStdout.new()
  code = with Console = edit stdout, Log = FakeLog.new() { main() }
  expect code == 0
  printed = stdout.out.utf8_lossy()
  expect printed.contains("The two cactus finches share 0 islands.")
  expect printed.contains("rows 0, 2 need 6 yeses")
}

// Roberts and Stone's statistic: the mean square of the islands that two species share.
fn mean_square_shared(found: YesNoTable) -> F64 {
  species = found.totals.rows.size
  var sum = 0
  for first in 0..species {
    for second in 0..first { sum += found.shared(first, second).pow(2) }
  }

  F64(sum) / F64(species * (species - 1) / 2)
}

// Chen, Diaconis, Holmes and Liu (2005) give 53.1, and a p-value of about 0.0004.
test "the finches get their published p-value" {
  set_time_limit(120s)
  var rng = random.new(2005)
  ranking = Ranking.of_yes_no(finches(), mean_square_shared, edit rng, samples: 100_000)
  expect ranking.observed.to_fixed(1) == "53.1"
  expect 0.0002 < ranking.p_high() < 0.0008
}

// R's fisher.test gives 0.7827 for this table.
test "the survey gets its published p-value" {
  var rng = random.new(2002)
  ranking = Ranking.of_counts(survey(), counts => {
    var surprise = 0.0
    for cell in counts.cells.flat_map(row => row) { surprise += F64(cell + 1).ln_gamma() }
    surprise
  }, edit rng, samples: 50_000)

  expect (ranking.p_high() - 0.7827).abs() < 0.007
}

test "few pairs of finches stand out once all 78 are allowed for" {
  set_time_limit(120s)
  var rng = random.new(2027)
  scan = Scan.of_yes_no(finches(), edit rng)
  expect scan.items.size == 78 and scan.items.count(pair => pair.p_low() < 0.05) == 8
  expect scan.findings(:low, 0.2).map(pair => pair.position).sorted()
    == [(1, 5), (2, 3), (3, 4), (4, 5), (5, 9)]
  expect scan.findings(:high, 0.05).is_empty()

  alike = scan.items.filter(pair => pair.position == (5, 6) or pair.position == (5, 8))
  expect alike[0].adjusted_low() == alike[1].adjusted_low() and 0.3 < alike[0].adjusted_low() < 0.38

  // The warbler finch is on every island.
  with_warbler = scan.items.filter(pair => pair.position.1 == 12)
  expect with_warbler.size == 12
  for pair in with_warbler {
    expect [pair.p_low(), pair.p_high(), pair.p_two_sided()] == [1.0; 3]
    expect [pair.adjusted_low(), pair.adjusted_high(), pair.adjusted_two_sided()] == [1.0; 3]
    expect pair.effect_size() is none
  }
}
