import math
import random
import ./counts { CountTable }
import ./helpers { expect_panic, five_species, random_cells, three_by_three }
import ./ranking { Ranking }
import ./scan { Scan }
import ./yes_no { YesNoTable }

test number_text {
  16.125, 3          => "16.125"
  10.4, 3            => "10.400"
  0.125, 2           => "0.13"
  -0.125, 2          => "-0.13"
  2.675, 2           => "2.67"
  -9.96, 1           => "-10.0"
  -0.001, 2          => "0.00"
  -0.001, 3          => "-0.001"
  -0.0, 1            => "0.0"
  -1e-300, 9         => "0.000000000"
  1.5e-7, 9          => "0.000000150"
  -1e21, 1           => "-1000000000000000000000.0"
  F64.infinity(), 3  => "Infinity"
  -F64.infinity(), 3 => "-Infinity"
}

test "a finite number is plain digits, to the nearest last place" (number: F64, places: Places) {
  if not number.is_finite() { return }
  text = number_text(number, places)
  (whole, fraction) = text.trim_prefix("-").cut('.')
  expect not whole.is_empty() and whole.bytes.all(byte => byte.is_digit())
  expect fraction is some(digits) and digits.size == places and digits.parse_digits(10) is not none

  shown = text.to_float() else panic("{text} isn't a number")
  expect (shown - number).abs() <= 0.5 / F64(10.pow(places)) + number.abs() * F64.epsilon()
  expect text.starts_with("-") == (shown < 0.0)
}

test p_text {
  1.0, 9    => "p = 1.000000000"
  0.0551, 3 => "p = 0.055"
  0.0055, 3 => "p = 0.006"
  0.0005, 3 => "p = 0.001"
  0.0004, 3 => "p < 0.001"
  0.0001, 4 => "p = 0.0001"
  0.049, 1  => "p < 0.1"
  1e-10, 9  => "p < 0.000000001"
}

test "a p-value is rounded as its exact fraction is, with halves up, and never shows as zero" {
  tables = each(1, 3, 20, 200, 1024, 9999, 10_000)
  places = each(1..=9)
  scale = 10.pow(places)
  for count in 1..=tables {
    units = (2 * count * scale + tables) / (2 * tables)
    expected = if units == 0 {
      "p < 0.{"0".repeat(places - 1)}1"
    } else {
      "p = {units / scale}.{(units % scale).zero_pad(places)}"
    }

    expect p_text(F64(count) / F64(tables), places) == expected
  }
}

test "a ranking of two species has a summary on each side" {
  var rng = random.new(2027)
  ranking = Ranking.of_yes_no(five_species(), found => F64(found.shared(0, 1)), edit rng)
  start = "observed 0.0000, expected 1.5988, effect size -2.1244"
  expect ranking.summary(:low, 4) == "{start}, low p = 0.0551"
  expect ranking.summary(:high, 4) == "{start}, high p = 1.0000"
  expect ranking.summary(:two_sided, places: 4) == "{start}, two-sided p = 0.1102"
}

test "a ranking's summary has three places by default" {
  var rng = random.new(2027)
  ranking = Ranking.of_counts(three_by_three(), drawn => drawn.chi_square(), edit rng, 999)
  expect ranking.summary(:high)
    == "observed 16.125, expected 4.118, effect size 4.064, high p = 0.006"
}

fn constant_summary(value: F64) -> Text {
  var rng = random.new(2027)
  Ranking.of_counts(three_by_three(), _ => value, edit rng).summary(:low, 2)
}

test constant_summary {
  -0.125          => "observed -0.13, expected -0.13, low p = 1.00"
  2.675           => "observed 2.67, expected 2.67, low p = 1.00"
  -0.001          => "observed 0.00, expected 0.00, low p = 1.00"
  F64.infinity()  => "observed Infinity, low p = 1.00"
  -F64.infinity() => "observed -Infinity, low p = 1.00"
}

test "a mean of 15 digits has all nine places" {
  var rng = random.new(2027)
  ranking = Ranking.of_counts(three_by_three(), _ => 999999999999999.0, edit rng)
  expect shown_mean(ranking.summary(:low, 9)) == "999999999999999.000000000"
}

test "a value beyond every sample doesn't get a summary with a p-value of 0" {
  var rng = random.new(2027)
  ranking = Ranking.of_count_totals(three_by_three().totals, F64.infinity(), _ => 2.0, edit rng)
  start = "observed Infinity, expected"
  expect ranking.summary(:high) == "{start} 2.000, high p < 0.001"
  expect ranking.summary(:two_sided, 1) == "{start} 2.0, two-sided p < 0.1"
  expect ranking.summary(:high, 4) == "{start} 2.0000, high p = 0.0001"
}

fn ranking_of(observed: F64, values: [F64]) -> Ranking {
  var rng = random.new(53), taken = 0
  Ranking.of_count_totals(three_by_three().totals, observed, _ => {
    taken += 1
    values[taken - 1]
  }, edit rng, values.size)
}

test "every ranking has a summary, with just the parts that it has" (
  observed: F64,
  values: List<F64>,
  side: Side,
  places: Places,
) {
  ranking = ranking_of(observed, values) catch _ {
    expect observed.is_nan() or values.any(value => value.is_nan())
    return
  }

  line = ranking.summary(side, places)
  expect line.contains(", expected ") == (ranking.mean() is not none)
  expect line.contains(", effect size ") == (ranking.effect_size() is not none)
  expect not line.contains("NaN") and not line.contains("\n")
}

test "a ranking's summary doesn't accept a count of places that isn't from 1 to 9" {
  places = each(0, -1, 10)
  expect Places.of(places) is none

  expect_panic(() => {
    var rng = random.new(54)
    _ = Ranking.of_counts(three_by_three(), _ => 1.0, edit rng, samples: 9).summary(:low, places)
  })
}

test "a pair's summary has its whole number and its adjusted p-value" {
  var rng = random.new(2027)
  pair = Scan.of_yes_no(five_species(), edit rng).items[0]
  expect pair.summary(:low, 4)
    == "observed 0, expected 1.5988, effect size -2.1244, low p = 0.0551, adjusted p = 0.4072"
  expect pair.summary(:low, 9).ends_with("low p = 0.055100000, adjusted p = 0.407200000")
}

test "a finding's p-values are bounds with three places, and numbers with four" {
  observed = YesNoTable.new([
    [1, 1, 1, 1, 1, 1, 1, 0, 0, 0, 0, 0, 0, 0],
    [1, 1, 1, 1, 1, 1, 1, 0, 0, 0, 0, 0, 0, 0],
    [1, 0, 0, 0, 0, 0, 0, 1, 1, 1, 1, 1, 0, 0],
    [0, 1, 0, 0, 0, 0, 0, 1, 0, 0, 1, 1, 1, 1],
  ])

  var rng = random.new(2027)
  found = Scan.of_yes_no(observed, edit rng).findings(:high, 0.05)
  expect found.map(pair => pair.position) == [(0, 1)]
  expect found[0].summary(:high)
    == "observed 7, expected 2.795, effect size 4.430, high p < 0.001, adjusted p < 0.001"
  expect found[0].summary(:high, places: 4)
    == "observed 7, expected 2.7954, effect size 4.4303, high p = 0.0001, adjusted p = 0.0002"
}

test "a cell's summary has three places by default" {
  var rng = random.new(2027)
  cells = Scan.of_counts(three_by_three(), edit rng, 999).items
  expect cells[2].summary(:two_sided)
    == "observed 5, expected 10.400, effect size -2.433, two-sided p = 0.020, adjusted p = 0.083"
  expect cells[7].summary(:low)
    == "observed 12, expected 12.090, effect size -0.040, low p = 0.572, adjusted p = 1.000"
}

// Checks that a ranking and a scan of the first pair add up to `sum`, and returns how each of them
// shows the mean. Last comes a ranking by minus that pair's number.
fn halfway_means(seed: Int, samples: Size, sum: Int, places: Places) -> List<Text> {
  var rng = random.new(seed), twin = random.new(seed), triplet = random.new(seed)
  ranking = Ranking.of_yes_no(five_species(), found => F64(found.shared(0, 1)), edit rng, samples)
  pair = Scan.of_yes_no(five_species(), edit twin, samples).items[0]
  minus =
    Ranking.of_yes_no(five_species(), found => -F64(found.shared(0, 1)), edit triplet, samples)
  expect math.sum(ranking.values) == F64(sum)

  [ranking.summary(:low, places), pair.summary(:low, places), minus.summary(:low, places)].map(
    line => shown_mean(line)
  )
}

fn shown_mean(line: Str) -> Text {
  part = line.split(',').get(1) else panic("{line} has too few parts")
  part.trim_prefix(" expected ")
}

test halfway_means {
  246, 1000, 1625, 2 => ["1.63", "1.63", "-1.63"]
  1, 2000, 3183, 3   => ["1.592", "1.592", "-1.592"]
  3, 2000, 3219, 3   => ["1.610", "1.610", "-1.610"]
  5, 2000, 3249, 3   => ["1.625", "1.625", "-1.625"]
}

// Checks that no number with these places is nearer to the mean, and none that's as near is further
// from zero.
fn expect_exact_mean(line: Str, numbers: [Int], places: Places) {
  shown = shown_mean(line)
  units = i128.parse(shown.replace(".", ""))
  expect shown.cut('.').1?.size == places and shown.starts_with("-") == (units < 0)

  var sum: i128 = 0
  for number in numbers { sum += number }
  twice_error = 2 * (units * numbers.size - sum * 10.pow(places))
  expect twice_error.abs() < numbers.size or twice_error == sum.sign() * numbers.size
}

// Most of these counts of samples often put a mean exactly halfway.
const sample_counts: List<Int> = [1, 3, 4, 20, 40, 200, 400]

test "a ranking of whole numbers of up to 15 digits shows their exact mean" (seed: Int) {
  var rng = random.new(seed)
  most = 10.pow(each(1, 7, 15)) - 1
  (low, high) = each((0, most), (-most, most), (most - 3, most), (-most, 3 - most))
  for samples in sample_counts {
    numbers = List.filled_by(samples, _ => low + rng.below(high - low + 1))
    ranking = ranking_of(0.5, numbers.map(number => F64(number)))
    for places in 1..=9 {
      expect_exact_mean(ranking.summary(:low, places), numbers, places)
    }
  }
}

test "an item shows the exact mean that a ranking of the same samples does" (seed: Int) {
  var rng = random.new(seed)
  most = 10.pow(each(1, 7, 15)) / 2
  observed = CountTable.new(List.filled_by(2, _ => List.filled_by(2, _ => rng.below(most))))
  for samples in sample_counts {
    var twin = copy rng
    cell = Scan.of_counts(observed, edit rng, samples).items[0]
    ranking = Ranking.of_counts(observed, drawn => F64(drawn.cells[0][0]), edit twin, samples)
    numbers = ranking.values.map(value => value.to_int() else panic("{value} isn't a count"))
    for places in 1..=9 {
      expect_exact_mean(cell.summary(:low, places), numbers, places)
      expect shown_mean(cell.summary(:low, places)) == shown_mean(ranking.summary(:low, places))
    }
  }
}

test "one value that has a fraction or 16 digits leaves a ranking's mean as a float" {
  other = each(0.5, 1e15, -1e15)
  ranking = ranking_of(0.0, [999999999999999.0, other, 1.0, 0.0, 0.0, 0.0, 3.0])
  expect ranking.mean() is some(mean)
    and shown_mean(ranking.summary(:low, 9)) == number_text(mean, 9)
}

test "an item's mean is still exact when its samples reach the largest number of 15 digits" {
  var rng = random.new(56)
  number = 999999999999998
  cell = Scan.of_counts(CountTable.new([[number, 1], [number, 0]]), edit rng, 7).items[0]
  expect cell.tied > 0 and cell.above > 0
  numbers = List.filled(cell.tied, number) + List.filled(cell.above, number + 1)
  expect_exact_mean(cell.summary(:low, 9), numbers, 9)
}

test "one sample that has 16 digits leaves an item's mean as a float" {
  // The first cell is the largest number of 15 digits, or one more.
  var rng = random.new(56)
  observed = CountTable.new([[999999999999999, 1], [999999999999999, 0]])
  cell = Scan.of_counts(observed, edit rng, 7).items[0]
  expect cell.tied > 0 and cell.above > 0
  expect cell.mean() is some(mean) and shown_mean(cell.summary(:low, 9)) == number_text(mean, 9)
}

test "an item's two p-values are rounded alike" {
  var rng = random.new(1)
  cell = Scan.of_counts(CountTable.new([[3, 1], [1, 3]]), edit rng, 2, [(0, 0)]).items[0]
  expect cell.summary(:high)
    == "observed 3, expected 2.500, effect size 0.707, high p = 0.667, adjusted p = 0.667"
  expect cell.summary(:high, 1)
    == "observed 3, expected 2.5, effect size 0.7, high p = 0.7, adjusted p = 0.7"
}

test "an item's summary leaves out what it doesn't have, and writes a huge count exactly" {
  var rng = random.new(2027), twin = random.new(2027)
  pair = Scan.of_yes_no(YesNoTable.new([[1, 1], [1, 0]]), edit rng).items[0]
  expect pair.summary(:low) == "observed 1, expected 1.000, low p = 1.000, adjusted p = 1.000"

  cell = Scan.of_counts(CountTable.new([[4611686018427387905]]), edit twin, 0).items[0]
  expect cell.summary(:low) == "observed 4611686018427387905, low p = 1.000, adjusted p = 1.000"
}

test "one sample that's one trade away is written in the singular, and has no effect size" {
  observed = YesNoTable.new([[1, 0], [0, 1]])
  var rng = random.new(2027)
  ranking = Ranking.of_yes_no(observed, found => F64(found.shared(0, 1)), edit rng, 1, spacing: 1)
  expect "{ranking}" == "of 1 sample (from a chain, 1 trade apart), 0 below, 1 tied and 0 above"
  expect ranking.summary(:two_sided) == "observed 0.000, expected 0.000, two-sided p = 1.000"

  scan = Scan.of_yes_no(observed, edit rng, 1, spacing: 1)
  expect "{scan}" == "1 item among 1 sample (from a chain, 1 trade apart)"
  expect scan.items[0].summary(:two_sided)
    == "observed 0, expected 0.000, two-sided p = 1.000, adjusted p = 1.000"
}

test "a scan of large counts orders its findings, and shows a cell's exact mean" {
  observed = CountTable.new([[250600, 249400, 500], [249400, 250600, 420]])
  var rng = random.new(2027), twin = random.new(2027)
  scan = Scan.of_counts(observed, edit rng, 2000)
  expect scan.findings(:two_sided, 0.05).map(cell => cell.position)
    == [(0, 1), (1, 1), (0, 2), (1, 2), (0, 0), (1, 0)]
  expect scan.items[0].summary(:two_sided)
    == "observed 250600, expected 250029.217, effect size 2.240, two-sided p = 0.018, adjusted p = 0.033"

  ranking = Ranking.of_counts(observed, drawn => F64(drawn.cells[0][0]), edit twin, 2000)
  expect math.sum(ranking.values) == 500_058_433.0
}

test "an item beyond every sample doesn't get a summary with a p-value of 0" {
  var rng = random.new(2027)
  cell = Scan.of_counts(CountTable.new([[40, 0], [0, 40]]), edit rng).items[0]
  expect cell.summary(:high).ends_with(", high p < 0.001, adjusted p < 0.001")
  expect cell.summary(:high, 4).ends_with(", high p = 0.0001, adjusted p = 0.0001")
}

test "findings go by the unrounded p-value, and not by the one that a summary shows" {
  var rng = random.new(2027)
  scan = Scan.of_counts(CountTable.new([[40, 0], [0, 40]]), edit rng, 18, [(0, 0)])
  expect scan.items[0].adjusted_high() == 1.0 / 19.0
  expect scan.items[0].summary(:high, 2).ends_with("adjusted p = 0.05")
  expect scan.findings(:high, 0.05).is_empty()
}

// Reads a part such as "low p = 0.055". A bound is read as half of it, which is below any p-value
// that's shown in full.
fn shown_p(part: Str) -> F64 {
  number = part.words().last()?.to_float() else panic("{part} doesn't end in a number")
  if part.contains(" p < ") { number / 2.0 } else { number }
}

test "every item has a summary, whose adjusted p-value isn't below its own" (seed: Int) {
  var rng = random.new(seed)
  cells = random_cells(rng.below(6), rng.below(14), edit rng)
  weight = each(3, 1 << 55)
  counts = CountTable.new(cells.map(row => row.map(cell => cell * weight)))
  samples = rng.below(60)
  items = Scan.of_yes_no(YesNoTable.new(cells), edit rng, samples).items
    + Scan.of_counts(counts, edit rng, samples).items

  for item in items {
    for side in Side.all {
      line = item.summary(side, 1 + rng.below(9))
      expect not line.contains("NaN") and not line.contains("Infinity")
      [.., own, adjusted] = line.split(',').list() else panic("{line} has too few parts")
      expect adjusted.starts_with(" adjusted p ") and 0.0 < shown_p(own) <= shown_p(adjusted) <= 1.0
    }
  }
}

test "an item's summary doesn't accept a count of places that isn't from 1 to 9" {
  places = each(0, -1, 10)
  expect_panic(() => {
    var rng = random.new(55)
    _ = Scan.of_counts(three_by_three(), edit rng, samples: 9).items[0].summary(:low, places)
  })
}
