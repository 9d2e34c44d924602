// The README's examples, which also show that a seed goes on giving the same samples. If a change
// is meant to use the random numbers differently, update the README with these.

import random
import ./src/helpers { crowded_staircase, five_species, heads, three_by_three }

test "the README's two species get the ranking that it shows" {
  var rng = random.new(2027)
  found = Ranking.of_yes_no(five_species(), sampled => F64(sampled.shared(0, 1)), edit rng)
  expect "{found}"
    == "of 9,999 samples (from a chain, 25 trades apart), 0 below, 550 tied and 9449 above"
  expect found.p_low().to_fixed(3) == "0.055"
}

test "the README's scans give the findings that it shows" {
  var rng = random.new(2027)
  pairs = Scan.of_yes_no(five_species(), edit rng)
  expect "{pairs}" == "10 items among 9,999 samples (from a chain, 25 trades apart)"
  first = pairs.items[0]
  expect (first.position, first.p_low(), first.adjusted_low()) == ((0, 1), 0.0551, 0.4072)
  expect pairs.findings(:low, 0.05).is_empty()

  counted = Scan.of_counts(three_by_three(), edit rng)
  expect counted.findings(:two_sided, 0.05).map(cell => (cell.position, cell.adjusted_two_sided()))
    == [((0, 0), 0.0005)]
  expect counted.items[0].summary(:two_sided, places: 4)
    == "observed 18, expected 9.7389, effect size 3.8365, two-sided p = 0.0002, adjusted p = 0.0005"
}

test "the README's totals give the tables that it shows" {
  var rng = random.new(2027)
  given = Totals.new(rows: [2, 1, 2], columns: [2, 2, 1])
  drawn = CountTable.draw(given, edit rng)
  expect drawn.table.cells == [[1, 0, 1], [0, 1, 0], [1, 1, 0]] and drawn.origin == :independent

  var trading = Chain.new(YesNoTable.with_totals(given))
  for trades in [315, 15] {
    traded = trading.next(edit rng)
    expect traded.table.cells() == [[1, 1, 0], [0, 0, 1], [1, 1, 0]]
      and traded.origin == :chain(trades)
  }
}

test "the README's answer stops moving as its spacing and warm-up are raised tenfold" {
  set_time_limit(120s)
  given = crowded_staircase(100).totals

  default_spacing = Chain.new(YesNoTable.with_totals(given)).spacing
  lines = [1, 10, 100].map(factor => {
    spacing = Spacing.of(factor * default_spacing)
    warm_up = factor * 20 * default_spacing
    var rng = random.new(2027)
    found = Ranking.of_yes_no_totals(
      given,
      7.0,
      sampled => F64(heads(sampled)),
      edit rng,
      samples: 99,
      spacing,
      warm_up,
    )

    "{found.origin}: {found.summary(:high, places: 2)}"
  })

  expect lines == [
    "from a chain, 4,600 trades apart: observed 7.00, expected 4.49, effect size 1.81, high p = 0.03",
    "from a chain, 46,000 trades apart: observed 7.00, expected 4.75, effect size 1.38, high p = 0.15",
    "from a chain, 460,000 trades apart: observed 7.00, expected 4.74, effect size 1.46, high p = 0.15",
  ]
}
