// Asks whether Darwin's finches avoid each other, and then tries a table of counts and some
// impossible totals.

import margins { Chain, CountTable, Ranking, Shortfall, Totals, YesNoTable }
import random { Rng }

const cactus_finch = 4
const large_cactus_finch = 5

// Thirteen species on seventeen of the Galápagos Islands, from Sanderson (2000).
fn finches() -> YesNoTable {
  YesNoTable.new([
    [0, 0, 1, 1, 1, 1, 1, 1, 1, 1, 0, 1, 1, 1, 1, 1, 1],  // Large ground finch
    [1, 1, 1, 1, 1, 1, 1, 1, 1, 1, 0, 1, 0, 1, 1, 0, 0],  // Medium ground finch
    [1, 1, 1, 1, 1, 1, 1, 1, 1, 1, 1, 1, 0, 1, 1, 0, 0],  // Small ground finch
    [0, 0, 1, 1, 1, 0, 0, 1, 0, 1, 0, 1, 1, 0, 1, 1, 1],  // Sharp-beaked ground finch
    [1, 1, 1, 0, 1, 1, 1, 1, 1, 1, 0, 1, 0, 1, 1, 0, 0],  // Cactus finch
    [0, 0, 0, 0, 0, 0, 0, 0, 0, 0, 1, 0, 1, 0, 0, 0, 0],  // Large cactus finch
    [0, 0, 1, 1, 1, 1, 1, 1, 1, 0, 0, 1, 0, 1, 1, 0, 0],  // Large tree finch
    [0, 0, 0, 0, 0, 0, 0, 0, 0, 0, 0, 1, 0, 0, 0, 0, 0],  // Medium tree finch
    [0, 0, 1, 1, 1, 1, 1, 1, 1, 1, 0, 1, 0, 0, 1, 0, 0],  // Small tree finch
    [0, 0, 1, 1, 1, 1, 1, 1, 1, 1, 0, 1, 0, 1, 1, 0, 0],  // Vegetarian finch
    [0, 0, 1, 1, 1, 0, 1, 1, 0, 1, 0, 0, 0, 0, 0, 0, 0],  // Woodpecker finch
    [0, 0, 1, 1, 0, 0, 0, 0, 0, 0, 0, 0, 0, 0, 0, 0, 0],  // Mangrove finch
    [1, 1, 1, 1, 1, 1, 1, 1, 1, 1, 1, 1, 1, 1, 1, 1, 1],  // Warbler finch
  ])
}

fn show_finches(edit rng: Rng) {
  observed = finches()
  pair = Ranking.of_yes_no(
    observed,
    found => F64(found.shared(cactus_finch, large_cactus_finch)),
    edit rng,
  )
  Console.print("The two cactus finches share {pair.observed} islands.")
  Console.print("  {pair}: p = {pair.p_low().to_fixed(4)}")

  community = Ranking.of_yes_no(observed, found => found.c_score(), edit rng)
  Console.print("All the finches have a C-score of {community.observed.to_fixed(2)}.")
  Console.print("  {community}: p = {community.p_high().to_fixed(4)}")

  var chain = Chain.new(observed)
  sample = chain.next(edit rng)
  Console.print("Here they are, beside one sample ({sample.origin}):")
  sampled = sample.table.cells()
  for at, row in observed.cells() { Console.print("  {picture(row)}   {picture(sampled[at])}") }
}

fn picture(row: [Int]) -> Text {
  row.map(cell => if cell == 1 { "#" } else { "." }).join("")
}

// Job satisfaction by income, from Agresti's Categorical Data Analysis (2002).
fn survey() -> CountTable {
  CountTable.new([[1, 3, 10, 6], [2, 3, 10, 7], [1, 6, 14, 12], [0, 1, 9, 11]])
}

fn show_survey(edit rng: Rng) {
  ranking = Ranking.of_counts(survey(), counts => counts.chi_square(), edit rng)
  Console.print("A survey has a chi-square of {ranking.observed.to_fixed(2)}.")
  Console.print("  {ranking}: p = {ranking.p_high().to_fixed(4)}")
}

fn show_refusal() {
  _ = YesNoTable.with_totals(Totals.new([3, 1, 3], [3, 3, 1])) catch Shortfall(shortfall) {
    Console.print("Refused: {shortfall}")
  }
}

fn main() {
  var rng = random.new(1835)
  show_finches(edit rng)
  show_survey(edit rng)
  show_refusal()
}
