// Judges many pairs or cells of one table against one set of samples.

import random { Rng }
import ./chain { Chain, Spacing }
import ./counts { CountTable }
import ./items { ItemError, Position, cells_to_scan, pairs_to_scan }
import ./ranking { default_samples }
import ./sample { Origin }
import ./sampler { Sampler }
import ./tally { Tally }
import ./yes_no { YesNoTable }

pub type Scan {
  pub readonly items: List<Item>,
  pub readonly samples: Size,
  pub readonly origin: Origin,
}

// A pair of rows or a cell. Its `number` in the observed table is how many columns the rows share,
// or the cell's count. `below`, `tied` and `above` count the samples on each side of that.
pub type Item {
  pub readonly position: Position,
  pub readonly number: Int,
  pub readonly below: Size,
  pub readonly tied: Size,
  pub readonly above: Size,
  mean_of_samples: F64?,
  deviations_above_mean: F64?,
}

// Scans the cells of a table of counts, among the draws that `Ranking.of_counts` would make. It
// scans the `items` in the order given, or else every cell.
pub fn Scan.of_counts(
  observed: CountTable,
  edit rng: Rng,
  samples: Size = default_samples,
  items: [(Int, Int)]? = none,
) -> Scan fails ItemError {
  positions = cells_to_scan(observed.totals.rows.size, observed.totals.columns.size, items)
  Scan.new(:counts(observed), positions, samples, edit rng)
}

// Scans the pairs of rows of a yes-or-no table, among the samples that `Ranking.of_yes_no` would
// take. As there, the p-values are valid however slowly the chain mixes. It scans the `items` in
// the order given, or else every pair.
pub fn Scan.of_yes_no(
  observed: YesNoTable,
  edit rng: Rng,
  samples: Size = default_samples,
  spacing: Spacing? = none,
  items: [(Int, Int)]? = none,
) -> Scan fails ItemError {
  positions = pairs_to_scan(observed.totals.rows.size, items)
  Scan.new(:yes_no(Chain.new(observed, spacing, warm_up: 0)), positions, samples, edit rng)
}

fn Scan.new(sampler: Sampler, positions: [Position], samples: Size, edit rng: Rng) -> Scan {
  var tallies = sampler.observed_numbers(positions).map(number => Tally.new(number))
  sampler.each_sample(positions, samples, edit rng, numbers => {
    for at, number in numbers { tallies[at].add(number) }
  })

  items = List.filled_by(positions.size, at => Item.new(positions[at], tallies[at]))
  Scan { items, samples, origin: sampler.origin() }
}

Scan is Shown {
  fn text(self) -> Text {
    "{@items.size.with_noun("item", "items")} among {@samples.with_noun("sample", "samples")} ({@origin})"
  }
}

fn Item.new(position: Position, tally: Tally) -> Item {
  Item {
    position,
    number: tally.observed,
    below: tally.below,
    tied: tally.samples - tally.below - tally.above,
    above: tally.above,
    mean_of_samples: tally.mean(),
    deviations_above_mean: tally.effect_size(),
  }
}

// The item's own p-value for a number at least as low as the observed one.
pub fn Item.p_low(self) -> F64 { @share_of_tables(@below + @tied + 1) }

// The item's own p-value for a number at least as high as the observed one.
pub fn Item.p_high(self) -> F64 { @share_of_tables(@above + @tied + 1) }

// Twice the smaller of the item's own one-sided p-values, and at most 1.
pub fn Item.p_two_sided(self) -> F64 { min(1.0, 2.0 * min(@p_low(), @p_high())) }

// The tables are the samples and the observed one.
fn Item.share_of_tables(self, tables: Int) -> F64 { F64(tables) / F64(@below + @tied + @above + 1) }

// The mean of the item's numbers in the samples, or none if there are no samples.
pub fn Item.mean(self) -> F64? { @mean_of_samples }

// How many standard deviations the observed number is above that mean. It's none if the item has
// the same number in every sample.
pub fn Item.effect_size(self) -> F64? { @deviations_above_mean }
