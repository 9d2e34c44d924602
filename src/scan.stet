// Judges many pairs or cells of one table against one set of samples.

import random { Rng }
import ./adjustment { Census, Rivals }
import ./chain { Spacing, keeps_spacing }
import ./counts { CountTable }
import ./positions {
  ItemError, Position, cells_to_scan, is_good_cell, is_good_pair, pairs_to_scan, smaller_first,
}
import ./sample { Origin, default_samples }
import ./sampler { Sampler }
import ./side { Side }
import ./summary {
  Places, default_places, mean_text, p_text, p_units, rounding_keeps_order, summary_line,
}
import ./tally { Tallies }
import ./walk { TwoWayWalk }
import ./yes_no { YesNoTable }

pub type Scan {
  pub readonly items: List<Item>,
  pub readonly samples: Size,
  pub readonly origin: Origin,
}
  claim every item in @items { item.below + item.tied + item.above == @samples }

// A pair of rows or a cell. Its `number` in the observed table is how many columns the rows share,
// or the cell's count. `below`, `tied` and `above` count the samples on each side of that.
pub type Item {
  pub readonly position: Position,
  pub readonly number: Int,
  pub readonly below: Size,
  pub readonly tied: Size,
  pub readonly above: Size,
  mean_of_samples: F64?,
  exact_sum: i128?,
  deviations_above_mean: F64?,
  rivals: Rivals,
}
  claim @below + @tied < @rivals.low <= @below + @tied + @above + 1
  claim @above + @tied < @rivals.high <= @below + @tied + @above + 1
  claim @rivals.two_sided <= @below + @tied + @above + 1

// The largest adjusted p-value that counts as a finding.
pub type Level = F64 where 0.0 < it <= 1.0

// Scans the cells of a table of counts, among the draws that `Ranking.of_counts` would make. It
// scans the `items` in the order given, or else every cell.
pub fn Scan.of_counts(
  observed: CountTable,
  edit rng: Rng,
  samples: Size = default_samples,
  items: [(Int, Int)]? = none,
) -> Scan fails ItemError {
  spec rows = observed.totals.rows.size
  spec columns = observed.totals.columns.size
  claim succeeds
    == if items is some(listed) {
      every at in 0..listed.size { is_good_cell(rows, columns, listed, at) }
    } else {
      true
    }

  claim if fails { identical(rng, old rng) }
  claim if succeeds { result.samples == samples and result.origin == :independent }
  claim if succeeds and items is some(listed) { result.items.map(item => item.position) == listed }

  positions = cells_to_scan(observed.totals.rows.size, observed.totals.columns.size, items)
  Scan.new(:counts(observed), positions, samples, edit rng)
}

// Scans the pairs of rows of a yes-or-no table, among the samples that `Ranking.of_yes_no` would
// take. As there, the p-values are valid however slowly the chain mixes. It scans the `items` in
// the order given, or else every pair.
pub fn Scan.of_yes_no(
  observed: YesNoTable,
  edit rng: Rng,
  samples: Size = default_samples,
  spacing: Spacing? = none,
  items: [(Int, Int)]? = none,
) -> Scan fails ItemError {
  claim succeeds
    == if items is some(listed) {
      every at in 0..listed.size { is_good_pair(observed.totals.rows.size, listed, at) }
    } else {
      true
    }

  claim if fails { identical(rng, old rng) }
  claim if succeeds {
    result.samples == samples
      and result.origin is :chain(apart)
      and keeps_spacing(observed.totals, spacing, apart)
  }

  claim if succeeds and items is some(listed) {
    result.items.map(item => item.position) == listed.map(entry => smaller_first(entry))
  }

  positions = pairs_to_scan(observed.totals.rows.size, items)
  Scan.new(:yes_no(TwoWayWalk.new(observed, spacing)), positions, samples, edit rng)
}

// No table's most extreme item is known until the pools are full. Keeping every sample until then
// would take far too much memory, so the same samples are made twice.
fn Scan.new(sampler: Sampler, positions: [Position], samples: Size, edit rng: Rng) -> Scan {
  claim result.samples == samples and result.origin == sampler.origin()
  claim result.items.map(item => item.position) == positions

  observed = sampler.observed_numbers(positions)
  var replay = copy rng

  var tallies = Tallies.new(observed)
  var census = Census.new(positions.map(position => sampler.totals_at(position)))
  census.add(observed)
  spec var taken = 0
  sampler.each_sample(positions, samples, edit rng, numbers => {
    invariant tallies.samples == taken

    spec taken += 1
    tallies.add(numbers)
    census.add(numbers)
  })

  prove taken == samples
  var peaks = census.finish()
  peaks.add(observed)
  sampler.each_sample(positions, samples, edit replay, numbers => peaks.add(numbers))

  rivals = peaks.rivals(observed)
  items = List.filled_by(positions.size, at => Item.new(positions[at], tallies, at, rivals[at]))
  Scan { items, samples, origin: sampler.origin() }
}

// The items that stand out on this side, most remarkable first. If the table is just a random one,
// the chance that there are any is at most the level.
pub fn Scan.findings(self, side: Side, level: Level) -> List<Item> {
  claim is_permutation(result, @items.filter(item => item.adjusted(side) <= level))
  claim result.is_sorted_by(item => (item.adjusted(side), item.own(side), item.position))

  // Scanning never turns up an item that wouldn't have stood out alone.
  claim every item in result { item.own(side) <= level }

  var found = @items.filter(item => item.adjusted(side) <= level)
  found.sort_by(item => (item.adjusted(side), item.own(side), item.position))
  found
}

Scan is Shown {
  fn text(self) -> Text {
    "{@items.size.with_noun("item", "items")} among {@samples.with_noun("sample", "samples")} ({@origin})"
  }
}

fn Item.new(position: Position, tallies: Tallies, at: Int, rivals: Rivals) -> Item {
  // A table in which this item is as far out is a rival, so no adjusted p-value is below its own.
  require tallies.samples - tallies.above[at] + 1 <= rivals.low <= tallies.samples + 1
  require tallies.samples - tallies.below[at] + 1 <= rivals.high <= tallies.samples + 1
  require rivals.two_sided <= tallies.samples + 1

  Item {
    position,
    number: tallies.observed[at],
    below: tallies.below[at],
    tied: tallies.samples - tallies.below[at] - tallies.above[at],
    above: tallies.above[at],
    mean_of_samples: tallies.mean(at),
    exact_sum: tallies.exact_sum(at),
    deviations_above_mean: tallies.effect_size(at),
    rivals,
  }
}

// The item's own p-value for a number at least as low as the observed one.
pub fn Item.p_low(self) -> F64 { @share_of_tables(@below + @tied + 1) }

// The item's own p-value for a number at least as high as the observed one.
pub fn Item.p_high(self) -> F64 { @share_of_tables(@above + @tied + 1) }

// Twice the smaller of the item's own one-sided p-values, and at most 1.
pub fn Item.p_two_sided(self) -> F64 { min(1.0, 2.0 * min(@p_low(), @p_high())) }

// The share of the tables in which some scanned item is at least as extreme on the low side.
pub fn Item.adjusted_low(self) -> F64 {
  claim 0.0 < @p_low() <= result <= 1.0

  @share_of_tables(@rivals.low)
}

// The share of the tables in which some scanned item is at least as extreme on the high side.
pub fn Item.adjusted_high(self) -> F64 {
  claim 0.0 < @p_high() <= result <= 1.0

  @share_of_tables(@rivals.high)
}

// The same with each number on its more extreme side, or the item's own two-sided p-value if that's
// larger.
pub fn Item.adjusted_two_sided(self) -> F64 {
  claim 0.0 < @p_two_sided() <= result <= 1.0

  max(@share_of_tables(@rivals.two_sided), @p_two_sided())
}

fn Item.own(self, side: Side) -> F64 {
  match side {
    :low => @p_low()
    :high => @p_high()
    :two_sided => @p_two_sided()
  }
}

fn Item.adjusted(self, side: Side) -> F64 {
  match side {
    :low => @adjusted_low()
    :high => @adjusted_high()
    :two_sided => @adjusted_two_sided()
  }
}

// The tables are the samples and the observed one.
fn Item.share_of_tables(self, tables: Int) -> F64 { F64(tables) / F64(@below + @tied + @above + 1) }

// The mean of the item's numbers in the samples, or none if there are no samples.
pub fn Item.mean(self) -> F64? { @mean_of_samples }

// How many standard deviations the observed number is above that mean. It's none if the item has
// the same number in every sample.
pub fn Item.effect_size(self) -> F64? { @deviations_above_mean }

// One line for a paper, like a ranking's, that ends with the adjusted p-value for the same side. It
// leaves out the position, so that the caller can put their own names in front.
pub fn Item.summary(self, side: Side, places: Places = default_places) -> Text {
  claim never panics

  mean = mean_text(@mean(), @exact_sum, @below + @tied + @above, places)
  line = summary_line("{@number}", mean, @effect_size(), side, @own(side), places)
  "{line}, adjusted {p_text(@adjusted(side), places)}"
}

// The adjusted p-value isn't below the item's own, even once they're rounded for a summary.
pub proof fn rounded_adjusted_is_not_below_own(item: Item, side: Side, places: Places) {
  claim p_units(item.own(side), places) <= p_units(item.adjusted(side), places)

  rounding_keeps_order(item.own(side), item.adjusted(side), places)
}
