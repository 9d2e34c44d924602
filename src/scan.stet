// Judges many pairs or cells of one table against one set of samples.

import random { Rng }
import ./adjustment { Census }
import ./chain { Spacing, keeps_spacing }
import ./counts { CountTable }
import ./item { Item }
import ./positions {
  ItemError, Position, cells_to_scan, is_good_cell, is_good_pair, pairs_to_scan, smaller_first,
}
import ./sample { Origin, default_samples }
import ./sampler { Sampler }
import ./side { Side }
import ./tally { Tallies }
import ./walk { TwoWayWalk }
import ./yes_no { YesNoTable }

pub type Scan {
  pub readonly items: List<Item>,
  pub readonly samples: Size,
  pub readonly origin: Origin,
}
  claim every item in @items { item.below + item.tied + item.above == @samples }

// The largest adjusted p-value that counts as a finding.
pub type Level = F64 where 0.0 < it <= 1.0

// Scans the cells of a table of counts, among the draws that `Ranking.of_counts` would make. It
// scans the `items` in the order given, or else every cell.
pub fn Scan.of_counts(
  observed: CountTable,
  edit rng: Rng,
  samples: Size = default_samples,
  items: [(Int, Int)]? = none,
) -> Scan fails ItemError {
  spec rows = observed.totals.rows.size
  spec columns = observed.totals.columns.size
  claim succeeds
    == if items is some(listed) {
      every at in 0..listed.size { is_good_cell(rows, columns, listed, at) }
    } else {
      true
    }

  claim if fails { identical(rng, old rng) }
  claim if succeeds { result.samples == samples and result.origin == :independent }
  claim if succeeds and items is some(listed) { result.items.map(item => item.position) == listed }

  positions = cells_to_scan(observed.totals.rows.size, observed.totals.columns.size, items)
  Scan.new(:counts(observed), positions, samples, edit rng)
}

// Scans the pairs of rows of a yes-or-no table, among the samples that `Ranking.of_yes_no` would
// take. As there, the p-values are valid however slowly the chain mixes. It scans the `items` in
// the order given, or else every pair.
pub fn Scan.of_yes_no(
  observed: YesNoTable,
  edit rng: Rng,
  samples: Size = default_samples,
  spacing: Spacing? = none,
  items: [(Int, Int)]? = none,
) -> Scan fails ItemError {
  claim succeeds
    == if items is some(listed) {
      every at in 0..listed.size { is_good_pair(observed.totals.rows.size, listed, at) }
    } else {
      true
    }

  claim if fails { identical(rng, old rng) }
  claim if succeeds {
    result.samples == samples
      and result.origin is :chain(apart)
      and keeps_spacing(observed.totals, spacing, apart)
  }

  claim if succeeds and items is some(listed) {
    result.items.map(item => item.position) == listed.map(entry => smaller_first(entry))
  }

  positions = pairs_to_scan(observed.totals.rows.size, items)
  Scan.new(:yes_no(TwoWayWalk.new(observed, spacing)), positions, samples, edit rng)
}

// No table's most extreme item is known until the pools are full. Keeping every sample until then
// would take far too much memory, so the same samples are made twice.
fn Scan.new(sampler: Sampler, positions: [Position], samples: Size, edit rng: Rng) -> Scan {
  claim result.samples == samples and result.origin == sampler.origin()
  claim result.items.map(item => item.position) == positions

  observed = sampler.observed_numbers(positions)
  var replay = copy rng

  var tallies = Tallies.new(observed)
  var census = Census.new(positions.map(position => sampler.totals_at(position)))
  census.add(observed)
  spec var taken = 0
  sampler.each_sample(positions, samples, edit rng, numbers => {
    invariant tallies.samples == taken

    spec taken += 1
    tallies.add(numbers)
    census.add(numbers)
  })

  // So the tallies have seen every sample, and each item's counts add up to that many.
  prove taken == samples
  var peaks = census.finish()
  peaks.add(observed)
  sampler.each_sample(positions, samples, edit replay, numbers => peaks.add(numbers))

  rivals = peaks.rivals(observed)
  items =
    List.filled_by(positions.size, at => Item.new(positions[at], tallies.of_item(at), rivals[at]))
  Scan { items, samples, origin: sampler.origin() }
}

// The items that stand out on this side, most remarkable first. If the table is just a random one,
// the chance that there are any is at most the level.
pub fn Scan.findings(self, side: Side, level: Level) -> List<Item> {
  claim is_permutation(result, @items.filter(item => item.adjusted(side) <= level))
  claim result.is_sorted_by(item => (item.adjusted(side), item.own(side), item.position))

  // Scanning never turns up an item that wouldn't have stood out alone.
  claim every item in result { item.own(side) <= level }

  var found = @items.filter(item => item.adjusted(side) <= level)
  found.sort_by(item => (item.adjusted(side), item.own(side), item.position))
  found
}

Scan is Shown {
  fn text(self) -> Text {
    "{@items.size.with_noun("item", "items")} among {@samples.with_noun("sample", "samples")} ({@origin})"
  }
}
