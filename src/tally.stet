// Where each item's number falls among its numbers in the samples. A scan has too many of those to
// keep, so they're added up as they come.

import ./mean { Mean, largest_exact }
import ./standing { Standing }

// One item's observed number, and how it compares with that item's numbers in the samples.
internal data Tally { number: Int, standing: Standing, mean: Mean, effect_size: F64? }

// Each list has an entry for each item. That's faster than a list of records, since the loops over
// them can be vectorized.
internal type Tallies {
  internal readonly samples: Int = 0,
  observed: List<Int>,
  below: List<Int>,
  above: List<Int>,
  // An item's largest sampled number is only kept to decide whether its mean is shown exactly.
  largest: List<Int>,
  // The sums are of distances from the first sample, so that large numbers lose no precision. Even
  // the largest counts vary so little that an Int holds the distances of billions of samples.
  base: List<Int>,
  sum: List<Int>,
  sum_of_squares: List<F64>,
}

internal fn Tallies.new(observed: [Int]) -> Tallies {
  zeros = observed.map(_ => 0)
  Tallies {
    observed,
    below: zeros,
    above: zeros,
    largest: zeros,
    base: zeros,
    sum: zeros,
    sum_of_squares: observed.map(_ => 0.0),
  }
}

// Takes each item's number in one sample.
internal simd fn Tallies.add(edit self, numbers: [Int]) {
  if @samples == 0 { @base = numbers }
  @samples += 1
  for at, number in numbers {
    @below[at] += Int(number < @observed[at])
    @above[at] += Int(number > @observed[at])
    @largest[at] = max(@largest[at], number)
    @sum[at] += number - @base[at]
  }

  // AVX2 can't convert an Int to a float, so this would keep the loop above from being vectorized.
  for at, number in numbers {
    offset = F64(number - @base[at])
    @sum_of_squares[at] += offset * offset
  }
}

// Takes an item's place in the scan.
internal fn Tallies.of_item(self, at: Int) -> Tally {
  (below, above) = (@below[at], @above[at])
  Tally {
    number: @observed[at],
    standing: Standing { below, tied: @samples - below - above, above },
    mean: Mean { value: @mean(at), samples: @samples, exact_sum: @exact_sum(at) },
    effect_size: @effect_size(at),
  }
}

fn Tallies.mean(self, at: Int) -> F64? {
  if @samples == 0 { none } else { F64(@base[at]) + F64(@sum[at]) / F64(@samples) }
}

// The sum of the numbers, or none if one has more than 15 digits. No number is negative.
fn Tallies.exact_sum(self, at: Int) -> i128? {
  if @largest[at] > largest_exact { none } else { i128(@base[at]) * @samples + @sum[at] }
}

fn Tallies.effect_size(self, at: Int) -> F64? {
  if @sum_of_squares[at] == 0.0 { return none }
  mean_offset = F64(@sum[at]) / F64(@samples)
  variance = (@sum_of_squares[at] - F64(@sum[at]) * mean_offset) / F64(@samples - 1)
  (F64(@observed[at] - @base[at]) - mean_offset) / variance.sqrt()
}
