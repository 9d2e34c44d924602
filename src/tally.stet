// Where one item's number falls among its numbers in the samples. A scan has too many of those to
// keep, so they're added up as they come.

import ./summary { largest_exact }

internal type Tally {
  internal readonly observed: Int,
  internal readonly samples: Int = 0,
  internal readonly below: Int = 0,
  internal readonly above: Int = 0,
  largest: Int = 0,
  // The sums are of distances from the first sample, so that large numbers lose no precision.
  base: Int = 0,
  sum: i128 = 0,
  sum_of_squares: F64 = 0.0,
}

internal fn Tally.new(observed: Int) -> Tally { Tally { observed } }

internal fn Tally.add(edit self, number: Int) {
  if @samples == 0 { @base = number }
  @samples += 1
  @below += Int(number < @observed)
  @above += Int(number > @observed)
  @largest = max(@largest, number)
  offset = number - @base
  @sum += offset
  @sum_of_squares += F64(offset) * F64(offset)
}

internal fn Tally.mean(self) -> F64? {
  if @samples == 0 { none } else { F64(@base) + F64(@sum) / F64(@samples) }
}

// The sum of the numbers, or none if one has more than 15 digits. No number is negative.
internal fn Tally.exact_sum(self) -> i128? {
  if @largest > largest_exact { none } else { i128(@base) * @samples + @sum }
}

internal fn Tally.effect_size(self) -> F64? {
  if @sum_of_squares == 0.0 { return none }
  mean_offset = F64(@sum) / F64(@samples)
  variance = (@sum_of_squares - F64(@sum) * mean_offset) / F64(@samples - 1)
  (F64(@observed - @base) - mean_offset) / variance.sqrt()
}
