// The numbers that a group of alike items have in all the tables, which say how extreme each is.

import math { ExactSum }
import ./extremeness { Extremeness, more_extreme }
import ./histogram { Histogram }

internal type Pool {
  items: Int,
  numbers: List<Int>,  // These are the different numbers, in ascending order.
  before: List<Int>,   // This counts the numbers below each of those, and then all of them.
  // The mean's distance above the lowest number, and the standard deviation. Both are multiplied by
  // the count of numbers, so that a distance from the mean is exact, however large the numbers are.
  scaled_mean: i128,
  scaled_deviation: F64,
}

// `seen` says how many times each number came up among that many `items`. It can't be empty.
internal fn Pool.new(items: Int, seen: Histogram) -> Pool {
  entries = seen.entries()
  numbers = entries.map(entry => entry.0)
  var before: List<Int> = [0], count = 0, scaled_mean: i128 = 0
  for (number, times) in entries {
    count += times
    before.push(count)
    scaled_mean += i128(number - numbers[0]) * times
  }

  var squares = ExactSum.new()
  for (number, times) in entries {
    squares.add(F64(times) * F64(i128(number - numbers[0]) * count - scaled_mean).powi(2))
  }

  scaled_deviation = (squares.value() / F64(count)).sqrt()
  Pool { items, numbers, before, scaled_mean, scaled_deviation }
}

internal fn Pool.low_side(self, number: Int) -> Extremeness {
  as_low = @before[@numbers.partition_point(other => other <= number)]
  Extremeness { rarity: as_low.ceil_div(@items), distance: -@deviations_above_mean(number) }
}

internal fn Pool.high_side(self, number: Int) -> Extremeness {
  as_high = @count() - @before[@numbers.partition_point(other => other < number)]
  Extremeness { rarity: as_high.ceil_div(@items), distance: @deviations_above_mean(number) }
}

// Says whether it's worth the search that `low_side` makes, for a caller that only wants this
// rarity or a smaller one. It isn't if too many different numbers are further out. A yes promises
// nothing.
internal fn Pool.is_worth_low_search(self, number: Int, rarity: Int) -> Bool {
  i128(rarity) * @items >= @numbers.size or number < @numbers[rarity * @items]
}

// The same, for `high_side`.
internal fn Pool.is_worth_high_search(self, number: Int, rarity: Int) -> Bool {
  i128(rarity) * @items >= @numbers.size or number > @numbers[@numbers.size - 1 - rarity * @items]
}

// The most extreme that any of the numbers is, on either side.
internal fn Pool.utmost(self) -> Extremeness {
  more_extreme(@low_side(@numbers[0]), @high_side(@numbers[@numbers.size - 1]))
}

fn Pool.count(self) -> Int { @before[@numbers.size] }

fn Pool.deviations_above_mean(self, number: Int) -> F64 {
  if @numbers.size == 1 { return 0.0 }
  F64(i128(number - @numbers[0]) * @count() - @scaled_mean) / @scaled_deviation
}
