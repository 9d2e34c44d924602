fn pool_of(items: Int, numbers: [Int]) -> Pool {
  var seen = Histogram.new()
  for number in numbers { seen.add(number) }
  Pool.new(items, seen)
}

test "a rarity counts the numbers as far out or further, for each item, and is rounded up" {
  pool = pool_of(2, [5, 2, 4, 9, 4, 7, 4, 5])
  expect [2, 4, 5, 7, 9].map(number => pool.low_side(number).rarity) == [1, 2, 3, 4, 4]
  expect [2, 4, 5, 7, 9].map(number => pool.high_side(number).rarity) == [4, 4, 2, 1, 1]
}

// These have a mean of 5, and a variance of 4 if that divides by all eight.
test "a distance is in standard deviations, however large the numbers are" {
  base = each(0, Int.max_value() - 9)
  pool = pool_of(2, [5, 2, 4, 9, 4, 7, 4, 5].map(number => base + number))
  expect [2, 5, 9].map(number => pool.low_side(base + number).distance) == [1.5, 0.0, -2.0]
  expect [2, 5, 9].map(number => pool.high_side(base + number).distance) == [-1.5, 0.0, 2.0]
}

test "a pool may span every Int" {
  pool = pool_of(1, [0, Int.max_value(), 0, Int.max_value()])
  expect pool.low_side(0) == Extremeness { rarity: 2, distance: 1.0 }
  expect pool.high_side(Int.max_value()) == Extremeness { rarity: 2, distance: 1.0 }
}

test "a pool that never varies gives a distance of 0" {
  pool = pool_of(3, [7; 6])
  expect pool.low_side(7) == Extremeness { rarity: 2, distance: 0.0 }
  expect pool.high_side(7) == Extremeness { rarity: 2, distance: 0.0 }
}

type FewNumbers = List<u8> where it.size <= 64

test "a number is only passed over if it's less rare than was asked" (
  numbers: FewNumbers,
  items: u8,
) {
  if numbers.is_empty() { return }
  pool = pool_of(1 + items % 4, numbers.map(number => Int(number)))
  for number in numbers {
    for rarity in pool.low_side(number).rarity..=numbers.size {
      expect pool.is_worth_low_search(number, rarity)
    }

    for rarity in pool.high_side(number).rarity..=numbers.size {
      expect pool.is_worth_high_search(number, rarity)
    }
  }
}
