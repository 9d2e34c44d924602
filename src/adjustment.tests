import random { Rng }

// Each table is a list of its items' numbers.
fn peaks_of(totals: [(Int, Int)], tables: [List<Int>]) -> Peaks {
  var census = Census.new(totals)
  for numbers in tables { census.add(numbers) }

  var peaks = census.finish()
  for numbers in tables { peaks.add(numbers) }
  peaks
}

test "items with the same totals in either order share a pool" {
  tables: List<List<Int>> = [[5, 0], [6, 1], [7, 2]]

  // Alone, the first item's 5 is as rare as the other's 0. Pooled, every table has a lower number.
  expect peaks_of([(1, 2), (1, 3)], tables).rivals(tables[0])[0].low == 1
  expect peaks_of([(1, 2), each((1, 2), (2, 1))], tables).rivals(tables[0])[0].low == 3
}

test "equally rare numbers are told apart by their distances" {
  tables: List<List<Int>> = [[0, 5], [9, 4], [10, 6]]
  peaks = peaks_of([(1, 1), (2, 2)], tables)
  expect peaks.rivals(tables[0])[0] == Rivals { low: 1, high: 3, two_sided: 1 }
  expect peaks.rivals(tables[1])[1] == Rivals { low: 2, high: 3, two_sided: 3 }
}

test "distances that differ only by rounding are tied" {
  factor = each(2..40)
  tables: List<List<Int>> = [[0, 3 * factor], [3, 0], [7, 8 * factor], [8, 7 * factor]]
  peaks = peaks_of([(1, 1), (2, 2)], tables)
  expect peaks.rivals(tables[0])[0].low == 2 and peaks.rivals(tables[1])[1].low == 2
}

fn random_totals(items: Size, edit rng: Rng) -> List<(Int, Int)> {
  List.filled_by(items, _ => (rng.below(3), rng.below(3)))
}

fn random_tables(tables: Size, items: Size, edit rng: Rng) -> List<List<Int>> {
  spreads = List.filled_by(items, _ => [1, 2, 4, 100][rng.below(4)])
  List.filled_by(tables, _ => spreads.map(spread => rng.below(spread)))
}

// This is why false findings are rare: a random table is as likely to be any one of the tables.
test "at most k of the tables have an item with k rivals or fewer" (
  size: u8,
  items: u8,
  seed: Int,
) {
  var rng = random.new(seed)
  tables = random_tables(1 + size % 30, items % 12, edit rng)
  peaks = peaks_of(random_totals(items % 12, edit rng), tables)
  rivals = tables.map(numbers => peaks.rivals(numbers))
  for most in 0..=tables.size {
    expect rivals.count(found => found.any(item => item.low <= most)) <= most
    expect rivals.count(found => found.any(item => item.high <= most)) <= most
    expect rivals.count(found => found.any(item => item.two_sided <= most)) <= most
  }
}

test "a table in which an item is as far out is always its rival" (size: u8, items: u8, seed: Int) {
  var rng = random.new(seed)
  tables = random_tables(1 + size % 30, items % 12, edit rng)
  peaks = peaks_of(random_totals(items % 12, edit rng), tables)
  for at, rivals in peaks.rivals(tables[0]) {
    expect tables.count(numbers => numbers[at] <= tables[0][at]) <= rivals.low <= tables.size
    expect tables.count(numbers => numbers[at] >= tables[0][at]) <= rivals.high <= tables.size
  }
}
