import random
import ./helpers { random_cells }
import ./ranking { Ranking }

// The table in the README.
fn five_species() -> YesNoTable {
  YesNoTable.new([
    [1, 1, 1, 1, 0, 0, 0, 0],
    [0, 0, 0, 0, 1, 1, 1, 1],
    [1, 0, 1, 0, 1, 1, 0, 0],
    [0, 1, 1, 0, 0, 1, 0, 1],
    [1, 0, 0, 1, 1, 0, 1, 0],
  ])
}

fn three_by_three() -> CountTable { CountTable.new([[18, 6, 5], [9, 14, 13], [8, 12, 19]]) }

fn positions_of(items: [Item]) -> List<Position> { items.map(item => item.position) }

test "a yes-or-no scan has every pair, in order of position" {
  var rng = random.new(2027)
  scan = Scan.of_yes_no(five_species(), edit rng)
  expect positions_of(scan.items)
    == [(0, 1), (0, 2), (0, 3), (0, 4), (1, 2), (1, 3), (1, 4), (2, 3), (2, 4), (3, 4)]
  expect scan.samples == 9999 and scan.origin == :chain(25)
  expect "{scan}" == "10 items among 9,999 samples (from a chain, 25 trades apart)"

  pair = scan.items[0]
  expect (pair.number, pair.below, pair.tied, pair.above) == (0, 0, 550, 9449)
}

test "a scan of counts has every cell, in order of position" {
  var rng = random.new(40)
  scan = Scan.of_counts(CountTable.new([[1, 2, 3], [4, 5, 6]]), edit rng)
  expect positions_of(scan.items) == [(0, 0), (0, 1), (0, 2), (1, 0), (1, 1), (1, 2)]
  expect scan.items.map(item => item.number) == [1, 2, 3, 4, 5, 6]
  expect "{scan}" == "6 items among 9,999 samples (drawn independently)"
}

fn are_near(found: F64?, expected: F64?) -> Bool {
  if found is some(a) and expected is some(b) { a.is_near(b, 1e-9) } else { found == expected }
}

fn expect_ranked_alike(item: Item, alone: Ranking) {
  expect F64(item.number) == alone.observed
  expect (item.below, item.tied, item.above) == (alone.below, alone.tied, alone.above)
  expect item.p_low() == alone.p_low() and item.p_high() == alone.p_high()
  expect item.p_two_sided() == alone.p_two_sided()
  expect are_near(item.mean(), alone.mean()) and are_near(item.effect_size(), alone.effect_size())
}

test "a pair gets what ranking it alone gives" (height: u8, width: u8, samples: u8, seed: Int) {
  spacing: Spacing? = each(none, 1)
  var rng = random.new(seed)
  observed = YesNoTable.new(random_cells(height % 7, width % 80, edit rng))
  before = copy rng
  scan = Scan.of_yes_no(observed, edit rng, samples % 30, spacing)
  for item in scan.items {
    (first, second) = item.position
    var twin = copy before
    expect_ranked_alike(
      item,
      Ranking.of_yes_no(observed, found => { F64(found.shared(first, second)) }, edit twin, samples
        % 30, spacing),
    )
  }

  var twin = copy before
  ranking = Ranking.of_yes_no(observed, found => found.c_score(), edit twin, samples % 30, spacing)
  expect scan.samples == ranking.values.size and scan.origin == ranking.origin
  expect rng.next() == twin.next()
}

fn random_counts(height: Size, width: Size, most: Int, edit rng: Rng) -> CountTable {
  CountTable.new(List.filled_by(height, _ => List.filled_by(width, _ => rng.below(most + 1))))
}

test "a cell gets what ranking it alone gives" (height: u8, width: u8, samples: u8, seed: Int) {
  var rng = random.new(seed)
  observed = random_counts(height % 4, width % 5, each(2, 1000), edit rng)
  before = copy rng
  scan = Scan.of_counts(observed, edit rng, samples % 30)
  for item in scan.items {
    (row, column) = item.position
    var twin = copy before
    expect_ranked_alike(
      item,
      Ranking.of_counts(observed, drawn => { F64(drawn.cells[row][column]) }, edit twin, samples
        % 30),
    )
  }

  var twin = copy before
  ranking = Ranking.of_counts(observed, drawn => drawn.chi_square(), edit twin, samples % 30)
  expect scan.samples == ranking.values.size and scan.origin == ranking.origin
  expect rng.next() == twin.next()
}

// The first row fixes the second, so each cell of the second is ranked as a small one is.
test "counts that are too large for a float are compared exactly" {
  huge = Int.max_value() / 2 - 10
  var rng = random.new(41)
  scan = Scan.of_counts(CountTable.new([[5, 1], [huge, huge + 4]]), edit rng, samples: 999)
  small = scan.items[0]
  large = scan.items[2]
  expect small.below > 0 and small.tied > 0 and small.above > 0
  expect (large.below, large.tied, large.above) == (small.above, small.tied, small.below)
  expect small.effect_size() is some(size) and are_near(large.effect_size(), -size)
}

test "a scan may have no items" {
  var rng = random.new(42)
  expect Scan.of_yes_no(YesNoTable.new([[1, 0, 1]]), edit rng).items.is_empty()
  expect Scan.of_yes_no(YesNoTable.new([]), edit rng).items.is_empty()
  expect Scan.of_counts(CountTable.new([[], []]), edit rng).items.is_empty()
}

test "listed items are scanned in the order given, and a pair may be either way round" {
  var rng = random.new(2027)
  scan = Scan.of_yes_no(five_species(), edit rng, items: [(0, 2), (1, 0)])
  expect positions_of(scan.items) == [(0, 2), (0, 1)]
  pair = scan.items[1]
  expect (pair.number, pair.below, pair.tied, pair.above) == (0, 0, 550, 9449)

  cells = Scan.of_counts(three_by_three(), edit rng, 9, [(2, 2), (0, 1), (1, 0)]).items
  expect positions_of(cells) == [(2, 2), (0, 1), (1, 0)]
  expect cells.map(cell => cell.number) == [19, 6, 9]
}

test "an empty list gives no items, and uses the random numbers as a ranking does" {
  var rng = random.new(43), twin = random.new(43)
  expect Scan.of_yes_no(five_species(), edit rng, samples: 9, items: []).items.is_empty()
  expect Scan.of_counts(three_by_three(), edit rng, samples: 9, items: []).items.is_empty()

  _ = Ranking.of_yes_no(five_species(), _ => 0.0, edit twin, samples: 9)
  _ = Ranking.of_counts(three_by_three(), _ => 0.0, edit twin, samples: 9)
  expect rng.next() == twin.next()
}

fn pairs_refusal(items: [(Int, Int)]) -> Text {
  var rng = random.new(44), unused = random.new(44)
  _ = Scan.of_yes_no(five_species(), edit rng, items: items) catch e {
    expect rng.next() == unused.next()
    return "{e}"
  }

  "accepted"
}

test pairs_refusal {
  [(0, 1), (2, 2)]         => "entry 1 of the list, (2, 2), pairs a row with itself"
  [(0, 5)]                 => "entry 0 of the list, (0, 5), is outside the table"
  [(5, 0)]                 => "entry 0 of the list, (5, 0), is outside the table"
  [(-1, 0)]                => "entry 0 of the list, (-1, 0), is outside the table"
  [(5, 5)]                 => "entry 0 of the list, (5, 5), is outside the table"
  [(0, 1), (1, 0)]         => "entry 1 of the list, (1, 0), repeats an earlier item"
  [(3, 4), (3, 4), (9, 0)] => "entry 1 of the list, (3, 4), repeats an earlier item"
  [(4, 0), (0, 3)]         => "accepted"
}

fn cells_refusal(items: [(Int, Int)]) -> Text {
  var rng = random.new(45), unused = random.new(45)
  _ = Scan.of_counts(three_by_three(), edit rng, items: items) catch e {
    expect rng.next() == unused.next()
    return "{e}"
  }

  "accepted"
}

test cells_refusal {
  [(0, 1), (1, 0), (2, 2)] => "accepted"
  [(0, 3)]                 => "entry 0 of the list, (0, 3), is outside the table"
  [(3, 0)]                 => "entry 0 of the list, (3, 0), is outside the table"
  [(0, -1), (-1, 0)]       => "entry 0 of the list, (0, -1), is outside the table"
  [(1, 1), (1, 1)]         => "entry 1 of the list, (1, 1), repeats an earlier item"
}

test "a cell's row and column each have their own limit" {
  wide = CountTable.new([[1, 2, 3], [4, 5, 6]])
  var rng = random.new(46)
  expect Scan.of_counts(wide, edit rng, 9, [(1, 2)]).items[0].number == 6
  expect Scan.of_counts(wide, edit rng, 9, [(2, 1)]) fails ItemError {
    at: 0,
    entry: (2, 1),
    problem: :outside_table,
  }
}
