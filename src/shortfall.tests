import random
import ./helpers { splits_of, tables_with }

test "rows that are only impossible together are named together" {
  shortfall = find_shortfall(Totals.new([3, 1, 3], [3, 3, 1])) else panic("it wasn't refused")
  expect shortfall == Shortfall { rows: [0, 2], needed: 6, available: 5 }
  expect "{shortfall}"
    == "no yes-or-no table has these totals: rows 0, 2 need 6 yeses, but the columns can supply only 5"
}

test "each row that's longer than the table is wide is named" {
  expect find_shortfall(Totals.new([4, 0, 3, 1], [4, 4]))
    == Shortfall { rows: [0, 2], needed: 7, available: 4 }
}

test "a column that's longer than the table is tall leaves some rows short" {
  shortfall = find_shortfall(Totals.new([1, 2], [3, 0])) else panic("it wasn't refused")
  expect "{shortfall}".ends_with("row 1 needs 2 yeses, but the columns can supply only 1")
}

test "the largest totals are refused without overflow" {
  most = Int.max_value()
  expect find_shortfall(Totals.new([most], [most]))
    == Shortfall { rows: [0], needed: most, available: 1 }
}

// Tries every group of rows.
fn plain_shortfall(rows: [Int], columns: [Int]) -> Shortfall? {
  groups = List.filled_by(1 << rows.size, mask => {
    group = List.filled_by(rows.size, row => row).filter(row => (mask >> row) & 1 == 1)
    Shortfall {
      rows: group,
      needed: group.sum(row => rows[row]),
      available: columns.sum(total => min(total, group.size)),
    }
  })

  groups
    .filter(group => group.needed > group.available)
    .min_by(group => (group.available - group.needed, group.rows.size))
}

test "small totals are refused just when no table has them, and the worst rows are named" {
  (height, width) = each((3, 3), (4, 2), (2, 4))
  for total in 0..=height * width + 1 {
    for rows in splits_of(total, height, most: width + 1) {
      for columns in splits_of(total, width, most: height + 1) {
        found = find_shortfall(Totals.new(rows, columns))
        expect (found is not none) == tables_with(rows, columns, largest_cell: 1).is_empty()
        expect found == plain_shortfall(rows, columns)
      }
    }
  }
}

test "the worst rows of up to ten are named" (rows: [u8; 10], height: u8, seed: Int) {
  var rng = random.new(seed), columns = List.filled(8, 0)
  totals = rows[..height % 11].map(total => Int(total) % 10)
  for _ in 0..totals.sum() { columns[min(rng.below(8), rng.below(8))] += 1 }
  expect find_shortfall(Totals.new(totals, columns)) == plain_shortfall(totals, columns)
}
