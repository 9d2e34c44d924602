import random
import ./bit_row { pack, unpack }
import ./helpers { fits, random_cells }

test "a trade keeps each row's total and each column's" (width: u8, seed: Int) {
  var rng = random.new(seed)
  cells = random_cells(2, width, edit rng)
  var first = pack(cells[0]), second = pack(cells[1])
  trade_rows(edit first, edit second, edit rng)
  traded = [unpack(first, width), unpack(second, width)]
  expect traded[0].sum() == cells[0].sum() and traded[1].sum() == cells[1].sum()
  for column in 0..width {
    expect traded[0][column] + traded[1][column] == cells[0][column] + cells[1][column]
  }
}

fn row_of(columns: [Int]) -> List<u64> {
  pack(List.filled_by(130, column => Int(columns.has(column))))
}

test "every deal is equally likely, across words" {
  var rng = random.new(8), seen = Map<List<u64>, Int>()
  start = (row_of([0, 5, 63, 64]), row_of([1, 5, 100, 128, 129]))
  for _ in 0..35_000 {
    var first = copy start.0, second = copy start.1
    trade_rows(edit first, edit second, edit rng)
    seen.increment(first)
  }

  // The first row gets three of the seven pooled columns.
  expect seen.size == 35 and fits(seen.values(), [1.0 / 35.0; 35])
}

test "each column of a large pool is as likely as any other to go to the first row" {
  width = each(40, 400)
  cells = List.filled_by(width, column => Int(column % 4 == 0))
  start = (pack(cells), pack(cells.map(cell => 1 - cell)))
  var rng = random.new(24), seen = List.filled(width, 0)
  for _ in 0..2_000_000 / width {
    var first = copy start.0, second = copy start.1
    trade_rows(edit first, edit second, edit rng)
    for column, cell in unpack(first, width) { seen[column] += cell }
  }

  expect fits(seen, List.filled(width, 1.0 / F64(width)))
}
