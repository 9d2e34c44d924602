// A row of yes-or-no cells, packed 64 to a word, with column 0 in the first word's lowest bit.

// Says whether the row has a yes in this column.
pub spec fn is_yes(row: [u64], column: Int) -> Bool {
  0 <= column < 64 * row.size and has_bit(row[column / 64], column % 64)
}

pub spec fn yes_count(row: [u64]) -> Int { row.sum(word => word.count_ones()) }

// The row has just enough words for this many columns, and its spare bits are clear.
pub spec fn has_width(row: [u64], width: Int) -> Bool {
  row.size == (width + 63) / 64 and every column in width..64 * row.size { not is_yes(row, column) }
}

// The row and the cells have their yeses in the same columns.
pub spec fn matches(row: [u64], cells: [Int]) -> Bool {
  has_width(row, cells.size) and every column, cell in cells { cell == Int(is_yes(row, column)) }
}

internal fn has(row: [u64], column: Int) -> Bool {
  require 0 <= column < 64 * row.size
  claim result == is_yes(row, column)

  (row[column / 64] >> (column % 64)) & 1 == 1
}

internal fn count(row: [u64]) -> Int {
  claim result == yes_count(row)

  row.sum(word => word.count_ones())
}

internal fn count_shared(row: [u64], other: [u64]) -> Int {
  require row.size == other.size

  var shared = 0
  for at, word in row { shared += (word & other[at]).count_ones() }
  shared
}

internal fn empty(width: Size) -> List<u64> { List.filled((width + 63) / 64, 0) }

internal fn pack(cells: [Int]) -> List<u64> {
  proved require every cell in cells { 0 <= cell <= 1 }
  claim matches(result, cells) and yes_count(result) == cells.sum()

  var row = empty(cells.size)
  for column, cell in cells {
    invariant every at in 0..64 * row.size { is_yes(row, at) == (at < column and cells[at] == 1) }

    if cell == 1 { add(edit row, column) }
  }

  proof same_count(row, cells)
  row
}

internal fn add(edit row: [u64], column: Int) {
  require 0 <= column < 64 * row.size
  claim every at: Int { is_yes(row, at) == (at == column or is_yes(old row, at)) }

  row[column / 64] |= u64(1) << (column % 64)
}

internal fn unpack(row: [u64], width: Size) -> List<Int> {
  proved require has_width(row, width)
  claim result.size == width and matches(row, result) and result.sum() == yes_count(row)

  cells = List.filled_by(width, column => Int(has(row, column)))
  proof same_count(row, cells)
  cells
}

proof fn same_count(row: [u64], cells: [Int]) {
  require matches(row, cells)
  claim yes_count(row) == cells.sum()

  words_count_columns(row, row.size)
  prove range_list(cells.size, 64 * row.size).count(column => is_yes(row, column)) == 0
}

proof fn words_count_columns(row: [u64], words: Int) {
  require 0 <= words <= row.size
  claim yes_count(row[..words]) == range_list(0, 64 * words).count(column => is_yes(row, column))

  if words > 0 {
    words_count_columns(row, words - 1)
    word_counts_bits(row[words - 1])
    first_bits_are_columns(row, words - 1, 64)
  }
}

proof fn first_bits_are_columns(row: [u64], at: Int, bits: Int) {
  require 0 <= at < row.size, 0 <= bits <= 64
  claim range_list(0, 64 * at + bits).count(column => is_yes(row, column))
    == range_list(0, 64 * at).count(column => is_yes(row, column))
      + range_list(0, bits).count(bit => has_bit(row[at], bit))

  if bits > 0 { first_bits_are_columns(row, at, bits - 1) }
}

proof fn word_counts_bits(word: u64) {
  claim word.count_ones() == range_list(0, 64).count(bit => has_bit(word, bit))
}
