// Which items a scan judges: pairs of rows in a yes-or-no table, or cells in a table of counts.

// A pair's two rows, with the smaller first, or a cell's row and column.
pub type Position = (Int, Int)

internal fn all_pairs(rows: Size) -> List<Position> {
  var pairs = List<Position>()
  for first in 0..rows {
    for second in first + 1..rows { pairs.push((first, second)) }
  }

  pairs
}

internal fn all_cells(rows: Size, columns: Size) -> List<Position> {
  var cells = List<Position>()
  for row in 0..rows {
    for column in 0..columns { cells.push((row, column)) }
  }

  cells
}
