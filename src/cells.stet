// A table's cells as plain rows of numbers, which is how callers give and read both kinds of table.

import ./totals { Totals, none_negative }

// A cell is named by its row and then its column, both numbered from 0.
pub type TableError =
  | uneven_row(Int)
  | negative_cell(Int, Int)
  | not_yes_or_no(Int, Int)
  | too_large

TableError is Shown {
  fn text(self) -> Text {
    match self {
      :uneven_row(row) => "row {row} isn't as long as row 0"
      :negative_cell(row, column) => "the cell in row {row}, column {column} is negative"
      :not_yes_or_no(row, column) => "the cell in row {row}, column {column} is neither 0 nor 1"
      :too_large => "the cells add up to more than {Int.max_value()}"
    }
  }
}

// The package's main rule: the cells have just these totals, and none of them is negative.
pub spec fn has_totals(cells: [List<Int>], rows: [Int], columns: [Int]) -> Bool {
  cells.size == rows.size
    and (every at, row in cells {
      row.size == columns.size and none_negative(row) and row.sum() == rows[at]
    })
    and every column, total in columns { column_sum(cells, column) == total }
}

pub spec fn column_sum(cells: [List<Int>], column: Int) -> Int {
  cells.sum(row => row.get(column) else 0)
}

pub spec fn is_yes_or_no(cells: [List<Int>]) -> Bool {
  every row in cells {
    every cell in row { 0 <= cell <= 1 }
  }
}

// The rows are equally long, no cell is negative, and the grand total fits in an Int.
pub spec fn is_table(cells: [List<Int>]) -> Bool {
  (every row in cells { row.size == cells[0].size and none_negative(row) })
    and cells.sum(row => row.sum()) <= Int.max_value()
}

// Adds up the rows and the columns.
internal fn totals_of(cells: [List<Int>]) -> Totals fails TableError {
  claim succeeds == is_table(cells)
  claim if succeeds { has_totals(cells, result.rows, result.columns) }

  width = cells.first()?.size else 0
  var rows = List<Int>(), columns = List.filled(width, 0)
  for at, row in cells {
    invariant columns.size == width and has_totals(cells[..at], rows, columns)
    invariant none_negative(columns) and none_negative(rows)
    invariant rows.sum() == cells[..at].sum(each => each.sum()) and columns.sum() == rows.sum()

    if row.size != width { fail :uneven_row(at) }
    if row.find_where(cell => cell < 0) is some(column) { fail :negative_cell(at, column) }
    rows.push(add_row(edit columns, row) else fail :too_large)
  }

  Totals.new(rows, columns) catch e {
    if e is :too_large { fail :too_large }
    panic("the rows and columns of one table disagree: {e}")
  }
}

// Adds each cell to its column's total, and returns the row's. Returns none if a total overflows.
fn add_row(edit columns: [Int], row: [Int]) -> Int? {
  require columns.size == row.size
  proved require none_negative(columns) and none_negative(row)
  claim if result is none { (old columns).sum() + row.sum() > Int.max_value() }
  claim if result is some(sum) { columns.sum() == (old columns).sum() + sum }
  claim if result is some(sum) {
    sum == row.sum()
      and every column, cell in row { columns[column] == (old columns)[column] + cell }
  }

  var sum = 0
  for column, cell in row {
    sum = try sum.checked_add(cell)
    columns[column] = try columns[column].checked_add(cell)
  }

  sum
}
