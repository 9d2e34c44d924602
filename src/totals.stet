// The row and column totals that every sample has to keep.

// Totals that some table of counts can meet. A yes-or-no table may still be unable to.
pub type Totals {
  pub readonly rows: List<Int>,
  pub readonly columns: List<Int>,
  pub readonly grand_total: Int,
}
  claim none_negative(@rows) and none_negative(@columns)
  claim @rows.sum() == @grand_total and @columns.sum() == @grand_total

pub Totals is Equal

// Rows and columns are numbered from 0.
pub type TotalsError =
  | negative_row(Int)
  | negative_column(Int)
  | sums_differ(Int, Int)  // These are the sums of the rows and of the columns.
  | too_large

TotalsError is Shown {
  fn text(self) -> Text {
    match self {
      :negative_row(row) => "row {row} has a negative total"
      :negative_column(column) => "column {column} has a negative total"
      :sums_differ(rows, columns) =>
        "the row totals add up to {rows}, but the column totals to {columns}"
      :too_large => "the totals add up to more than {Int.max_value()}"
    }
  }
}

pub fn Totals.new(rows: [Int], columns: [Int]) -> Totals fails TotalsError {
  claim succeeds
    == (none_negative(rows)
      and none_negative(columns)
      and rows.sum() == columns.sum()
      and rows.sum() <= Int.max_value())
  claim if succeeds { result.rows == rows and result.columns == columns }

  if rows.find_where(total => total < 0) is some(row) { fail :negative_row(row) }
  if columns.find_where(total => total < 0) is some(column) { fail :negative_column(column) }
  row_sum = checked_sum(rows) else fail :too_large
  column_sum = checked_sum(columns) else fail :too_large
  if row_sum != column_sum { fail :sums_differ(row_sum, column_sum) }
  Totals { rows, columns, grand_total: row_sum }
}

// Returns none if the sum doesn't fit in an Int.
fn checked_sum(numbers: [Int]) -> Int? {
  proved require none_negative(numbers)
  claim if result is some(sum) { sum == numbers.sum() } else { numbers.sum() > Int.max_value() }

  var sum = 0
  for number in numbers { sum = try sum.checked_add(number) }
  sum
}

pub spec fn none_negative(numbers: [Int]) -> Bool {
  every number in numbers { number >= 0 }
}
