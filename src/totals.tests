test "totals that agree are kept as they were given" {
  totals = Totals.new([3, 0, 4], [5, 2])
  expect totals.rows == [3, 0, 4] and totals.columns == [5, 2] and totals.grand_total == 7
}

test "a table may have no rows or no columns" {
  expect Totals.new([], []) succeeds
  expect Totals.new([], [0, 0]) succeeds
  expect Totals.new([0], []) succeeds
}

test "totals that no table can meet are refused, with the reason" {
  expect Totals.new([3, -1], [1, 1]) fails :negative_row(1)
  expect Totals.new([1, 1], [-1, 3]) fails :negative_column(0)
  expect Totals.new([1, 2], [4]) fails :sums_differ(3, 4)
  expect "{TotalsError.sums_differ(3, 4)}"
    == "the row totals add up to 3, but the column totals to 4"
  expect "{TotalsError.negative_row(1)}" == "row 1 has a negative total"
  expect "{TotalsError.negative_column(0)}" == "column 0 has a negative total"
}

test "totals with two faults are refused for one of them" {
  expect Totals.new([1, -1], [-1, 5]) fails :negative_row(1)
  expect Totals.new([Int.max_value(), 1], [1]) fails :too_large
  expect "{TotalsError.too_large}" == "the totals add up to more than 9223372036854775807"
}

test "the grand total may be any Int" {
  most = Int.max_value()
  expect Totals.new([most - 1, 1], [most]).grand_total == most
  expect Totals.new([most, 1], [1, most]) fails :too_large
  expect Totals.new([most], [1, most]) fails :too_large
}
