test "a refusal's message names the place" {
  expect "{TableError.uneven_row(2)}" == "row 2 isn't as long as row 0"
  expect "{TableError.negative_cell(1, 0)}" == "the cell in row 1, column 0 is negative"
  expect "{TableError.not_yes_or_no(3, 4)}" == "the cell in row 3, column 4 is neither 0 nor 1"
  expect "{TableError.too_large}" == "the cells add up to more than 9223372036854775807"
}

test "a table is accepted however tall or wide it is" {
  (height, width) = each((5000, 3), (3, 5000))
  totals = totals_of(List.filled(height, List.filled(width, 1)))
  expect totals.rows == List.filled(height, width) and totals.columns == List.filled(width, height)
}
