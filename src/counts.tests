test "a table knows its totals" {
  counts = CountTable.new([[1, 0, 5], [2, 0, 7]])
  expect counts.cells[1][2] == 7
  expect counts.totals == Totals.new([6, 9], [3, 0, 12])
}

test "a table may be empty" {
  expect CountTable.new([]).totals == Totals.new([], [])
  expect CountTable.new([[], []]).totals == Totals.new([0, 0], [])
}

test "cells that aren't a table of counts are refused, with the place" {
  expect CountTable.new([[1, 2], [3, 4], [5]]) fails :uneven_row(2)
  expect CountTable.new([[1, 2], [-3, 4]]) fails :negative_cell(1, 0)
}

test "the cells may add up to any Int, but no more" {
  most = Int.max_value()
  expect CountTable.new([[most - 1, 0], [0, 1]]).totals.grand_total == most
  expect CountTable.new([[most, 1]]) fails :too_large
  expect CountTable.new([[most], [1]]) fails :too_large
  expect CountTable.new([[most, 0], [0, 1]]) fails :too_large
}
