test "a table knows its cells and its totals" {
  found = YesNoTable.new([[1, 0, 1], [0, 0, 1]])
  expect found.has(0, 2) and not found.has(1, 0)
  expect found.totals == Totals.new([2, 1], [1, 0, 2])
}

test "cells read back at any width" {
  width = each(0, 1, 63, 64, 65, 128, 200)
  cells = List.filled_by(3, row => List.filled_by(width, column => Int((row + column) % 3 != 1)))
  expect YesNoTable.new(cells).cells() == cells
}

test "cells that aren't a yes-or-no table are refused, with the place" {
  expect YesNoTable.new([[1, 0], [0, 2]]) fails :not_yes_or_no(1, 1)
  expect YesNoTable.new([[1, -1]]) fails :not_yes_or_no(0, 1)
  expect YesNoTable.new([[1, 0], [1]]) fails :uneven_row(1)
}
