// Builds one yes-or-no table with given totals, for a chain to start from.

import ./bit_row
import ./totals { Totals }

// Gives each row the columns that have the most yeses left to place. Ryser showed that this meets
// the totals if any table does, so they mustn't have a shortfall.
internal fn fill_greedily(totals: Totals) -> List<List<u64>> {
  // Both lists are in order of the yeses that a column has left, from most to fewest.
  columns = List
    .filled_by(totals.columns.size, column => column)
    .sorted_by(column => -totals.columns[column])
  var unplaced = columns.map(column => totals.columns[column])
  totals.rows.map(total => {
    var row = bit_row.empty(columns.size)
    take_from_largest(edit unplaced, total, at => bit_row.add(edit row, columns[at]))
    row
  })
}

// Takes 1 from each of the `count` largest numbers, and passes their positions to `taken`. Among
// equal numbers it chooses the last ones, which keeps the list in descending order.
fn take_from_largest(edit numbers: [Int], count: Int, taken: fn(Int)) {
  require 0 <= count <= numbers.size

  if count == 0 { return }
  smallest = numbers[count - 1]
  ties_start = numbers.partition_point(number => number > smallest)
  ties_end = numbers.partition_point(number => number >= smallest)
  for rank in 0..count {
    at = if rank < ties_start { rank } else { rank + ties_end - count }
    numbers[at] -= 1
    taken(at)
  }
}
