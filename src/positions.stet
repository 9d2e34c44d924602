// Which items a scan judges: pairs of rows in a yes-or-no table, or cells in a table of counts.

// A pair's two rows, with the smaller first, or a cell's row and column.
pub type Position = (Int, Int)

// The first entry of a list that can't be scanned, as it was written, and its place in that list.
pub data ItemError { at: Int, entry: (Int, Int), problem: ItemProblem }

pub type ItemProblem = outside_table | same_row | repeated

ItemError is Shown {
  fn text(self) -> Text {
    why = match @problem {
      :outside_table => "is outside the table"
      :same_row => "pairs a row with itself"
      :repeated => "repeats an earlier item"
    }

    "entry {@at} of the list, {@entry}, {why}"
  }
}

pub spec fn smaller_first(pair: Position) -> Position {
  if pair.0 <= pair.1 { pair } else { (pair.1, pair.0) }
}

// The entry is two different rows of the table, and isn't listed earlier either way round.
pub spec fn is_good_pair(rows: Int, entries: [(Int, Int)], at: Int) -> Bool {
  0 <= at < entries.size
    and 0 <= entries[at].0 < rows
    and 0 <= entries[at].1 < rows
    and entries[at].0 != entries[at].1
    and every earlier in 0..at {
      smaller_first(entries[earlier]) != smaller_first(entries[at])
    }
}

// The entry is a cell of the table, and isn't listed earlier.
pub spec fn is_good_cell(rows: Int, columns: Int, entries: [(Int, Int)], at: Int) -> Bool {
  0 <= at < entries.size
    and 0 <= entries[at].0 < rows
    and 0 <= entries[at].1 < columns
    and every earlier in 0..at { entries[earlier] != entries[at] }
}

// Returns the pairs that are listed, or all of them if there's no list.
internal fn pairs_to_scan(rows: Size, listed: [(Int, Int)]?) -> List<Position> fails ItemError {
  claim if listed is none { succeeds }
  claim if succeeds and listed is some(given) {
    result == given.map(entry => smaller_first(entry))
      and every at in 0..given.size { is_good_pair(rows, given, at) }
  }

  claim if fails ItemError(error) and listed is some(given) {
    given.get(error.at) == error.entry
      and not is_good_pair(rows, given, error.at)
      and every at in 0..error.at { is_good_pair(rows, given, at) }
  }

  entries = listed else return all_pairs(rows)
  var pairs = List<Position>(), seen = Set<Position>()
  for at, entry in entries {
    invariant every pair in seen { pairs.has(pair) }

    pair = (min(entry.0, entry.1), max(entry.0, entry.1))
    if pair.0 < 0 or pair.1 >= rows { fail ItemError { at, entry, problem: :outside_table } }
    if pair.0 == pair.1 { fail ItemError { at, entry, problem: :same_row } }
    if not seen.add(pair) { fail ItemError { at, entry, problem: :repeated } }
    pairs.push(pair)
  }

  pairs
}

// Returns the cells that are listed, or all of them if there's no list.
internal fn cells_to_scan(rows: Size, columns: Size, listed: [(Int, Int)]?) -> List<Position>
    fails ItemError {
  claim if listed is none { succeeds }
  claim if succeeds and listed is some(given) {
    result == given and every at in 0..given.size { is_good_cell(rows, columns, given, at) }
  }

  claim if fails ItemError(error) and listed is some(given) {
    given.get(error.at) == error.entry
      and not is_good_cell(rows, columns, given, error.at)
      and every at in 0..error.at { is_good_cell(rows, columns, given, at) }
  }

  entries = listed else return all_cells(rows, columns)
  var seen = Set<Position>()
  for at, entry in entries {
    invariant every cell in seen { entries[..at].has(cell) }

    is_inside = 0 <= entry.0 < rows and 0 <= entry.1 < columns
    if not is_inside { fail ItemError { at, entry, problem: :outside_table } }
    if not seen.add(entry) { fail ItemError { at, entry, problem: :repeated } }
  }

  entries
}

fn all_pairs(rows: Size) -> List<Position> {
  var pairs = List<Position>()
  for first in 0..rows {
    for second in first + 1..rows { pairs.push((first, second)) }
  }

  pairs
}

fn all_cells(rows: Size, columns: Size) -> List<Position> {
  var cells = List<Position>()
  for row in 0..rows {
    for column in 0..columns { cells.push((row, column)) }
  }

  cells
}
