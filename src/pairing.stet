// Chooses the two rows of each trade. It sees the totals and never the cells, and makes each choice
// afresh. So a run of trades is as likely as the run that undoes it, and no table is favored.

import random { Rng }
import ./totals { Totals }

// The places from `start` up to but not including `end`, in a Pairing's `rows`.
data Span { start: Int, end: Int }

internal type Pairing {
  internal readonly rows: List<Int>,  // These are in order of their totals.
  similar: List<Span>,  // For each of them, this is where the rows with a similar total are.
}

internal fn Pairing.new(rows: [Int], totals: Totals) -> Pairing {
  claim is_permutation(result.rows, rows) and result.rows.size == rows.size

  var sorted = copy rows
  sorted.sort_by_int(row => totals.rows[row])
  similar = similar_spans(sorted.map(row => totals.rows[row]))
  Pairing { rows: sorted, similar }
}

// For each of these ascending totals, returns the places of that total and the next larger one.
// The largest total has none, and takes the next smaller.
fn similar_spans(totals: [Int]) -> List<Span> {
  // The places where each run of equal totals starts, and then where the last one ends.
  edges = List
    .filled_by(totals.size + 1, at => at)
    .filter(at => at == 0 or at == totals.size or totals[at - 1] != totals[at])

  var spans = List<Span>()
  for run in 0..edges.size - 1 {
    last = min(run + 2, edges.size - 1)
    spans.grow_to(edges[run + 1], Span { start: edges[max(last - 2, 0)], end: edges[last] })
  }

  spans
}

// Picks any row, and a partner for it. Half of the time the partner has a similar total, since in a
// nearly nested table only such rows have anything to trade. Otherwise it's any other row, so that
// every pair can trade and every table can be reached.
internal fn Pairing.pick(self, edit rng: Rng) -> (Int, Int) {
  require @rows.size >= 2

  // One number gives both the row and the coin toss, and the toss is an index and not a branch. A
  // trade in a small table is so quick that a second number and a branch would slow it noticeably.
  drawn = rng.below(2 * @rows.size)
  first = drawn / 2
  partners = [@similar[first], Span { start: 0, end: @rows.size }][drawn % 2]
  other = partners.start + rng.below(partners.end - partners.start - 1)
  (@rows[first], @rows[other + Int(other >= first)])
}
