import random
import ./helpers { fits }

test similar_spans {
  []     => []
  [4, 4] => [Span { start: 0, end: 2 }, Span { start: 0, end: 2 }]
  [1, 9] => [Span { start: 0, end: 2 }, Span { start: 0, end: 2 }]
}

// The chance that a row gets this partner, worked out from the README's words.
fn partner_chance(totals: [Int], row: Int, partner: Int) -> F64 {
  own = totals[row]
  next = totals.filter(total => total > own).min()
    else totals.filter(total => total < own).max()
    else own
  similar = totals.count(total => total == own or total == next) - 1
  is_similar = totals[partner] == own or totals[partner] == next
  0.5 / F64(totals.size - 1) + if is_similar { 0.5 / F64(similar) } else { 0.0 }
}

test "every two rows are paired, and those with similar totals more often" (size: u8, seed: Int) {
  var rng = random.new(seed)
  totals = List.filled_by(2 + size % 7, _ => rng.below(6).pow(2))
  rows = List.filled_by(totals.size, row => row)
  pairing = Pairing.new(rows, Totals.new(totals, [totals.sum()]))
  pairs = rows.flat_map(row => rows.filter(other => other != row).map(other => (row, other)))
  var seen = Map.of(pairs, pair => (pair, 0))
  for _ in 0..10_000 { seen.increment(pairing.pick(edit rng)) }

  expect seen.size == pairs.size and seen.values().all(times => times > 0)
  expect fits(
    seen.values(),
    pairs.map(((row, partner)) => partner_chance(totals, row, partner) / F64(totals.size)),
  )
}
