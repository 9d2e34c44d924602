// One step of the Curveball algorithm, from Strona and others (2014). Two rows keep the columns
// that they share, pool the rest, and are dealt as many as they put in. Every deal is equally
// likely, so a trade is as likely as the one that undoes it.

part proofs/trade

import random { Rng }
import ./bit_row { is_yes, yes_count }

internal fn trade_rows(edit first: [u64], edit second: [u64], edit rng: Rng) {
  require first.size == second.size
  claim yes_count(first) == yes_count(old first) and yes_count(second) == yes_count(old second)
  claim every column: Int {
    Int(is_yes(first, column)) + Int(is_yes(second, column))
      == Int(is_yes(old first, column)) + Int(is_yes(old second, column))
  }

  var deal = Deal {
    to_first: count_only_in(first, second),
    to_second: count_only_in(second, first),
  }

  if deal.to_first == 0 or deal.to_second == 0 { return }
  for at in 0..first.size {
    invariant every i in 0..at {
      same_columns(first[i], second[i], (old first)[i], (old second)[i])
    }

    invariant deal.to_first + deal.to_second
      == only_in(old first, old second, at) + only_in(old second, old first, at)
    invariant yes_count(first) + deal.to_first
      == yes_count(old first) + only_in(old first, old second, at)
    invariant yes_count(second) + deal.to_second
      == yes_count(old second) + only_in(old second, old first, at)

    both = first[at] & second[at]
    pool = first[at] ^ second[at]
    proof pool_counts(first[at], second[at])
    dealt = deal.first_share(pool, edit rng)
    proof dealt_counts(first[at], second[at], dealt)
    first[at] = both | dealt
    second[at] = both | (pool ^ dealt)
  }
}

fn count_only_in(row: [u64], other: [u64]) -> Int {
  require row.size == other.size
  claim result == only_in(row, other, 0)

  var count = 0
  for at, word in row { count += (word & ~other[at]).count_ones() }
  count
}

// How many more of the pooled columns each row has to get.
data Deal { to_first: Int, to_second: Int } where to_first >= 0 and to_second >= 0

// Deals one word of the pool, and returns the columns that go to the first row.
fn Deal.first_share(edit self, pool: u64, edit rng: Rng) -> u64 {
  proved require pool.count_ones() <= @to_first + @to_second
  claim result & ~pool == 0
  claim @to_first == old @to_first - result.count_ones()
  claim @to_second == old @to_second - (pool.count_ones() - result.count_ones())

  var undealt = pool, share: u64 = 0
  while undealt != 0 {
    // Each column is dealt once, and the first row's quota falls by what it has been given.
    invariant is_split(undealt, share, pool) and @to_first + share.count_ones() == old @to_first
    invariant @to_first + @to_second + pool.count_ones()
      == old @to_first + old @to_second + undealt.count_ones()

    rest = undealt & (undealt - 1)
    proof lowest_bit_counts(undealt, share, pool)

    // This has no branch, since it would be mispredicted about as often as a coin toss.
    is_first = Int(rng.below(@to_first + @to_second) < @to_first)
    share = if is_first == 1 { share | (undealt ^ rest) } else { share }
    @to_first -= is_first
    @to_second -= 1 - is_first
    undealt = rest
  }

  share
}
