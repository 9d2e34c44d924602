// Definitions and lemmas about counting bits, for the proof that a trade keeps the totals.

part of trade

// The number of yeses that the row has and the other lacks, from word `from` on.
spec fn only_in(row: [u64], other: [u64], from: Int) -> Int {
  decreases row.size - from
  claim result >= 0

  if from < 0 or from >= min(row.size, other.size) { return 0 }
  (row[from] & ~other[from]).count_ones() + only_in(row, other, from + 1)
}

// Two pairs of words have the same number of yeses in each column.
spec fn same_columns(a: u64, b: u64, c: u64, d: u64) -> Bool { a & b == c & d and a | b == c | d }

// Both words lie within the pool, and they don't overlap.
spec fn is_split(a: u64, b: u64, pool: u64) -> Bool {
  a & ~pool == 0 and b & ~pool == 0 and a & b == 0
}

proof fn lowest_bit_counts(word: u64, other: u64, pool: u64) {
  require word != 0, is_split(word, other, pool)
  claim (word & (word - 1)).count_ones() == word.count_ones() - 1
  claim (other | (word ^ (word & (word - 1)))).count_ones() == other.count_ones() + 1
  claim is_split(word & (word - 1), other, pool)
  claim is_split(word & (word - 1), other | (word ^ (word & (word - 1))), pool)
}

proof fn disjoint_counts(a: u64, b: u64) {
  require a & b == 0
  claim (a | b).count_ones() == a.count_ones() + b.count_ones()
}

proof fn pool_counts(a: u64, b: u64) {
  claim (a ^ b).count_ones() == (a & ~b).count_ones() + (b & ~a).count_ones()
  claim a.count_ones() == (a & b).count_ones() + (a & ~b).count_ones()
  claim b.count_ones() == (a & b).count_ones() + (b & ~a).count_ones()

  disjoint_counts(a & ~b, b & ~a)
  disjoint_counts(a & b, a & ~b)
  disjoint_counts(a & b, b & ~a)
}

proof fn dealt_counts(a: u64, b: u64, dealt: u64) {
  require dealt & ~(a ^ b) == 0
  claim ((a & b) | dealt).count_ones() == (a & b).count_ones() + dealt.count_ones()
  claim ((a & b) | (a ^ b ^ dealt)).count_ones()
    == (a & b).count_ones() + (a ^ b).count_ones() - dealt.count_ones()
  claim same_columns((a & b) | dealt, (a & b) | (a ^ b ^ dealt), a, b)

  // The two rows' shares make up the pool.
  prove dealt | (a ^ b ^ dealt) == a ^ b by bits

  // They have no column in common, so their counts add up to the pool's.
  disjoint_counts(dealt, a ^ b ^ dealt)
}
