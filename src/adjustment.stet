// Allows for how many items a scan tried, by comparing each item with the most extreme one in every
// table, as in Westfall and Young (1993). This treats the observed table just as it does a sample,
// and that's what makes the adjusted p-values valid.
//
// The tables are shown twice: first to a Census, which fills the pools, and then to its Peaks.

import ./extremeness { Extremeness, least_extreme, more_extreme }
import ./histogram { Histogram }
import ./pool { Pool }

// Items that are alike, by their places in the scan, and how often they've had each number.
type Group { members: List<Int>, seen: Histogram }

internal type Census { groups: List<Group> }

// Takes each item's two totals.
internal fn Census.new(totals: [(Int, Int)]) -> Census {
  alike = List.filled_by(totals.size, at => at).group_by(at => {
    (min(totals[at].0, totals[at].1), max(totals[at].0, totals[at].1))
  })

  Census { groups: alike.map((_, members) => Group { members, seen: Histogram.new() }) }
}

// Takes each item's number in one table.
internal fn Census.add(edit self, numbers: [Int]) {
  for edit group in @groups {
    for member in group.members { group.seen.add(numbers[member]) }
  }
}

// A group whose census is over.
type PooledGroup { members: List<Int>, pool: Pool, utmost: Extremeness }

// Each table's most extreme number, on each side.
internal type Peaks {
  groups: List<PooledGroup>,
  low: List<Extremeness> = [],
  high: List<Extremeness> = [],
}

// The census has to have seen at least one table.
internal fn Census.finish(take self) -> Peaks {
  var groups = List<PooledGroup>()
  for group in take @groups {
    pool = Pool.new(group.members.size, group.seen)
    groups.push(PooledGroup { members: group.members, utmost: pool.utmost(), pool })
  }

  Peaks { groups }
}

// Takes each item's number in one of the tables that the census saw.
internal fn Peaks.add(edit self, numbers: [Int]) {
  var low = least_extreme, high = least_extreme
  for group in @groups {
    // Skipping a pool that can't raise either peak only saves time. It matters in a nearly nested
    // table, whose pools are many and hardly vary.
    if not group.utmost.exceeds(low) and not group.utmost.exceeds(high) { continue }

    // Within a pool, only the lowest and the highest number can be the most extreme.
    var lowest = Int.max_value(), highest = 0
    for member in group.members {
      lowest = min(lowest, numbers[member])
      highest = max(highest, numbers[member])
    }

    // These two tests only save time too. Without them, the peaks would be the same.
    if group.pool.is_worth_low_search(lowest, low.rarity) {
      low = more_extreme(low, group.pool.low_side(lowest))
    }

    if group.pool.is_worth_high_search(highest, high.rarity) {
      high = more_extreme(high, group.pool.high_side(highest))
    }
  }

  @low.push(low)
  @high.push(high)
}

// On each side, how many tables have an item that's at least as extreme as some number.
internal data Rivals { low: Int, high: Int, two_sided: Int }

// Takes each item's number in one of the tables, and returns each item's rivals.
internal fn Peaks.rivals(self, numbers: [Int]) -> List<Rivals> {
  lows = most_extreme_first(@low)
  highs = most_extreme_first(@high)
  both = most_extreme_first(List.filled_by(@low.size, at => more_extreme(@low[at], @high[at])))

  var rivals = List.filled(numbers.size, Rivals { low: 0, high: 0, two_sided: 0 })
  for group in @groups {
    for member in group.members {
      low = group.pool.low_side(numbers[member])
      high = group.pool.high_side(numbers[member])
      rivals[member] = Rivals {
        low: lows.partition_point(peak => peak.is_at_least(low)),
        high: highs.partition_point(peak => peak.is_at_least(high)),
        two_sided: both.partition_point(peak => peak.is_at_least(more_extreme(low, high))),
      }
    }
  }

  rivals
}

fn most_extreme_first(peaks: [Extremeness]) -> List<Extremeness> {
  peaks.sorted_by(peak => peak.order())
}
