// How extreme a number is on one side, on a scale that a scan's items all share.

import ./ties { is_near }

// A smaller `rarity` is more extreme. Between equal ones, so is a larger `distance`, which is in
// standard deviations from the mean toward that side.
internal data Extremeness { rarity: Int, distance: F64 }

// Every number in a pool is more extreme than this, so a search for the most extreme starts here.
internal const least_extreme = Extremeness { rarity: Int.max_value(), distance: 0.0 }

// Two pools can give the same distance and round it differently, and missing such ties would make
// adjusted p-values too small.
const distance_tolerance = 1e-10

internal fn Extremeness.is_at_least(self, other: Extremeness) -> Bool {
  if @rarity != other.rarity { return @rarity < other.rarity }
  @distance > other.distance or is_near(@distance, other.distance, distance_tolerance)
}

// A key that sorts the most extreme first. It has no tolerance, since near ties can't be sorted.
internal fn Extremeness.order(self) -> (Int, F64) { (@rarity, -@distance) }

internal fn Extremeness.exceeds(self, other: Extremeness) -> Bool { @order() < other.order() }

internal fn more_extreme(one: Extremeness, other: Extremeness) -> Extremeness {
  if other.exceeds(one) { other } else { one }
}
