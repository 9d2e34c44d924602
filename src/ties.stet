// The rule for when two floats count as the same.

// Two values are tied if they're equal, or differ by less than this fraction of whichever is nearer
// to 0. Two tables can have the same statistic and round it differently, and missing such ties
// would make p-values too small.
pub type Tolerance = F64 where 0.0 <= it < 1.0

internal const default_tolerance = 1e-10

// The comparison is strict so that an infinity is near nothing but itself.
internal fn is_near(a: F64, b: F64, tolerance: Tolerance) -> Bool {
  a == b or (a - b).abs() < tolerance * min(a.abs(), b.abs())
}
