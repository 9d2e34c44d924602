// The mean of the samples, and how far an observed value is from it.

import ./ties { Tolerance, is_near }

// A mean of whole numbers no larger than this is shown exactly. A float holds each of them, so a
// ranking and a scan see the same numbers.
internal const largest_exact = 999_999_999_999_999

// `exact_sum` is none unless the samples are all whole numbers, and none is beyond `largest_exact`.
// A summary needs it for those, since `value` can be just under a mean that's exactly halfway.
internal data Mean { value: F64?, samples: Int, exact_sum: i128? }

internal fn Mean.of_values(values: [F64]) -> Mean {
  Mean { value: mean_of(values), samples: values.size, exact_sum: exact_sum_of(values) }
}

// The exact mean times `factor`, rounded with a half going away from zero, or none if there are
// no samples or no exact sum.
internal fn Mean.exactly_times(self, factor: Int) -> i128? {
  (try @exact_sum).mul_div(factor, @samples, :half_up)
}

// Returns none if there are no values, or their mean isn't finite.
internal fn mean_of(values: [F64]) -> F64? {
  scale = safe_scale(values)

  // Measuring from one of the values makes the mean exact when they're all the same.
  base = scale * try values.first()
  var offset = 0.0
  for value in values { offset += (scale * value - base) / F64(values.size) }
  finite((base + offset) / scale)
}

fn exact_sum_of(values: [F64]) -> i128? {
  var sum: i128 = 0
  for value in values {
    if value != value.round() { return none }
    sum += try value.to_int(-largest_exact, largest_exact)
  }

  sum
}

// Returns none if the values are all tied with each other, or the answer isn't finite.
internal fn effect_size_of(observed: F64, values: [F64], tolerance: Tolerance) -> F64? {
  mean = try mean_of(values)
  if is_near(try values.min(), try values.max(), tolerance) { return none }

  scale = safe_scale(values)

  // Unlike a sum of squares, `hypot` copes with very large and very small values.
  var distance = 0.0
  for value in values { distance = distance.hypot(scale * value - scale * mean) }
  deviation = distance / F64(values.size - 1).sqrt()
  finite((scale * observed - scale * mean) / deviation)
}

// A factor that keeps the distances between the values from overflowing. It's a power of 2, so it
// adds no rounding.
fn safe_scale(values: [F64]) -> F64 {
  if values.any(value => value.abs() > 1e270) { 1.0 / F64(1 << 62) } else { 1.0 }
}

fn finite(number: F64) -> F64? {
  if number.is_finite() { number } else { none }
}
