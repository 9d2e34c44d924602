fn rank(observed: F64, values: [F64]) -> Ranking { Ranking.new(observed, values, :independent) }

test "ties count against the observed value on both sides" {
  ranking = rank(5.0, [1.0, 5.0, 9.0, 2.0, 5.0, 3.0, 4.0, 4.0, 0.0])
  expect (ranking.below, ranking.tied, ranking.above) == (6, 2, 1)
  expect ranking.p_high() == 0.4 and ranking.p_low() == 0.9 and ranking.p_two_sided() == 0.8
  expect "{ranking}" == "of 9 samples (drawn independently), 6 below, 2 tied and 1 above"
}

test "a value beyond every sample doesn't get a p-value of 0" {
  expect rank(9.0, [1.0, 2.0, 3.0]).p_high() == 0.25
  expect rank(0.0, [1.0, 2.0, 3.0]).p_low() == 0.25
}

test "with no samples, nothing is remarkable" {
  ranking = rank(1.0, [])
  expect ranking.p_high() == 1.0 and ranking.p_low() == 1.0 and ranking.p_two_sided() == 1.0
  expect ranking.mean() is none and ranking.effect_size() is none
}

test "values that differ only by rounding are tied, at any scale" {
  scale = each(1.0, -1.0, 1e-200, 1e200)
  expect rank((0.1 + 0.2) * scale, [0.3 * scale, 0.3000001 * scale]).tied == 1
}

test "an infinite statistic, such as an odds ratio, is ranked" {
  infinity = F64.infinity()
  ranking = rank(infinity, [1e308, infinity, -infinity])
  expect (ranking.below, ranking.tied, ranking.above) == (2, 1, 0)
  expect ranking.mean() is none and ranking.effect_size() is none
}

test "a statistic that isn't a number is refused" {
  expect rank(F64.nan(), [1.0]) fails NotANumber {}
  expect rank(1.0, [1.0, F64.nan()]) fails NotANumber {}
}

test "the effect size is in standard deviations, at any scale" {
  scale = each(1.0, 1e-200, 1e200)
  ranking = rank(10.0 * scale, [2.0 * scale, 4.0 * scale, 6.0 * scale])
  expect ranking.mean() is some(mean) and (mean / scale).is_near(4.0, 1e-12)
  expect ranking.effect_size() is some(size) and size.is_near(3.0, 1e-12)
}

test "samples that don't vary give no effect size" {
  expect rank(0.7, [0.1; 999]).effect_size() is none
  expect rank(0.3, [0.3, 0.1 + 0.2, 0.3]).effect_size() is none
}

test "p-values are never smaller than a plain count gives" (observed: F64, values: List<F64>) {
  ranking = rank(observed, values) catch NotANumber(_) { return }
  tables = F64(values.size + 1)
  expect F64(values.count(value => value >= observed) + 1) / tables <= ranking.p_high() <= 1.0
  expect F64(values.count(value => value <= observed) + 1) / tables <= ranking.p_low() <= 1.0
  expect 0.0 < ranking.p_two_sided() <= 1.0
}
