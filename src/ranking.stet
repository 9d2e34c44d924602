// Where an observed statistic falls among the same statistic of random tables.

import random { Rng }
import ./chain { Chain, Spacing, keeps_spacing }
import ./counts { CountTable }
import ./mean { Mean, effect_size_of, mean_of }
import ./sample { Origin, default_samples }
import ./shortfall { Shortfall }
import ./side { Side }
import ./standing { Standing }
import ./summary { Places, default_places, number_text, summary_line }
import ./ties { Tolerance, default_tolerance, is_near }
import ./totals { Totals }
import ./walk { TwoWayWalk }
import ./yes_no { YesNoTable }

// `below`, `tied` and `above` count the sampled `values` on each side of the observed one.
pub type Ranking {
  pub readonly observed: F64,
  pub readonly values: List<F64>,
  pub readonly below: Size,
  pub readonly tied: Size,
  pub readonly above: Size,
  pub readonly origin: Origin,
  pub readonly tolerance: Tolerance,
}
  claim @below + @tied + @above == @values.size
  claim @below
    == @values.count(value => value < @observed and is_apart(value, @observed, @tolerance))
  claim @above
    == @values.count(value => value > @observed and is_apart(value, @observed, @tolerance))

  // A sample only counts in the observed table's favor if it's strictly less extreme.
  claim @below <= @values.count(value => value < @observed)
  claim @above <= @values.count(value => value > @observed)

// The two aren't within this fraction of whichever is nearer to 0.
spec fn is_apart(a: F64, b: F64, fraction: F64) -> Bool {
  not ((a - b).abs() < fraction * min(a.abs(), b.abs()))
}

// The statistic was NaN for some table, so there's no saying where that table falls.
pub data NotANumber {}

NotANumber is Shown {
  fn text(self) -> Text {
    "the statistic isn't a number for some table with these totals"
  }
}

// Ranks a table of counts among independent draws with its totals.
pub fn Ranking.of_counts<E>(
  observed: CountTable,
  statistic: fn(CountTable) -> F64 fails E,
  edit rng: Rng,
  samples: Size = default_samples,
  tolerance: Tolerance = default_tolerance,
) -> Ranking fails E | NotANumber {
  claim if succeeds {
    result.values.size == samples and result.origin == :independent
  }

  claim if succeeds { identical(result.tolerance, tolerance) }
  claim if succeeds { CountTable.draw.calls.size == samples } except [statistic]
  claim before CountTable.draw(drawn, _) { drawn == observed.totals } except [statistic]

  Ranking.of_count_totals(
    observed.totals,
    statistic(observed),
    statistic,
    edit rng,
    samples,
    tolerance,
  )
}

// The same, for when only the table's totals and its statistic are known.
pub fn Ranking.of_count_totals<E>(
  totals: Totals,
  observed: F64,
  statistic: fn(CountTable) -> F64 fails E,
  edit rng: Rng,
  samples: Size = default_samples,
  tolerance: Tolerance = default_tolerance,
) -> Ranking fails E | NotANumber {
  claim if succeeds {
    result.values.size == samples and result.origin == :independent
  }

  claim if succeeds { identical(result.observed, observed) }
  claim if succeeds { identical(result.tolerance, tolerance) }
  claim if succeeds { CountTable.draw.calls.size == samples } except [statistic]
  claim before CountTable.draw(drawn, _) { drawn == totals } except [statistic]

  value = rankable(observed)
  var values = List<F64>()
  for _ in 0..samples {
    values.push(rankable(statistic(CountTable.draw(totals, edit rng).table)))
  }

  Ranking.new(value, values, :independent, tolerance)
}

// Ranks a yes-or-no table among samples from a chain of trades that passes through it.
// The p-values are valid however slowly the chain mixes. Too short a spacing makes a real pattern
// harder to detect, and can't invent one.
pub fn Ranking.of_yes_no<E>(
  observed: YesNoTable,
  statistic: fn(YesNoTable) -> F64 fails E,
  edit rng: Rng,
  samples: Size = default_samples,
  spacing: Spacing? = none,
  tolerance: Tolerance = default_tolerance,
) -> Ranking fails E | NotANumber {
  claim if succeeds { result.values.size == samples and result.origin is :chain(_) }
  claim if succeeds { identical(result.tolerance, tolerance) }
  claim if succeeds and result.origin is :chain(apart) {
    keeps_spacing(observed.totals, spacing, apart)
  }

  claim if succeeds and result.origin is :chain(apart) {
    YesNoTable.trade.calls.size == samples * apart
  } except [statistic]

  claim before Chain.advance(chain, _) { chain.table.totals == observed.totals } except [statistic]

  value = rankable(statistic(observed))
  walk = TwoWayWalk.new(observed, spacing)
  var values = List<F64>()
  earlier = walk.each_sample(samples, edit rng, found => values.push(rankable(statistic(found))))

  // This puts the values in the chain's order.
  values[..earlier].reverse()
  Ranking.new(value, values, :chain(walk.start.spacing), tolerance)
}

// The same, for when only the table's totals and its statistic are known. The chain can't pass
// through the observed table, so these p-values are only as good as its warm-up and its mixing.
pub fn Ranking.of_yes_no_totals<E>(
  totals: Totals,
  observed: F64,
  statistic: fn(YesNoTable) -> F64 fails E,
  edit rng: Rng,
  samples: Size = default_samples,
  spacing: Spacing? = none,
  warm_up: Size? = none,
  tolerance: Tolerance = default_tolerance,
) -> Ranking fails E | Shortfall | NotANumber {
  claim if succeeds { result.values.size == samples and result.origin is :chain(_) }
  claim if succeeds { identical(result.tolerance, tolerance) }
  claim if succeeds { identical(result.observed, observed) }
  claim if succeeds and result.origin is :chain(apart) { keeps_spacing(totals, spacing, apart) }
  claim if succeeds
      and result.origin is :chain(apart)
      and apart > 0
      and samples > 0
      and warm_up is some(extra) {
    YesNoTable.trade.calls.size == extra + samples * apart
  } except [statistic]

  claim before Chain.advance(chain, _) { chain.table.totals == totals } except [statistic]

  start = Chain.new(YesNoTable.with_totals(totals), spacing, warm_up)
  value = rankable(observed)
  var values = List<F64>()
  start.each_sample(samples, edit rng, found => values.push(rankable(statistic(found))))
  Ranking.new(value, values, :chain(start.spacing), tolerance)
}

// Each value comes through here as soon as it's known, since a run of samples can take minutes.
fn rankable(value: F64) -> F64 fails NotANumber {
  claim fails == value.is_nan()
  claim if succeeds { identical(result, value) }

  if value.is_nan() { fail NotANumber {} }
  value
}

fn Ranking.new(
  observed: F64,
  take values: List<F64>,
  origin: Origin,
  tolerance: Tolerance,
) -> Ranking {
  require not observed.is_nan() and values.all(value => not value.is_nan())
  claim identical(result.observed, observed)
    and identical(result.values, old values)
    and result.origin == origin
    and identical(result.tolerance, tolerance)

  var below = 0, tied = 0, above = 0
  for at, value in values {
    invariant below
      == values[..at].count(each => each < observed and is_apart(each, observed, tolerance))
    invariant above
      == values[..at].count(each => each > observed and is_apart(each, observed, tolerance))

    if value < observed and not is_near(value, observed, tolerance) {
      below += 1
    } else if value > observed and not is_near(value, observed, tolerance) {
      above += 1
    } else {
      tied += 1
    }
  }

  Ranking { observed, values, below, tied, above, origin, tolerance }
}

// The p-value for a statistic at least as high as the observed one.
pub fn Ranking.p_high(self) -> F64 {
  claim result == F64(@values.size - @below + 1) / F64(@values.size + 1)

  // It's never 0, and never less than a count with no tolerance would give.
  claim 0.0 < result <= 1.0
  claim result >= F64(@values.count(value => value >= @observed) + 1) / F64(@values.size + 1)

  @standing().p_value(:high)
}

// The p-value for a statistic at least as low as the observed one.
pub fn Ranking.p_low(self) -> F64 {
  claim result == F64(@values.size - @above + 1) / F64(@values.size + 1)

  // It's never 0, and never less than a count with no tolerance would give.
  claim 0.0 < result <= 1.0
  claim result >= F64(@values.count(value => value <= @observed) + 1) / F64(@values.size + 1)

  @standing().p_value(:low)
}

// Twice the smaller of the one-sided p-values, and at most 1.
pub fn Ranking.p_two_sided(self) -> F64 {
  claim 0.0 < result <= 1.0
  claim result <= 2.0 * @p_low() and result <= 2.0 * @p_high()
  claim result == 2.0 * @p_low() or result == 2.0 * @p_high() or result == 1.0

  @standing().p_value(:two_sided)
}

fn Ranking.standing(self) -> Standing { Standing { below: @below, tied: @tied, above: @above } }

// The mean of the sampled values, or none if there are none or it isn't finite.
pub fn Ranking.mean(self) -> F64? { mean_of(@values) }

// How many standard deviations the observed value is above the mean of the sampled ones. It's none
// if those are all tied with each other, or the answer isn't finite.
pub fn Ranking.effect_size(self) -> F64? { effect_size_of(@observed, @values, @tolerance) }

// One line for a paper: "observed 16.125, expected 4.118, effect size 4.064, high p = 0.006".
// A p-value that would round to zero is given as a bound, as in "high p < 0.001".
pub fn Ranking.summary(self, side: Side, places: Places = default_places) -> Text {
  claim never panics

  observed = number_text(@observed, places)
  summary_line(observed, Mean.of_values(@values), @effect_size(), @standing(), side, places)
}

Ranking is Shown {
  fn text(self) -> Text {
    "of {@values.size.with_noun("sample", "samples")} ({@origin}), {@below} below, {@tied} tied and {@above} above"
  }
}
