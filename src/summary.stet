// Sums up a result in one line, with its numbers as a journal would print them.

import ./mean { Mean }
import ./side { Side, side_text }
import ./standing { Standing }

// How many decimal places a summary's numbers are rounded to.
pub type Places = Int where 1 <= it <= 9

internal const default_places = 3

// The part that a ranking's summary and an item's have in common.
internal fn summary_line(
  observed: Str,
  mean: Mean,
  effect_size: F64?,
  standing: Standing,
  side: Side,
  places: Places,
) -> Text {
  var line = "observed {observed}"
  if mean_text(mean, places) is some(expected) { line.add(", expected {expected}") }
  if effect_size is some(size) { line.add(", effect size {number_text(size, places)}") }
  line.add(", {side_text(side)} {p_text(standing.p_value(side), places)}")
  line
}

// An exact mean can have more digits than a float holds, so it's the one number that `number_text`
// can't write.
fn mean_text(mean: Mean, places: Places) -> Text? {
  one = units_in_one(places)
  units = mean.exactly_times(one) else return number_text(try mean.value, places)
  sign = if units < 0 { "-" } else { "" }
  "{sign}{(units / one).abs()}.{Int(units % one).abs().zero_pad(places)}"
}

// A number that shows as zero has no minus sign.
internal fn number_text(number: F64, places: Places) -> Text {
  digits = number.abs().to_fixed(places)
  if number < 0.0 and digits != 0.0.to_fixed(places) { "-{digits}" } else { digits }
}

// A p-value is never 0, so one that would show as zero is given as a bound.
internal fn p_text(p: F64, places: Places) -> Text {
  units = p_units(p, places)
  one = F64(units_in_one(places))
  if units == 0.0 {
    "p < {number_text(1.0 / one, places)}"
  } else {
    "p = {number_text(units / one, places)}"
  }
}

// Rounds a p-value to whole units of the last place. It's a fraction that's often exactly halfway,
// as 55 in 10,000 is at three places. Its float may be just under that, so it's raised a little
// first, and a half never favors the table.
internal fn p_units(p: F64, places: Places) -> F64 {
  (p * (1.0 + F64.epsilon()) * F64(units_in_one(places))).round()
}

fn units_in_one(places: Places) -> Int { 10.pow(places) }

// Rounding never puts two p-values the other way round.
internal proof fn rounding_keeps_order(smaller: F64, larger: F64, places: Places) {
  require 0.0 < smaller <= larger <= 1.0
  claim p_units(smaller, places) <= p_units(larger, places) by { cases places }
}
