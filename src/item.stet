// One pair or cell of a scan, with its own p-values and its adjusted ones.

import ./adjustment { Rivals }
import ./mean { Mean }
import ./positions { Position }
import ./side { Side }
import ./standing { Standing }
import ./summary { Places, default_places, p_text, p_units, rounding_keeps_order, summary_line }
import ./tally { Tally }

// A pair of rows or a cell. Its `number` in the observed table is how many columns the rows share,
// or the cell's count. `below`, `tied` and `above` count the samples on each side of that.
pub type Item {
  pub readonly position: Position,
  pub readonly number: Int,
  pub readonly below: Size,
  pub readonly tied: Size,
  pub readonly above: Size,
  // A whole Mean would repeat the count of samples, and make each item 16 bytes larger.
  mean: F64?,
  exact_sum: i128?,
  effect_size: F64?,
  rivals: Rivals,
}
  claim @standing().tables_as_low() <= @rivals.low <= @standing().tables()
  claim @standing().tables_as_high() <= @rivals.high <= @standing().tables()
  claim @rivals.two_sided <= @standing().tables()

internal fn Item.new(position: Position, tally: Tally, rivals: Rivals) -> Item {
  // A table in which this item is as far out is a rival, so no adjusted p-value is below its own.
  require tally.standing.tables_as_low() <= rivals.low <= tally.standing.tables()
  require tally.standing.tables_as_high() <= rivals.high <= tally.standing.tables()
  require rivals.two_sided <= tally.standing.tables()

  Standing { below, tied, above } = tally.standing
  Item {
    position,
    number: tally.number,
    below,
    tied,
    above,
    mean: tally.mean.value,
    exact_sum: tally.mean.exact_sum,
    effect_size: tally.effect_size,
    rivals,
  }
}

// The item's own p-value for a number at least as low as the observed one.
pub fn Item.p_low(self) -> F64 { @own(:low) }

// The item's own p-value for a number at least as high as the observed one.
pub fn Item.p_high(self) -> F64 { @own(:high) }

// Twice the smaller of the item's own one-sided p-values, and at most 1.
pub fn Item.p_two_sided(self) -> F64 { @own(:two_sided) }

// The share of the tables in which some scanned item is at least as extreme on the low side.
pub fn Item.adjusted_low(self) -> F64 {
  claim 0.0 < @p_low() <= result <= 1.0

  @standing().share_of(@rivals.low)
}

// The share of the tables in which some scanned item is at least as extreme on the high side.
pub fn Item.adjusted_high(self) -> F64 {
  claim 0.0 < @p_high() <= result <= 1.0

  @standing().share_of(@rivals.high)
}

// The same with each number on its more extreme side, or the item's own two-sided p-value if that's
// larger.
pub fn Item.adjusted_two_sided(self) -> F64 {
  claim 0.0 < @p_two_sided() <= result <= 1.0

  max(@standing().share_of(@rivals.two_sided), @p_two_sided())
}

internal fn Item.own(self, side: Side) -> F64 { @standing().p_value(side) }

internal fn Item.adjusted(self, side: Side) -> F64 {
  match side {
    :low => @adjusted_low()
    :high => @adjusted_high()
    :two_sided => @adjusted_two_sided()
  }
}

fn Item.standing(self) -> Standing { Standing { below: @below, tied: @tied, above: @above } }

// The mean of the item's numbers in the samples, or none if there are no samples.
pub fn Item.mean(self) -> F64? { @mean }

// How many standard deviations the observed number is above that mean. It's none if the item has
// the same number in every sample.
pub fn Item.effect_size(self) -> F64? { @effect_size }

// One line for a paper, like a ranking's, that ends with the adjusted p-value for the same side. It
// leaves out the position, so that the caller can put their own names in front.
pub fn Item.summary(self, side: Side, places: Places = default_places) -> Text {
  claim never panics

  mean = Mean { value: @mean, samples: @standing().samples(), exact_sum: @exact_sum }
  var line = summary_line("{@number}", mean, @effect_size, @standing(), side, places)
  line.add(", adjusted {p_text(@adjusted(side), places)}")
  line
}

// The adjusted p-value isn't below the item's own, even once they're rounded for a summary.
pub proof fn rounded_adjusted_is_not_below_own(item: Item, side: Side, places: Places) {
  claim p_units(item.own(side), places) <= p_units(item.adjusted(side), places)

  rounding_keeps_order(item.own(side), item.adjusted(side), places)
}
