// Draws from the hypergeometric distribution, in a time that doesn't grow with the counts.

import random { Rng }

// An urn has `balls` balls. Of those, `marked` are marked, and `picked` are taken out at random.
// A ball that's both marked and picked is a hit.
internal data Urn { balls: Int, marked: Int, picked: Int }
  where 0 <= marked <= balls and 0 <= picked <= balls

// With up to this many marked or picked balls, following each one is faster than rejection.
const few_balls = 12

// Up to this far from the mode, multiplying is faster than taking logarithms.
const few_steps = 48

// Stirling's series is good to 1e-13 from here on.
const stirling_from = 32

// Returns a random number of hits.
internal fn Urn.draw_hits(self, edit rng: Rng) -> Int {
  claim 0 <= result <= min(@marked, @picked) and @picked - result <= @balls - @marked

  if @fewest_hits() == @most_hits() { return @most_hits() }
  if @most_hits() <= few_balls {
    @draw_ball_by_ball(edit rng)
  } else {
    @draw_by_rejection(edit rng)
  }
}

fn Urn.fewest_hits(self) -> Int { max(0, @picked - (@balls - @marked)) }

fn Urn.most_hits(self) -> Int { min(@marked, @picked) }

// Swapping the marked and the picked balls gives the same distribution, so this follows whichever
// are fewer.
fn Urn.draw_ball_by_ball(self, edit rng: Rng) -> Int {
  claim @fewest_hits() <= result <= @most_hits()

  targets = max(@marked, @picked)
  var hits = 0
  for taken in 0..@most_hits() {
    invariant 0 <= hits <= taken and targets - hits <= @balls - taken

    hits += Int(rng.below(@balls - taken) < targets - hits)
  }

  hits
}

// This is the ratio-of-uniforms method, from Stadlober, "The ratio of uniforms approach for
// generating discrete random variates" (1990). It works in offsets from the mode, since a float
// can't hold a large count exactly.
fn Urn.draw_by_rejection(self, edit rng: Rng) -> Int {
  claim @fewest_hits() <= result <= @most_hits()

  mode = @mode()
  hat = @hat(mode)
  loop {
    height = 1.0 - rng.float()
    proposed = hat.center + hat.width * (rng.float() - 0.5) / height
    offset = proposed.floor().to_int(@fewest_hits() - mode, @most_hits() - mode) else continue
    if height * height <= @relative_chance(mode, offset) { return mode + offset }
  }
}

// The likeliest number of hits.
fn Urn.mode(self) -> Int {
  claim @fewest_hits() <= result <= @most_hits()

  Int((i128(@marked) + 1) * (i128(@picked) + 1) / (i128(@balls) + 2))
}

// The curve that proposals are drawn from, which lies above the distribution everywhere.
data Hat { center: F64, width: F64 }

fn Urn.hat(self, mode: Int) -> Hat {
  balls = F64(@balls)
  mean_past_mode = F64(Int(i128(@marked) * @picked - i128(mode) * @balls)) / balls
  variance = F64(@marked) * F64(@balls - @marked) * F64(@picked) * F64(@balls - @picked)
    / (balls * balls * (balls - 1.0))

  // The constants are 2 sqrt(2 / e) and 3 - 2 sqrt(3 / e).
  Hat {
    center: mean_past_mode + 0.5,
    width: 1.7155277699214135 * (variance + 0.5).sqrt() + 0.8989161620588988,
  }
}

// The chance of `hits + offset` hits, divided by the chance of `hits`.
fn Urn.relative_chance(self, hits: Int, offset: Int) -> F64 {
  // The balls fall into four groups, and a chance is inversely proportional to the product of the
  // factorials of their sizes. With each step of the offset, two groups grow and two shrink.
  agreeing = (hits, (@balls - @marked) - (@picked - hits))
  differing = (@marked - hits, @picked - hits)
  (growing, shrinking) = if offset >= 0 { (agreeing, differing) } else { (differing, agreeing) }
  steps = offset.abs()
  if steps > few_steps {
    lost = ln_rising(shrinking.0 - steps, steps) + ln_rising(shrinking.1 - steps, steps)
    return (lost - ln_rising(growing.0, steps) - ln_rising(growing.1, steps)).exp()
  }

  var ratio = 1.0
  for step in 0..steps {
    ratio *= F64(shrinking.0 - step) * F64(shrinking.1 - step)
      / (F64(growing.0 + step + 1) * F64(growing.1 + step + 1))
  }

  ratio
}

// The logarithm of (from + steps)! / from!. Subtracting two `ln_gamma`s would lose most of its
// digits when `from` is large, so Stirling's series is subtracted term by term.
fn ln_rising(from: Int, steps: Int) -> F64 {
  low = F64(from) + 1.0
  rise = F64(steps)
  high = low + rise
  if from < stirling_from { return high.ln_gamma() - low.ln_gamma() }
  (low - 0.5) * (rise / low).log1p()
    + rise * (high.ln() - 1.0)
    + stirling_tail(high)
    - stirling_tail(low)
}

fn stirling_tail(x: F64) -> F64 {
  inverse_square = 1.0 / (x * x)
  (1.0 / 12.0 - inverse_square * (1.0 / 360.0 - inverse_square / 1260.0)) / x
}
