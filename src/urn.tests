import random
import ./helpers { fits }

fn ln_choose(n: Int, k: Int) -> F64 {
  F64(n + 1).ln_gamma() - F64(k + 1).ln_gamma() - F64(n - k + 1).ln_gamma()
}

// The textbook formula, which is only accurate for a small urn.
fn plain_chance(urn: Urn, hits: Int) -> F64 {
  unmarked = urn.balls - urn.marked
  if hits > urn.marked or hits > urn.picked or urn.picked - hits > unmarked { return 0.0 }
  ways = ln_choose(urn.marked, hits) + ln_choose(unmarked, urn.picked - hits)
  (ways - ln_choose(urn.balls, urn.picked)).exp()
}

const urns: List<Urn> = [
  Urn { balls: 10, marked: 4, picked: 7 },
  Urn { balls: 500, marked: 12, picked: 200 },
  Urn { balls: 500, marked: 200, picked: 13 },
  Urn { balls: 40, marked: 38, picked: 30 },
  Urn { balls: 9000, marked: 40, picked: 50 },
  Urn { balls: 300, marked: 120, picked: 170 },
  Urn { balls: 40_000, marked: 15_000, picked: 9000 },
]

test "hits are drawn with the textbook's chances" {
  urn = urns[each(0..urns.size)]
  var rng = random.new(1), seen = List.filled(urn.picked + 1, 0)
  for _ in 0..50_000 { seen[urn.draw_hits(edit rng)] += 1 }
  expect fits(seen, List.filled_by(seen.size, hits => plain_chance(urn, hits)))
}

// Rejection is exact if the chances are right, none is above the mode's, and the hat covers them.
fn expect_exact_rejection(urn: Urn) {
  mode = urn.mode()
  hat = urn.hat(mode)
  for hits in urn.fewest_hits()..=urn.most_hits() {
    offset = hits - mode
    chance = urn.relative_chance(mode, offset)
    plain = plain_chance(urn, hits) / plain_chance(urn, mode)
    expect (chance - plain).abs() <= 1e-8 * plain + 1e-300
    expect chance <= 1.0 + 1e-12

    reach = max(hat.center - F64(offset), F64(offset + 1) - hat.center)
    expect reach * chance.sqrt() <= hat.width / 2.0
  }
}

test "rejection is exact for every small urn" {
  for balls in 2..=40 {
    for marked in 1..balls {
      for picked in 1..balls { expect_exact_rejection(Urn { balls, marked, picked }) }
    }
  }
}

test "rejection is exact for larger urns" (unmarked: u16, marked: u16, picked: u16) {
  balls = Int(unmarked) + Int(marked) + 2
  expect_exact_rejection(Urn {
    balls,
    marked: Int(marked) + 1,
    picked: 1 + Int(picked) % (balls - 1),
  })
}

test "the largest urn follows the normal curve, down to the last bit of a count" {
  urn = Urn { balls: Int.max_value(), marked: 1 << 62, picked: 1 << 62 }
  deviation = F64(1 << 59).sqrt()
  var rng = random.new(2), bands = List.filled(6, 0), last_bits = List.filled(8, 0)
  for _ in 0..30_000 {
    hits = urn.draw_hits(edit rng)
    bands[(F64(hits - (1 << 61)) / deviation + 3.0).floor().to_int_clamped(0, 5)] += 1
    last_bits[hits % 8] += 1
  }

  expect fits(bands, [0.02275, 0.13591, 0.34134, 0.34134, 0.13591, 0.02275])
  expect fits(last_bits, [0.125; 8])

  offset = 1 << 30
  normal = (-0.5 * (F64(offset) / deviation).powi(2)).exp()
  expect urn.relative_chance(urn.mode(), offset).is_near(normal, 1e-4)
}

test "a huge urn with rare hits follows Poisson's law" {
  urn = Urn { balls: 1 << 62, marked: 1 << 31, picked: 1 << 32 }
  var rng = random.new(3), seen = List.filled(30, 0)
  for _ in 0..30_000 { seen[urn.draw_hits(edit rng)] += 1 }
  expect fits(
    seen,
    List.filled_by(30, hits => (-2.0).exp() * (2.0).powi(hits) / F64(hits + 1).gamma()),
  )
}

test "any urn gives a possible number of hits" (urn: Urn, seed: Int) {
  var rng = random.new(seed)
  hits = urn.draw_hits(edit rng)
  expect 0 <= hits <= min(urn.marked, urn.picked) and urn.picked - hits <= urn.balls - urn.marked
}
