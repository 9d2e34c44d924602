// Counts how many times each number has come up, in memory that only grows with how many different
// ones there are. No number is negative.
//
// A scan adds hundreds of millions of numbers, and a Map is several times too slow. So this is a
// hash table in which a number first tries the slot that its low bits name. A pool's numbers are
// mostly consecutive, and those never collide.

data Slot { number: Int, times: Int }

const unused = Slot { number: -1, times: 0 }

// The count of slots is a power of 2, and at most three quarters of them are used.
internal type Histogram { slots: List<Slot>, used: Int }

internal fn Histogram.new() -> Histogram { Histogram { slots: List.filled(2, unused), used: 0 } }

// Most numbers are already in the first slot that they try, so only that case is inlined.
internal inline fn Histogram.add(edit self, number: Int) {
  edit slot = @slots[number & (@slots.size - 1)]
  if slot.number == number { slot.times += 1 } else { @add_by_search(number) }
}

// Adds any number, whether it's new or has come up before.
fn Histogram.add_by_search(edit self, number: Int) {
  edit slot = @slots[place_of(number, @slots)]
  if slot == unused { @used += 1 }
  slot = Slot { number, times: slot.times + 1 }
  if 4 * @used > 3 * @slots.size { @slots = doubled(@slots) }
}

// This is 2^64 divided by the golden ratio. Multiplying by it gives similar numbers very different
// high bits, so two that collide seldom take the same steps from there.
const golden_multiplier: u64 = 0x9e37_79b9_7f4a_7c15

// The slot that has this number, or else the unused one where it belongs.
fn place_of(number: Int, slots: [Slot]) -> Int {
  // Steps of 1 would be slow to leave a long run of consecutive numbers. Any odd step reaches every
  // slot.
  step = Int((u64(number) *% golden_multiplier) >> 32) | 1
  var at = number & (slots.size - 1)
  while slots[at].number != number and slots[at] != unused { at = (at + step) & (slots.size - 1) }
  at
}

fn doubled(slots: [Slot]) -> List<Slot> {
  var larger = List.filled(2 * slots.size, unused)
  for slot in slots {
    if slot != unused { larger[place_of(slot.number, larger)] = slot }
  }

  larger
}

// Returns each number that came up, and how many times, in ascending order.
internal fn Histogram.entries(self) -> List<(Int, Int)> {
  var entries = @slots.filter(slot => slot != unused).map(slot => (slot.number, slot.times))
  entries.sort_by_int(entry => entry.0)
  entries
}
