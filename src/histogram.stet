// Counts how many times each number has come up. No number is negative.

// A scan adds hundreds of millions of numbers, which are usually small. Those below this are
// counted in a list, which is several times faster than a Map.
const list_limit = 256

internal type Histogram { small: List<Int>, large: Map<Int, Int> }

internal fn Histogram.new() -> Histogram { Histogram { small: [], large: Map() } }

internal inline fn Histogram.add(edit self, number: Int) {
  if number < @small.size {
    @small[number] += 1
  } else if number < list_limit {
    @small.grow_to(number, 0)
    @small.push(1)
  } else {
    @large.increment(number)
  }
}

// Returns each number that came up, and how many times, in ascending order.
internal fn Histogram.entries(self) -> List<(Int, Int)> {
  small = List.filled_by(@small.size, number => (number, @small[number]))
  var large = @large.map((number, times) => (number, times))
  large.sort_by_int(entry => entry.0)
  small.filter(entry => entry.1 > 0) + large
}
