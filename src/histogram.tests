// With a stride of 2^40, every number first tries the same slot.
test "a histogram counts each number, whether or not they collide" (numbers: List<u8>) {
  stride = each(1, 1 << 40)
  base = each(0, 254, Int.max_value() - 255 * stride)
  var histogram = Histogram.new()
  for number in numbers { histogram.add(base + number * stride) }

  different = Set.of(numbers).keys().sorted()
  expect histogram.entries()
    == different.map(number => (base + number * stride, numbers.count(other => other == number)))
  expect 3 * histogram.slots.size <= max(6, 8 * different.size)
}
