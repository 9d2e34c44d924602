test "a histogram counts each number, on either side of its list's limit" (numbers: List<u8>) {
  base = each(0, list_limit - 2, Int.max_value() - 255)
  var histogram = Histogram.new()
  for number in numbers { histogram.add(base + number) }

  different = Set.of(numbers).keys().sorted()
  expect histogram.entries()
    == different.map(number => (base + number, numbers.count(other => other == number)))
}
