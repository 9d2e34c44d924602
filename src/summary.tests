test number_text {
  16.125, 3          => "16.125"
  10.4, 3            => "10.400"
  0.125, 2           => "0.13"
  -0.125, 2          => "-0.13"
  2.675, 2           => "2.67"
  -9.96, 1           => "-10.0"
  -0.001, 2          => "0.00"
  -0.001, 3          => "-0.001"
  -0.0, 1            => "0.0"
  -1e-300, 9         => "0.000000000"
  1.5e-7, 9          => "0.000000150"
  -1e21, 1           => "-1000000000000000000000.0"
  F64.infinity(), 3  => "Infinity"
  -F64.infinity(), 3 => "-Infinity"
}

test "a finite number is plain digits, to the nearest last place" (number: F64, places: Places) {
  if not number.is_finite() { return }
  text = number_text(number, places)
  (whole, fraction) = text.trim_prefix("-").cut('.')
  expect not whole.is_empty() and whole.bytes.all(byte => byte.is_digit())
  expect fraction is some(digits) and digits.size == places and digits.parse_digits(10) is not none

  shown = text.to_float() else panic("{text} isn't a number")
  expect (shown - number).abs() <= 0.5 / F64(10.pow(places)) + number.abs() * F64.epsilon()
  expect text.starts_with("-") == (shown < 0.0)
}

test p_text {
  1.0, 9    => "p = 1.000000000"
  0.0551, 3 => "p = 0.055"
  0.0055, 3 => "p = 0.006"
  0.0005, 3 => "p = 0.001"
  0.0004, 3 => "p < 0.001"
  0.0001, 4 => "p = 0.0001"
  0.049, 1  => "p < 0.1"
  1e-10, 9  => "p < 0.000000001"
}

test "a p-value is rounded as its exact fraction is, with halves up, and never shows as zero" {
  tables = each(1, 3, 20, 200, 1024, 9999, 10_000)
  places = each(1..=9)
  scale = 10.pow(places)
  for count in 1..=tables {
    units = (2 * count * scale + tables) / (2 * tables)
    expected = if units == 0 {
      "p < 0.{"0".repeat(places - 1)}1"
    } else {
      "p = {units / scale}.{(units % scale).zero_pad(places)}"
    }

    expect p_text(F64(count) / F64(tables), places) == expected
  }
}
