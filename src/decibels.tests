test "a ratio is converted to decibels, rounding down" {
  expect from_ratio(1.0) == 0 and from_ratio(100.0) == 20 and from_ratio(0.001) == -30
  expect from_ratio(2.0) == 3.01 and from_ratio(0.5) == -3.02
}

test "no signal and no interference are the ends of the range" {
  expect from_ratio(0.0) == -10_000 and from_ratio(F64.infinity()) == 10_000
}

test "what isn't a measurement is refused" {
  expect from_ratio(F64.nan()) is none and from_ratio(-1.0) is none
  expect from_float(F64.nan()) is none and from_float(10_000.01) is none
  expect from_float(-1e300) is none
}

test "every ratio that isn't negative can be converted" (ratio: F64) {
  expect (from_ratio(ratio) is not none) == (ratio >= 0.0)
}
