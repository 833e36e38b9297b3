fn float(number: F64) -> Scalar { Scalar.of_float(number) else panic("not a number") }

test "numbers sort by value, and text comes after them" {
  rising = [
    float(-F64.infinity()),
    float(-1.0e19),
    Scalar.of_int(Int.min_value()),
    float(-1.5),
    Scalar.of_int(-1),
    float(-0.5),
    Scalar.of_int(0),
    float(0.5),
    float(9_007_199_254_740_992.0),
    Scalar.of_int(9_007_199_254_740_993),
    float(9_007_199_254_740_994.0),
    Scalar.of_int(Int.max_value()),
    float(9_223_372_036_854_775_808.0),
    float(F64.infinity()),
    Scalar.of_text(""),
    Scalar.of_text("10"),
    Scalar.of_text("9"),
  ]

  for at in 1..rising.size { expect rising[at - 1] < rising[at] }
}

test "a whole float equals its Int, and NaN is no value" {
  expect float(3.0) == Scalar.of_int(3) and float(-0.0) == Scalar.of_int(0)
  expect float(-9_223_372_036_854_775_808.0) == Scalar.of_int(Int.min_value())
  expect Scalar.of_float(0.0 / 0.0) is none
}

test "floats compare as they did" (a: F64, b: F64) {
  if a.is_nan() or b.is_nan() { return }
  expect (float(a) < float(b)) == (a < b) and (float(a) == float(b)) == (a == b)
}
