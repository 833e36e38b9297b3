fn float(number: F64) -> Scalar { Scalar.of_float(number) else panic("not a number") }

test "numbers sort by value, and text comes after them" {
  rising = [
    float(-F64.infinity()),
    float(-1.0e19),
    Scalar.of_int(Int.min_value()),
    float(-1.5),
    Scalar.of_int(-1),
    float(-0.5),
    Scalar.of_int(0),
    float(0.5),
    float(9_007_199_254_740_992.0),
    Scalar.of_int(9_007_199_254_740_993),
    float(9_007_199_254_740_994.0),
    Scalar.of_int(Int.max_value()),
    float(9_223_372_036_854_775_808.0),
    float(F64.infinity()),
    Scalar.of_text(""),
    Scalar.of_text("10"),
    Scalar.of_text("9"),
  ]

  for at in 1..rising.size { expect rising[at - 1] < rising[at] }
}

test "a whole float equals its Int, and NaN is no value" {
  expect float(3.0) == Scalar.of_int(3) and float(-0.0) == Scalar.of_int(0)
  expect float(-9_223_372_036_854_775_808.0) == Scalar.of_int(Int.min_value())
  expect Scalar.of_float(0.0 / 0.0) is none
}

test "floats compare as they did" (a: F64, b: F64) {
  if a.is_nan() or b.is_nan() { return }
  expect (float(a) < float(b)) == (a < b) and (float(a) == float(b)) == (a == b)
}

test "Ints compare as they did, even where they round to one float" (a: Int, step: i16) {
  b = a.checked_add(step) else return
  expect (Scalar.of_int(a) < Scalar.of_int(b)) == (a < b)
  expect (Scalar.of_int(a) == Scalar.of_int(b)) == (a == b)
}

test "the least and the greatest Ints stay in order" {
  first = each(Int.min_value(), -(1 << 53) - 1500, (1 << 53) - 1500, Int.max_value() - 3000)
  for n in first..first + 3000 { expect Scalar.of_int(n) < Scalar.of_int(n + 1) }
}

test "texts compare as they did, on either side of the size that fits in a key" (a: Text, b: Text) {
  prefix = "x".repeat(each(0, 7, 13, 14, 15, 16))
  (first, second) = (Scalar.of_text(prefix + a), Scalar.of_text(prefix + b))
  expect (first < second) == (a < b) and (first == second) == (a == b)
}

test "a zero byte isn't mistaken for the end of a text" {
  rising = List.filled_by(20, size => Scalar.of_text("\u{0}".repeat(size)))
  for at in 1..rising.size { expect rising[at - 1] < rising[at] }
  expect rising[19] < Scalar.of_text("\u{10ffff}".repeat(each(1..6)))
}

test "of_text can still be passed as a function" {
  names: List<Text> = ["York"]
  expect names.map(Scalar.of_text) == [Scalar.of_text("York")]
}

// The proofs can't see that an Int is always near enough to its float, so that's tried here.
test "Ints of every size stay in order, next to the floats around them" (low_bits: u64) {
  for width in 1..=62 {
    magnitude = (1 << width) | Int(low_bits >> (64 - width))
    for number in [magnitude, -magnitude] {
      nearest = F64(number)
      whole = nearest.to_int() else continue
      expect Scalar.of_int(number - 1) < Scalar.of_int(number)
      expect (Scalar.of_int(number) < float(nearest)) == (number < whole)
      expect (Scalar.of_int(number) == float(nearest)) == (number == whole)
    }
  }
}

// What a Scalar gives back as an Int, as a float and as a text.
fn given_back(scalar: Scalar) -> (Int?, F64?, Text?) {
  (scalar.as_int(), scalar.as_float(), scalar.as_text())
}

test "a whole number comes back as an Int and as a float, however it was made" {
  three = each(Scalar.of_int(3), float(3.0))
  expect given_back(three) == (3, 3.0, none) and "{three}" == "3"
  expect three.is_number() and not three.is_text()
  expect given_back(float(-0.0)) == (0, 0.0, none) and "{float(-0.0)}" == "0"

  least = float(-9_223_372_036_854_775_808.0)
  expect least.as_int() == Int.min_value() and "{least}" == "-9223372036854775808"
}

test "a float that's no Int comes back only as itself" {
  number = each(2.5, 1.0e300, 9_223_372_036_854_775_808.0, 5.0e-324, -0.5, -F64.infinity())
  expect given_back(float(number)) == (none, number, none) and float(number).is_number()
  expect "{float(number)}" == "{number}"
}

test "an Int that's no float comes back only as itself" {
  number = each(9_007_199_254_740_993, Int.max_value(), Int.max_value() - 511, Int.min_value() + 1)
  expect given_back(Scalar.of_int(number)) == (number, none, none)
  expect "{Scalar.of_int(number)}" == "{number}"
}

test "a text comes back only as itself" {
  text = each<Text>("3", "", "a\u{0}", "fifteen bytes..", "sixteen bytes...", "\u{10ffff}é")
  scalar = Scalar.of_text(text)
  expect given_back(scalar) == (none, none, text) and "{scalar}" == text
  expect scalar.is_text() and not scalar.is_number()
}

test "Ints of every size come back" (bits: u64) {
  for shift in 0..64 {
    number = Int.wrap(bits) >> shift
    expect Scalar.of_int(number).as_int() == number
  }
}
