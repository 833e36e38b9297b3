// A value type for items that mix numbers and text. An index has one type for all of its values,
// and a variant can't be ordered, so this is a record whose fields sort in the right way.

// A number is split into the part that an Int can hold and the rest, so that Ints and floats
// compare exactly, even above 2^53.
pub type Scalar { is_text: Bool = false, whole: Int = 0, rank_of_rest: Int = 0, text: Text = "" }

Scalar is Ordered

pub fn Scalar.of_text(take text: Text) -> Scalar { Scalar { is_text: true, text } }

pub fn Scalar.of_int(number: Int) -> Scalar { Scalar { whole: number } }

// Returns none for NaN, which has no place in the order. So in an item, NaN is a missing field.
pub fn Scalar.of_float(number: F64) -> Scalar? {
  if number.is_nan() { return none }
  if number.to_int() is some(whole) {
    return Scalar { whole, rank_of_rest: rank(number - F64(whole)) }
  }

  nearest = if number > 0.0 { Int.max_value() } else { Int.min_value() }
  Scalar { whole: nearest, rank_of_rest: rank(number) }
}

// An Int that sorts as the float does, and can be a key. Both zeros get the same one.
fn rank(number: F64) -> Int {
  magnitude = Int(number.bits() & 0x7fff_ffff_ffff_ffff)
  if number < 0.0 { -magnitude } else { magnitude }
}
