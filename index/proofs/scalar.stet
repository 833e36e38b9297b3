// Why Scalars sort as the numbers and texts that they're made from, and give those back.
part of scalar

pub proof fn floats_keep_their_order(a: F64, b: F64) {
  claim (Scalar.of_float(a) is none) == a.is_nan()
  claim if Scalar.of_float(a) is some(x) and Scalar.of_float(b) is some(y) {
    (x < y) == (a < b) and (x == y) == (a == b)
  }
}

pub fn ints_keep_their_order(a: Int, b: Int) -> Bool {
  claim result

  (x, y) = (Scalar.of_int(a), Scalar.of_int(b))
  prove if a <= b { F64(a) <= F64(b) }
  prove if b <= a { F64(b) <= F64(a) }
  prove if F64(a) == F64(b) { F64(a).to_int() == F64(b).to_int() }
  prove if F64(a) < F64(b) { x < y }
  prove if F64(b) < F64(a) { y < x }
  prove if F64(a) == F64(b) { (x < y) == (a < b) }
  (x < y) == (a < b) and (x == y) == (a == b)
}

// An Int compares with a float as the float that's nearest to it does. If those tie, the float is a
// whole number, and is compared as one.
pub fn ints_and_floats_compare_exactly(a: Int, b: F64) -> Bool {
  claim result

  (x, y) = (Scalar.of_int(a), Scalar.of_float(b) else return true)
  if F64(a) != b { return x != y and (x < y) == (F64(a) < b) }
  whole = b.to_int() else return x < y
  (x < y) == (a < whole) and (x == y) == (a == whole)
}

pub fn numbers_come_before_text(a: Int, b: F64, text: Str) -> Bool {
  claim result

  key = Scalar.of_text(text)
  Scalar.of_int(a) < key and (Scalar.of_float(b) else return true) < key
}

pub fn texts_keep_their_order(a: Str, b: Str) -> Bool {
  claim result

  (x, y) = (Scalar.of_text(a), Scalar.of_text(b))
  proof if a < b { sorts_first(a.bytes, b.bytes, x, y, 0) }
  proof if b < a { sorts_first(b.bytes, a.bytes, y, x, 0) }
  (x < y) == (a < b) and (x == y) == (a == b)
}

// The prover can't see that an Int's nearest float is whole, so that as_int gives an answer at all
// is left to the tests.
pub fn ints_are_never_rounded(a: Int) -> Bool {
  claim result

  x = Scalar.of_int(a)
  spec error = if F64(a).to_int() is some(whole) { a - whole } else { a - Int.max_value() - 1 }
  proof undoes_near(F64(a), error)
  (x.as_int() else a) == a
    and x.as_text() is none
    and x.as_float() == if F64(a).to_int() == a { F64(a) } else { none }
}

pub fn floats_come_back(a: F64) -> Bool {
  claim result

  x = Scalar.of_float(a) else return true
  x.as_float() == a
    and x.as_text() is none
    and x.as_int() == if a.to_int() is some(whole) and F64(whole) == a { whole } else { none }
}

pub fn texts_come_back(a: Str) -> Bool {
  claim result

  x = Scalar.of_text(a)
  proof if a.size <= max_short_size {
    prove every at in 0..a.size { x.key_byte(at) == a.bytes[at] } by { keeps_byte(a.bytes, x, at) }
  }

  x.as_text() == a and x.as_int() is none and x.as_float() is none
}

proof fn undoes_near(number: F64, error: RoundingError) {
  spec x = Scalar.near(number, error)

  require not number.is_nan()

  claim x.is_number() and x.nearest_float() == number and x.rounding_error() == error
  claim x.nearest_float().to_int() == number.to_int()
}

proof fn keeps_byte(bytes: [u8], x: Scalar, at: Int) {
  require x.is_key_of(bytes), 0 <= at < bytes.size <= max_short_size
  claim x.key_byte(at) == bytes[at] by { cases at }
}

spec fn Scalar.is_key_of(self, bytes: [u8]) -> Bool {
  is_short = bytes.size <= max_short_size
  @high == packed(bytes, 0) + first_text_key
    and @low == packed(bytes, 8) - byte_at(bytes, 15) + (if is_short { bytes.size } else { 0xff })
    and @long_text.bytes == if is_short { [] } else { bytes }
}

spec fn byte_at(bytes: [u8], at: Int) -> Int {
  if 0 <= at < bytes.size { bytes[at] } else { 0 }
}

spec fn packed(bytes: [u8], start: Int) -> Int {
  var word = 0
  for k in 0..8 { word = word * 256 + byte_at(bytes, start + k) }
  word
}

proof fn adds_byte(bytes: [u8], start: Size, at: Int, word: u64) {
  require start <= at < bytes.size < start + 8, word == packed(bytes[..at], start)
  claim (word | (u64(bytes[at]) << (56 - 8 * (at - start)))) == packed(bytes[..at + 1], start)

  shift = 56 - 8 * (at - start)
  prove word % (256 << shift) == 0 by { cases at - start }
  prove word + (Int(bytes[at]) << shift) == packed(bytes[..at + 1], start) by { cases at - start }
  or_adds(word, bytes[at], at - start)
}

proof fn or_adds(word: u64, byte: u8, k: Int) {
  require 0 <= k < 8, word % (256 << (56 - 8 * k)) == 0
  claim (word | (u64(byte) << (56 - 8 * k))) == word + (Int(byte) << (56 - 8 * k))
}

// Goes along the bytes that two texts share, until they differ or their keys end.
proof fn sorts_first(a: [u8], b: [u8], x: Scalar, y: Scalar, shared: Int) {
  require x.is_key_of(a), y.is_key_of(b), a < b
  require 0 <= shared <= min(max_short_size, min(a.size, b.size)), a[..shared] == b[..shared]
  decreases max_short_size - shared
  claim x < y

  less_past(a, b, shared)
  if shared < min(max_short_size, min(a.size, b.size)) and a[shared] == b[shared] {
    sorts_first(a, b, x, y, shared + 1)
  } else {
    prove every at in 0..shared { byte_at(a, at) == byte_at(b, at) }
    prove x < y by { cases shared }
  }
}
