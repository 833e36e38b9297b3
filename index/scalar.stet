// A value type for items that mix numbers and text. An index has one type for all of its values,
// and a variant can't be ordered, so this is a record whose fields sort in the right way.

import json { Json }

part proofs/scalar

// high and low are the halves of one 128-bit key, so that most Scalars own no memory, and compare
// in a step or two.
//
// - A number's key is a zero byte, the rank of the nearest float, and how far the number is from
//   that float. So Ints and floats compare exactly, even above 2^53.
// - A text's key is its first 15 bytes and its size, plus enough to put it after every number. Only
//   a longer text is stored as well.
pub type Scalar { high: u64, low: u64, long_text: Text = "" }

Scalar is Ordered

Scalar is Shown {
  fn text(self) -> Text {
    if @as_text() is some(text) { return text }
    if @as_int() is some(number) { "{number}" } else { "{@nearest_float()}" }
  }
}

pub Scalar is Json

pub Scalar is StandIn {
  fn stand_in(self) -> Written {
    if @as_text() is some(text) { return :text(text) }
    if @as_int() is some(number) { return :int(number) }

    number = @nearest_float()
    if number.is_finite() { return :float(number) }
    :infinity(if number > 0.0 { :positive } else { :negative })
  }

  rejection = "must be a finite float"

  fn from_stand_in(take written: Written) -> Scalar? {
    match written {
      :int(number) => Scalar.of_int(number)
      :float(number) => if number.is_finite() { Scalar.of_float(number) } else { none }
      :infinity(:positive) => Scalar.of_float(F64.infinity())
      :infinity(:negative) => Scalar.of_float(-F64.infinity())
      :text(text) => Scalar.of_text(text)
    }
  }
}

// How a Scalar is saved, so these names mustn't change. An infinity has a case of its own, since
// JSON has no number for one, and a server refuses a float that's spelled "Infinity".
type Written = int(Int) | float(F64) | infinity(Sign) | text(Text)

type Sign = positive | negative

const max_short_size = 15
const sign_bit: u64 = 1 << 63

// The least key that isn't a number's. Adding it can't overflow, as no byte of UTF-8 is over 0xf4.
const first_text_key: u64 = 1 << 56

// No Int is further than this from the nearest float.
const max_rounding_error = 512

type RoundingError = Int where -max_rounding_error <= it <= max_rounding_error

pub fn Scalar.of_text(text: Str) -> Scalar {
  claim result.is_key_of(text.bytes)
  claim never panics

  high = word_at(text.bytes, 0) + first_text_key
  low = word_at(text.bytes, 8)
  if text.size <= max_short_size { return Scalar { high, low: low | u64(text.size) } }
  Scalar { high, low: low | 0xff, long_text: text }
}

// The eight bytes that start here, in big-endian order and padded with zeros.
inline fn word_at(bytes: [u8], start: Size) -> u64 {
  claim result == packed(bytes, start)

  if bytes.be64(start) is some(word) { return word }

  var word: u64 = 0
  for at in start..bytes.size {
    invariant word == packed(bytes.first_items(at), start)

    proof adds_byte(bytes, start, at, word)
    word |= u64(bytes[at]) << (56 - 8 * (at - start))
  }

  word
}

pub fn Scalar.of_int(number: Int) -> Scalar {
  nearest = F64(number)

  // The greatest Ints round up to 2^63, which isn't one.
  error = if nearest.to_int() is some(whole) {
    number - whole
  } else {
    number - Int.max_value() - 1
  }

  Scalar.near(nearest, error)
}

// Returns none for NaN, which has no place in the order. So in an item, NaN is a missing field.
pub fn Scalar.of_float(number: F64) -> Scalar? {
  claim never panics

  if number.is_nan() { none } else { Scalar.near(number, 0) }
}

fn Scalar.near(number: F64, error: RoundingError) -> Scalar {
  // This sorts as the float does, and is the same for both zeros.
  magnitude = number.bits() & ~sign_bit
  rank = if number < 0.0 { sign_bit - magnitude } else { sign_bit + magnitude }
  Scalar { high: rank >> 8, low: ((rank & 0xff) << 56) | u64(error + max_rounding_error) }
}

pub inline fn Scalar.is_text(self) -> Bool { @high >= first_text_key }

pub inline fn Scalar.is_number(self) -> Bool { not @is_text() }

// Returns none for a number.
pub fn Scalar.as_text(self) -> Text? {
  if @is_number() { return none }

  size = @low & 0xff
  if size > max_short_size { return @long_text }
  List.filled_by(Int(size), at => @key_byte(at)).into_text() else never
}

fn Scalar.key_byte(self, at: Int) -> u8 {
  word = if at < 8 { @high - first_text_key } else { @low }
  u8.wrap(word >> (56 - 8 * (at % 8)))
}

// Returns none unless it's a whole number that fits in an Int.
pub fn Scalar.as_int(self) -> Int? {
  if @is_text() { return none }

  (nearest, error) = (@nearest_float(), @rounding_error())
  if nearest.to_int() is some(whole) {
    if F64(whole) == nearest { whole + error } else { none }
  } else {
    // The greatest Ints round up to 2^63, which isn't one.
    if error < 0 { Int.max_value() + (error + 1) } else { none }
  }
}

// Returns none unless it's a number that a float holds exactly.
pub fn Scalar.as_float(self) -> F64? {
  if @is_number() and @rounding_error() == 0 { @nearest_float() } else { none }
}

// This and rounding_error undo `near`.
fn Scalar.nearest_float(self) -> F64 {
  rank = (@high << 8) | (@low >> 56)
  F64.from_bits(if rank < sign_bit { sign_bit | (sign_bit - rank) } else { rank - sign_bit })
}

fn Scalar.rounding_error(self) -> Int { Int(@low & 0xffff) - max_rounding_error }
