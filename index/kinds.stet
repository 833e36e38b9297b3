// Sorts values into kinds, such as numbers and text. A range only holds for values that are of the
// same kind as its ends.
import ./scalar { Scalar }

pub const kind_count = 2

pub type Kind = Int where 0 <= it < kind_count

// An index's kinds are part of its type, so one that has just one kind never tests a value's.
pub trait KindsOf<Value> { kind_of(value: Value) -> Kind uses nothing }

// A range follows the plain order of its values.
pub data OneKind {}

pub OneKind is KindsOf {
  fn kind_of(_value: Value) -> Kind { 0 }
}

pub data NumberOrText {}

pub NumberOrText is KindsOf<Scalar> {
  fn kind_of(value: Scalar) -> Kind { Int(value.is_text()) }
}
