// Ranges of ordered values. Nothing here steps from one value to the next, so any ordered type will
// do.

// One end of a range.
pub type Bound<Value> = unbounded | inclusive(Value) | exclusive(Value)

pub data Range<Value: Ordered + Copy + Owned> {
  low: Bound<Value> = :unbounded,
  high: Bound<Value> = :unbounded,
}

pub fn Range.contains(self, value: Value) -> Bool {
  is_high_enough = match @low {
    :unbounded => true
    :inclusive(low) => low <= value
    :exclusive(low) => low < value
  }

  is_high_enough and match @high {
    :unbounded => true
    :inclusive(high) => value <= high
    :exclusive(high) => value < high
  }
}

pub fn Range.starts_before(self, other: Range<Value>) -> Bool {
  match (@low, other.low) {
    (_, :unbounded) => false
    (:unbounded, _) => true
    (:inclusive(a), :exclusive(b)) => a <= b
    (:inclusive(a) | :exclusive(a), :inclusive(b) | :exclusive(b)) => a < b
  }
}

pub fn Range.ends_after(self, other: Range<Value>) -> Bool {
  match (@high, other.high) {
    (_, :unbounded) => false
    (:unbounded, _) => true
    (:inclusive(a), :exclusive(b)) => a >= b
    (:inclusive(a) | :exclusive(a), :inclusive(b) | :exclusive(b)) => a > b
  }
}

// Shrinks the range to the values that are also in the other, which may be none.
pub fn Range.narrow(edit self, other: Range<Value>) {
  claim every value: Value {
    @contains(value) == ((old self).contains(value) and other.contains(value))
  }

  if @starts_before(other) { @low = other.low }
  if @ends_after(other) { @high = other.high }
}
