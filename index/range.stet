// Ranges of ordered values, as pairs of cuts. That makes the two ends of a range alike, and easy to
// compare. Nothing here steps from one value to the next, so any ordered type will do.

// A place in the order, just before a value or just after it.
pub data Cut<Value: Ordered + Copy + Owned> { value: Value, is_after: Bool }

internal inline fn Cut.before(take value: Value) -> Cut<Value> { Cut { value, is_after: false } }

internal inline fn Cut.after(take value: Value) -> Cut<Value> { Cut { value, is_after: true } }

internal inline fn Cut.precedes(self, other: Cut<Value>) -> Bool {
  if @value == other.value { other.is_after and not @is_after } else { @value < other.value }
}

internal inline fn Cut.is_below(self, value: Value) -> Bool {
  if @is_after { @value < value } else { @value <= value }
}

// The values between two cuts. An end that's none is unbounded.
pub data Range<Value: Ordered + Copy + Owned> { low: Cut<Value>? = none, high: Cut<Value>? = none }

internal inline fn Range.contains(self, value: Value) -> Bool {
  if @low is some(low) and not low.is_below(value) { return false }
  not (@high is some(high) and high.is_below(value))
}

internal inline fn Range.is_empty(self) -> Bool {
  @low is some(low) and @high is some(high) and not low.precedes(high)
}

// Shrinks the range to the values that are also in the other, which may be none.
internal fn Range.narrow(edit self, other: Range<Value>) {
  claim every value: Value {
    @contains(value) == ((old self).contains(value) and other.contains(value))
  }

  if other.low is some(low) and (@low.map(own => own.precedes(low)) else true) { @low = low }
  if other.high is some(high) and (@high.map(own => high.precedes(own)) else true) { @high = high }
}

// The claims of the windows are written in terms of these definitions.

// Whether a cut lies inside the range, and isn't one of its ends.
internal spec fn Range.surrounds(self, cut: Cut<Value>) -> Bool {
  (if @low is some(low) { low.precedes(cut) }) and (if @high is some(high) { cut.precedes(high) })
}

internal spec fn Range.overlaps(self, other: Range<Value>) -> Bool {
  is_in_order(@low, other.high) and is_in_order(other.low, @high)
}

internal spec fn is_in_order<Value: Ordered + Copy + Owned>(
  low: Cut<Value>?,
  high: Cut<Value>?,
) -> Bool {
  if low is some(start) and high is some(end) { start.precedes(end) }
}

internal spec fn Range.end(self, is_low: Bool) -> Cut<Value>? {
  if is_low { @low } else { @high }
}

// The part that's on one side of a cut.
internal spec fn Range.side(self, cut: Cut<Value>, is_above: Bool) -> Range<Value> {
  if is_above { Range { low: cut, high: @high } } else { Range { low: @low, high: cut } }
}
