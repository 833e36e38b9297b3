// Ranges as pairs of cuts, which makes the two ends of a range alike and easy to compare.
import ./range { Range }

// A place in the order, just before a value or just after it.
pub data Cut<Value: Ordered + Copy + Owned> { value: Value, is_after: Bool }

internal inline fn Cut.precedes(self, other: Cut<Value>) -> Bool {
  if @value == other.value { other.is_after and not @is_after } else { @value < other.value }
}

internal inline fn Cut.is_below(self, value: Value) -> Bool {
  if @is_after { @value < value } else { @value <= value }
}

// The values between two cuts. An end that's none is unbounded.
pub data Span<Value: Ordered + Copy + Owned> { low: Cut<Value>?, high: Cut<Value>? }

internal inline fn Span.of(range: Range<Value>) -> Span<Value> {
  claim every value: Value { result.contains(value) == range.contains(value) }

  Span {
    low: match range.low {
      :unbounded => none
      :inclusive(value) => Cut { value, is_after: false }
      :exclusive(value) => Cut { value, is_after: true }
    },
    high: match range.high {
      :unbounded => none
      :inclusive(value) => Cut { value, is_after: true }
      :exclusive(value) => Cut { value, is_after: false }
    },
  }
}

internal inline fn Span.is_empty(self) -> Bool {
  @low is some(low) and @high is some(high) and not low.precedes(high)
}

internal spec fn Span.contains(self, value: Value) -> Bool {
  (if @low is some(low) { low.is_below(value) })
    and (if @high is some(high) { not high.is_below(value) })
}

// Whether a cut lies inside the span, and isn't one of its ends.
internal spec fn Span.surrounds(self, cut: Cut<Value>) -> Bool {
  (if @low is some(low) { low.precedes(cut) }) and (if @high is some(high) { cut.precedes(high) })
}

internal spec fn Span.overlaps(self, other: Span<Value>) -> Bool {
  is_in_order(@low, other.high) and is_in_order(other.low, @high)
}

internal spec fn is_in_order<Value: Ordered + Copy + Owned>(
  low: Cut<Value>?,
  high: Cut<Value>?,
) -> Bool {
  if low is some(start) and high is some(end) { start.precedes(end) }
}

internal spec fn Span.end(self, is_low: Bool) -> Cut<Value>? {
  if is_low { @low } else { @high }
}

// The part that's on one side of a cut.
internal spec fn Span.side(self, cut: Cut<Value>, is_above: Bool) -> Span<Value> {
  if is_above { Span { low: cut, high: @high } } else { Span { low: @low, high: cut } }
}
