// Merges all of an alternative's conditions on a field into one constraint.
//
// A value then hits an alternative at most once for each field, which is what lets a count of hits
// stand for the whole alternative. It's also faster: "at least 100" and "at most 110" are both
// broad, but together they're narrow.
import ./condition { Condition }
import ./kinds { Kind, KindsOf, kind_count }
import ./range { Cut, Range }

// The values that are in the range, and in the set too if there is one. The two are kept apart so
// that a long list isn't gone through again for each range.
pub data Constraint<Value: Key + Ordered + Copy + Owned, Kinds: KindsOf<Value>> {
  values: Set<Value>? = none,
  range: Range<Value> = Range {},
  // The range's ends can't tell this, since narrowing may drop an end for one of another kind.
  allows_kind: [Bool; kind_count] = [true; kind_count],
}

pub inline fn of<Field: Key + Copy + Owned, Value: Key + Ordered + Copy + Owned, Kinds: KindsOf<Value>>(
  condition: Condition<Field, Value>,
) -> Constraint<Value, Kinds> {
  claim every value: Value {
    result.allows(value) == condition.accepts_by_kind<Kinds>(value)
  }

  match condition {
    :equals(_, value) => Constraint { values: Set.of([value]) }
    :one_of(_, values) => Constraint { values: Set.of(values) }
    :at_least(_, low) => Constraint.of_range(Range { low: Cut.before(low) })
    :at_most(_, high) => Constraint.of_range(Range { high: Cut.after(high) })
    :greater_than(_, low) => Constraint.of_range(Range { low: Cut.after(low) })
    :less_than(_, high) => Constraint.of_range(Range { high: Cut.before(high) })
    :between(_, low, high) =>
      Constraint.of_range(Range { low: Cut.before(low), high: Cut.after(high) })
    :present(_) => Constraint {}
  }
}

inline fn Constraint.of_range(take range: Range<Value>) -> Constraint<Value, Kinds> {
  var allows_kind = [true; kind_count]
  for kind in 0..kind_count {
    allows_kind[kind] =
      suits<Value, Kinds>(range.low, kind) and suits<Value, Kinds>(range.high, kind)
  }

  Constraint { range, allows_kind }
}

inline fn suits<Value: Ordered + Copy + Owned, Kinds: KindsOf<Value>>(
  end: Cut<Value>?,
  kind: Kind,
) -> Bool {
  cut = end else return true
  Kinds.kind_of(cut.value) == kind
}

// Keeps only the values that the other constraint allows too.
pub fn Constraint.narrow(edit self, take other: Constraint<Value, Kinds>) {
  claim every value: Value {
    @allows(value) == ((old self).allows(value) and (old other).allows(value))
  }

  @range.narrow(other.range)
  for kind in 0..kind_count {
    if not other.allows_kind[kind] { @allows_kind[kind] = false }
  }

  others = take other.values else return
  if edit @values is some(values) {
    values.retain(value => others.has(value))
  } else {
    @values = others
  }
}

pub fn Constraint.allows(self, value: Value) -> Bool {
  @is_in_range(value) and (@values?.has(value) else true)
}

pub inline fn Constraint.allows_any(self) -> Bool {
  claim if result {
    every value: Value { @allows(value) }
  }

  @range.low is none
    and @range.high is none
    and @values is none
    and @allows_kind == [true; kind_count]
}

pub fn Constraint.is_in_range(self, value: Value) -> Bool {
  @allows_kind[Kinds.kind_of(value)] and @range.contains(value)
}
