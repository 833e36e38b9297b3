// Merges all of a rule's conditions on a field into one constraint.
//
// A value then hits a rule at most once for each field, which is what lets a count of hits stand
// for the whole rule. It's also faster: "at least 100" and "at most 110" are both broad, but
// together they're narrow.
import ./condition { Condition }
import ./range { Range }

// The values that are in the range, and in the set too if there is one. The two are kept apart so
// that a long list isn't gone through again for each range.
pub data Constraint<Value: Key + Ordered + Copy + Owned> {
  values: Set<Value>? = none,
  range: Range<Value> = Range {},
}

pub fn of<Field: Key + Copy + Owned, Value: Key + Ordered + Copy + Owned>(
  condition: Condition<Field, Value>,
) -> Constraint<Value> {
  claim every value: Value { result.allows(value) == condition.accepts(value) }

  match condition {
    :equals(_, value) => Constraint { values: Set.of([value]) }
    :one_of(_, values) => Constraint { values: Set.of(values) }
    :at_least(_, low) => Constraint { range: Range { low: :inclusive(low) } }
    :at_most(_, high) => Constraint { range: Range { high: :inclusive(high) } }
    :greater_than(_, low) => Constraint { range: Range { low: :exclusive(low) } }
    :less_than(_, high) => Constraint { range: Range { high: :exclusive(high) } }
    :between(_, low, high) => Constraint {
      range: Range { low: :inclusive(low), high: :inclusive(high) },
    }
  }
}

// Keeps only the values that the other constraint allows too.
pub fn Constraint.narrow(edit self, take other: Constraint<Value>) {
  claim every value: Value {
    @allows(value) == ((old self).allows(value) and (old other).allows(value))
  }

  @range.narrow(other.range)
  others = take other.values else return
  if edit @values is some(values) {
    values.retain(value => others.has(value))
  } else {
    @values = others
  }
}

pub fn Constraint.allows(self, value: Value) -> Bool {
  @range.contains(value) and (@values?.has(value) else true)
}
