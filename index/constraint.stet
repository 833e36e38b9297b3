// Merges all of a rule's conditions on a field into one constraint.
//
// A value then hits a rule at most once for each field, which is what lets a count of hits stand
// for the whole rule. It's also faster: "at least 100" and "at most 110" are both broad, but
// together they're narrow.
import ./condition { Condition }
import ./range { Range }

pub type Constraint<Value: Key + Ordered + Copy + Owned> = values(Set<Value>) | range(Range<Value>)

pub fn of<Field: Key + Copy + Owned, Value: Key + Ordered + Copy + Owned>(
  condition: Condition<Field, Value>,
) -> Constraint<Value> {
  claim every value: Value { result.allows(value) == condition.accepts(value) }

  match condition {
    :equals(_, value) => :values(Set.of([value]))
    :one_of(_, values) => :values(Set.of(values))
    :at_least(_, low) => :range(Range { low: :inclusive(low) })
    :at_most(_, high) => :range(Range { high: :inclusive(high) })
    :greater_than(_, low) => :range(Range { low: :exclusive(low) })
    :less_than(_, high) => :range(Range { high: :exclusive(high) })
    :between(_, low, high) => :range(Range { low: :inclusive(low), high: :inclusive(high) })
  }
}

// Keeps only the values that the other constraint allows too.
pub fn Constraint.narrow(edit self, take other: Constraint<Value>) {
  claim every value: Value {
    @allows(value) == ((old self).allows(value) and (old other).allows(value))
  }

  match edit self {
    :values(values) => values.retain(value => other.allows(value))
    :range(range) => match edit other {
      :range(other_range) => range.narrow(other_range)
      :values(values) => {
        values.retain(value => range.contains(value))
        self = other
      }
    }
  }
}

pub fn Constraint.allows(self, value: Value) -> Bool {
  match self {
    :values(values) => values.has(value)
    :range(range) => range.contains(value)
  }
}
