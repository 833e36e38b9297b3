// Tests one value against one condition, for the clauses that aren't indexed.
import ./condition { Condition }
import ./kinds { KindsOf }

// A longer list is sorted and searched. A Set would hash all of an item's value again for each
// rule, where a comparison stops at the end of the rule's own value.
const max_plain_list = 8

pub type Check<Field: Key + Copy + Owned, Value: Key + Ordered + Copy + Owned, Kinds: KindsOf<Value>> =
  | plain(Condition<Field, Value>)
  | long_list(Field, List<Value>)

internal fn Check.of(condition: Condition<Field, Value>) -> Check<Field, Value, Kinds> {
  claim result.stands_for(condition)

  if condition is :one_of(field, values) and values.size > max_plain_list {
    :long_list(field, values.sorted())
  } else {
    :plain(condition)
  }
}

internal inline fn Check.field(self) -> read Field {
  match self {
    :plain(condition) => condition.borrowed_field()
    :long_list(field, _) => field
  }
}

internal fn Check.accepts(self, value: Value) -> Bool {
  match self {
    :long_list(_, values) => values.get(values.partition_point(each => each < value)) == value
    :plain(:equals(_, wanted)) => value == wanted
    :plain(:one_of(_, values)) => values.has(value)
    :plain(:at_least(_, low)) => value >= low and are_alike<Value, Kinds>(value, low)
    :plain(:at_most(_, high)) => value <= high and are_alike<Value, Kinds>(value, high)
    :plain(:greater_than(_, low)) => value > low and are_alike<Value, Kinds>(value, low)
    :plain(:less_than(_, high)) => value < high and are_alike<Value, Kinds>(value, high)
    :plain(:between(_, low, high)) => low <= value <= high
      and are_alike<Value, Kinds>(value, low)
      and are_alike<Value, Kinds>(value, high)
    :plain(:present(_)) => true
  }
}

inline fn are_alike<Value, Kinds: KindsOf<Value>>(a: Value, b: Value) -> Bool {
  Kinds.kind_of(a) == Kinds.kind_of(b)
}

// The claims above are written in terms of this definition.

internal spec fn Check.stands_for(self, condition: Condition<Field, Value>) -> Bool {
  @field() == condition.field()
    and every value: Value { @accepts(value) == condition.accepts_by_kind<Kinds>(value) }
}
