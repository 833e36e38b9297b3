// The conditions that users build rules from.

// A test of one field of an item. An item that lacks the field fails it.
pub type Condition<Field: Key + Copy + Owned, Value: Key + Ordered + Copy + Owned> =
  | equals(Field, Value)
  | one_of(Field, List<Value>)
  | at_least(Field, Value)
  | at_most(Field, Value)
  | greater_than(Field, Value)
  | less_than(Field, Value)
  | between(Field, Value, Value)  // This includes both ends.

pub fn Condition.field(self) -> Field {
  match self {
    :equals(field, _) | :one_of(field, _) | :between(field, _, _) => field
    :at_least(field, _) | :at_most(field, _) => field
    :greater_than(field, _) | :less_than(field, _) => field
  }
}

// What each condition means. Only claims use this, so that they share no mistake with the code.
pub spec fn Condition.accepts(self, value: Value) -> Bool {
  match self {
    :equals(_, wanted) => value == wanted
    :one_of(_, choices) => choices.has(value)
    :at_least(_, low) => value >= low
    :at_most(_, high) => value <= high
    :greater_than(_, low) => value > low
    :less_than(_, high) => value < high
    :between(_, low, high) => low <= value <= high
  }
}

// Whether an item has a value that each of the conditions accepts.
pub spec fn satisfies<Field: Key + Copy + Owned, Value: Key + Ordered + Copy + Owned>(
  value_of: fn(Field) -> Value?,
  conditions: [Condition<Field, Value>],
) -> Bool {
  every each in conditions {
    value_of(each.field()) is some(value) and each.accepts(value)
  }
}

// Whether any of these conditions is on a field.
internal spec fn names<Field: Key + Copy + Owned, Value: Key + Ordered + Copy + Owned>(
  conditions: [Condition<Field, Value>],
  field: Field,
) -> Bool {
  any each in conditions { each.field() == field }
}

// Whether all those that are on a field accept a value.
internal spec fn all_accept<Field: Key + Copy + Owned, Value: Key + Ordered + Copy + Owned>(
  conditions: [Condition<Field, Value>],
  field: Field,
  value: Value,
) -> Bool {
  every each in conditions { each.field() != field or each.accepts(value) }
}
