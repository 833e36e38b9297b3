// The conditions that users build rules from.
import json { Json }
import ./kinds { KindsOf }

// A test of one field of an item. An item that lacks the field fails it.
pub type Condition<Field: Key + Copy + Owned, Value: Key + Ordered + Copy + Owned> =
  | equals(Field, Value)
  | one_of(Field, List<Value>)
  | at_least(Field, Value)
  | at_most(Field, Value)
  | greater_than(Field, Value)
  | less_than(Field, Value)
  | between(Field, Value, Value)  // This includes both ends.
  | present(Field)

pub Condition<Field: Json, Value: Json> is Json

// Without this, other packages couldn't print one.
Condition<Field: Shown, Value: Shown> is Shown {
  fn text(self) -> Text {
    match self {
      :equals(field, value) => "equals({field}, {value})"
      :one_of(field, values) => "one_of({field}, {values})"
      :at_least(field, low) => "at_least({field}, {low})"
      :at_most(field, high) => "at_most({field}, {high})"
      :greater_than(field, low) => "greater_than({field}, {low})"
      :less_than(field, high) => "less_than({field}, {high})"
      :between(field, low, high) => "between({field}, {low}, {high})"
      :present(field) => "present({field})"
    }
  }
}

// Conditions that must all hold.
pub type Clause<Field: Key + Copy + Owned, Value: Key + Ordered + Copy + Owned> =
  List<Condition<Field, Value>>

pub fn Condition.field(self) -> Field { @borrowed_field() }

internal inline fn Condition.borrowed_field(self) -> read Field {
  match self {
    :equals(field, _) | :one_of(field, _) | :between(field, _, _) => field
    :at_least(field, _) | :at_most(field, _) => field
    :greater_than(field, _) | :less_than(field, _) | :present(field) => field
  }
}

// What each condition means within one kind of value. Only claims use this, so that they share no
// mistake with the code.
pub spec fn Condition.accepts(self, value: Value) -> Bool {
  match self {
    :equals(_, wanted) => value == wanted
    :one_of(_, choices) => choices.has(value)
    :at_least(_, low) => value >= low
    :at_most(_, high) => value <= high
    :greater_than(_, low) => value > low
    :less_than(_, high) => value < high
    :between(_, low, high) => low <= value <= high
    :present(_) => true
  }
}

// A range also needs a value of the same kind as each of its ends.
pub spec fn Condition.accepts_by_kind<Field: Key + Copy + Owned, Value: Key + Ordered + Copy + Owned, Kinds: KindsOf<Value>>(
  self,
  value: Value,
) -> Bool {
  kind = Kinds.kind_of(value)
  @accepts(value) and match self {
    :equals(_, _) | :one_of(_, _) | :present(_) => true
    :at_least(_, low) | :greater_than(_, low) => Kinds.kind_of(low) == kind
    :at_most(_, high) | :less_than(_, high) => Kinds.kind_of(high) == kind
    :between(_, low, high) => Kinds.kind_of(low) == kind and Kinds.kind_of(high) == kind
  }
}

// Whether an item has a value that each of the conditions accepts, and of the right kind.
pub spec fn satisfies_by_kind<Field: Key + Copy + Owned, Value: Key + Ordered + Copy + Owned, Kinds: KindsOf<Value>>(
  value_of: fn(Field) -> Value?,
  conditions: [Condition<Field, Value>],
) -> Bool {
  every each in conditions {
    value_of(each.field()) is some(value) and each.accepts_by_kind<Kinds>(value)
  }
}

// Whether an item satisfies at least one of the clauses.
pub spec fn satisfies_any_by_kind<Field: Key + Copy + Owned, Value: Key + Ordered + Copy + Owned, Kinds: KindsOf<Value>>(
  value_of: fn(Field) -> Value?,
  clauses: [Clause<Field, Value>],
) -> Bool {
  any clause in clauses { satisfies_by_kind<Field, Value, Kinds>(value_of, clause) }
}

// Whether any of these conditions is on a field.
internal spec fn names<Field: Key + Copy + Owned, Value: Key + Ordered + Copy + Owned>(
  conditions: [Condition<Field, Value>],
  field: Field,
) -> Bool {
  any each in conditions { each.field() == field }
}

// Whether all those that are on a field accept a value.
internal spec fn all_accept<Field: Key + Copy + Owned, Value: Key + Ordered + Copy + Owned, Kinds: KindsOf<Value>>(
  conditions: [Condition<Field, Value>],
  field: Field,
  value: Value,
) -> Bool {
  every each in conditions { each.field() != field or each.accepts_by_kind<Kinds>(value) }
}
