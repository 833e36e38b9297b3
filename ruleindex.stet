// An index of many rules, which finds those that an item satisfies.
//
// A rule has alternatives, each a list of conditions that must all hold. A query looks up each of
// the item's values in that field's posting lists and ranges, counts the hits for each alternative,
// and returns the rules that have one that was hit on all of its fields. Those rules are
// then tested against their exceptions.

pub module

// This package has no `must` line, and no `proved require` on a `pub` function, on purpose. An
// importer would have to prove those again for its own types, which is slow, and fails for some.

import ./index/condition
import ./index/kinds { KindsOf, OneKind }
import ./index/rules { Rules }
import ./index/scalar

// A test of one field, as in `:equals(field, value)`. The others are `:one_of`, `:at_least`,
// `:at_most`, `:greater_than`, `:less_than`, `:between` and `:present`.
pub type Condition<Field: Key + Copy + Owned, Value: Key + Ordered + Copy + Owned> =
  condition.Condition<Field, Value>

// A list of conditions that must all hold. An empty one holds for every item.
pub type Clause<Field: Key + Copy + Owned, Value: Key + Ordered + Copy + Owned> =
  condition.Clause<Field, Value>

// A Value for items that mix numbers and text. Make one with `Scalar.of_int`, `of_float` or
// `of_text`, and get its value back with `as_int`, `as_float` or `as_text`. Numbers sort by value,
// and before all text.
pub type Scalar = scalar.Scalar

// The two kinds of Scalar. Ints and floats are one, and texts are the other.
pub type NumberOrText = kinds.NumberOrText

// A RuleIndex of Scalars, in which a range of numbers never matches a text, and a range of texts
// never matches a number.
pub type ScalarIndex<Id: Key + Ordered + Copy + Owned, Field: Key + Copy + Owned> =
  RuleIndex<Id, Field, Scalar, NumberOrText>

// Rules with ids of type Id, whose conditions compare an item's Fields with Values.
//
// Leave Kinds out, and ranges follow the Values' plain order. For Scalars that puts every text
// above every number, so use a ScalarIndex for those.
pub type RuleIndex<Id: Key + Ordered + Copy + Owned, Field: Key + Copy + Owned, Value: Key + Ordered + Copy + Owned, Kinds: KindsOf<Value> = OneKind> {
  rules: Rules<Id, Field, Value, Kinds>,
}

// The index already has a rule with that id.
pub data DuplicateId {}

DuplicateId is Shown {
  fn text(self) -> Text { "the index already has a rule with that id" }
}

pub fn RuleIndex.new() -> RuleIndex<Id, Field, Value, Kinds> {
  claim result.size() == 0 and every id: Id { result.rule_of(id) is none }

  RuleIndex { rules: Rules.new() }
}

// The number of rules.
pub fn RuleIndex.size(self) -> Size { @rules.size() }

pub fn RuleIndex.has(self, id: Id) -> Bool {
  claim result == (@rule_of(id) is not none)

  @rules.has(id)
}

// Adds a rule, which matches the items that meet all of its conditions. If the id is in use, it
// fails and changes nothing.
pub fn RuleIndex.add(edit self, id: Id, conditions: [Condition<Field, Value>]) fails DuplicateId {
  claim fails == (old self).has(id)
  claim if fails { identical(self, old self) }
  claim if succeeds { @conditions_of(id) is some(stored) and stored == conditions }
  claim if succeeds { @size() == (old self).size() + 1 }
  claim @agrees_except_on(id, old self)

  if not @rules.add(id, [conditions], []) { fail DuplicateId {} }
}

// Adds one rule, which matches the items that any of its alternatives holds for, and none of its
// exceptions. If the id is in use, it fails and changes nothing.
pub fn RuleIndex.add_any(
  edit self,
  id: Id,
  alternatives: [Clause<Field, Value>],
  exceptions: [Clause<Field, Value>] = [],
) fails DuplicateId {
  claim fails == (old self).has(id)
  claim if fails { identical(self, old self) }
  claim if succeeds {
    @rule_of(id) is some(rule)
      and rule.alternatives == alternatives
      and rule.exceptions == exceptions
  }

  claim if succeeds { @size() == (old self).size() + 1 }
  claim @agrees_except_on(id, old self)

  if not @rules.add(id, alternatives.map(clause => clause[..]), exceptions) { fail DuplicateId {} }
}

// Removes a rule, and returns whether there was one with that id.
pub fn RuleIndex.remove(edit self, id: Id) -> ignorable Bool {
  claim result == (old self).has(id)
  claim not @has(id) and @size() == (old self).size() - Int(result)
  claim @agrees_except_on(id, old self)

  @rules.remove(id)
}

// Returns the ids of the rules that an item satisfies, in ascending order.
//
// value_of returns the item's value for a field, or none if it lacks that field. It's called once
// for each field that any alternative names, and at most once for each that only exceptions do, in
// no particular order.
pub fn RuleIndex.matches(self, value_of: fn(Field) -> Value?) -> List<Id> {
  // The answer is that of testing every rule in turn, and has no id twice.
  claim every id: Id {
    result.has(id)
      == (@rule_of(id) is some(rule)
        and (any clause in rule.alternatives {
          satisfies_by_kind<Field, Value, Kinds>(value_of, clause)
        })
        and not any clause in rule.exceptions {
          satisfies_by_kind<Field, Value, Kinds>(value_of, clause)
        })
  }

  claim every at in 1..result.size { result[at - 1] < result[at] }

  @rules.matches(value_of)
}

// Answers as `matches` would for an item that has only the listed fields, and doesn't pay for the
// other fields that rules name. The list may be in any order, and may have repeats.
//
// value_of is only called for listed fields, and for those just as `matches` would call it.
pub fn RuleIndex.matches_listed(self, fields: [Field], value_of: fn(Field) -> Value?) -> List<Id> {
  claim every id: Id {
    result.has(id)
      == (@rule_of(id) is some(rule)
        and (any clause in rule.alternatives {
          satisfies_if_listed<Field, Value, Kinds>(fields, value_of, clause)
        })
        and not any clause in rule.exceptions {
          satisfies_if_listed<Field, Value, Kinds>(fields, value_of, clause)
        })
  }

  claim every at in 1..result.size { result[at - 1] < result[at] }

  @rules.matches_listed(fields, value_of)
}

// The claims above are written in terms of these definitions.

// The clauses that a rule was added with.
pub type Rule<Field: Key + Copy + Owned, Value: Key + Ordered + Copy + Owned> =
  rules.Rule<Field, Value>

// Returns none if the index has no such rule.
pub spec fn RuleIndex.rule_of(self, id: Id) -> Rule<Field, Value>? { @rules.rule_of(id) }

// The conditions of a rule such as `add` makes. It's none for any other rule, and if there is none.
pub spec fn RuleIndex.conditions_of(self, id: Id) -> [Condition<Field, Value>]? {
  if @rule_of(id) is some(rule) and rule.alternatives.size == 1 and rule.exceptions.size == 0 {
    rule.alternatives[0]
  } else {
    none
  }
}

// Whether an item has a value that each of the conditions accepts.
pub spec fn satisfies_by_kind<Field: Key + Copy + Owned, Value: Key + Ordered + Copy + Owned, Kinds: KindsOf<Value>>(
  value_of: fn(Field) -> Value?,
  conditions: [Condition<Field, Value>],
) -> Bool {
  every each in conditions {
    value_of(each.field()) is some(value) and each.accepts_by_kind<Kinds>(value)
  }
}

// The same for an item that has only the listed fields.
pub spec fn satisfies_if_listed<Field: Key + Copy + Owned, Value: Key + Ordered + Copy + Owned, Kinds: KindsOf<Value>>(
  fields: [Field],
  value_of: fn(Field) -> Value?,
  conditions: [Condition<Field, Value>],
) -> Bool {
  every each in conditions {
    fields.has(each.field())
      and value_of(each.field()) is some(value)
      and each.accepts_by_kind<Kinds>(value)
  }
}

// satisfies_by_kind for values of one kind, for an importer's claims about a plain RuleIndex.
pub spec fn satisfies<Field: Key + Copy + Owned, Value: Key + Ordered + Copy + Owned>(
  value_of: fn(Field) -> Value?,
  conditions: [Condition<Field, Value>],
) -> Bool {
  every each in conditions {
    value_of(each.field()) is some(value) and each.accepts(value)
  }
}

pub spec fn RuleIndex.agrees_except_on(
  self,
  changed: Id,
  other: RuleIndex<Id, Field, Value, Kinds>,
) -> Bool {
  every id: Id { id == changed or @rule_of(id) == other.rule_of(id) }
}
