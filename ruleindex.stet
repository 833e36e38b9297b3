// An index of many rules, which finds those that an item satisfies.
//
// A rule is a list of conditions that must all hold. A query looks up each of the item's values in
// that field's posting lists and ranges, counts the hits for each rule, and returns the rules that
// were hit on all of their fields.

pub module

// This package has no `must` line and no `proved require`, on purpose. An importer would have to
// prove those again for its own types, which is slow, and fails for some.

import ./index/condition
import ./index/fields { Fields }
import ./index/ids { Ids }
import ./index/scalar

// A removed rule keeps its slot until the index is renumbered, which waits for this many of them.
const min_removed_slots = 64

// An add also waits for half as many as there are rules, which bounds the memory that turnover
// takes. A removal waits longer, as the index is then no larger or slower than it just was.
const rules_per_removed_slot = 2
const removed_slots_per_rule = 7

// A test of one field, as in `:equals(field, value)`. The others are `:one_of`, `:at_least`,
// `:at_most`, `:greater_than`, `:less_than` and `:between`.
pub type Condition<Field: Key + Copy + Owned, Value: Key + Ordered + Copy + Owned> =
  condition.Condition<Field, Value>

// A Value for items that mix numbers and text. Make one with `Scalar.of_int`, `of_float` or
// `of_text`. Numbers sort by value, and before all text.
pub type Scalar = scalar.Scalar

// Rules with ids of type Id, whose conditions compare an item's Fields with Values.
pub type RuleIndex<Id: Key + Ordered + Copy + Owned, Field: Key + Copy + Owned, Value: Key + Ordered + Copy + Owned> {
  ids: Ids<Id>,
  fields: Fields<Field, Value>,
  // What each rule was added with. Only the claims on `matches` tie these conditions to the fields.
  rules: ProofOnly<SpecMap<Id, List<Condition<Field, Value>>>>,
}
  claim every id: Id { @ids.has(id) == @rules.has(id) }

// The index already has a rule with that id.
pub data DuplicateId {}

DuplicateId is Shown {
  fn text(self) -> Text { "the index already has a rule with that id" }
}

pub fn RuleIndex.new() -> RuleIndex<Id, Field, Value> {
  claim result.size() == 0 and every id: Id { result.conditions_of(id) is none }

  RuleIndex { ids: Ids.new(), fields: Fields.new(), rules: proof_only(SpecMap()) }
}

// The number of rules.
pub fn RuleIndex.size(self) -> Size { @ids.size }

pub fn RuleIndex.has(self, id: Id) -> Bool {
  claim result == (@conditions_of(id) is not none)

  @ids.has(id)
}

// Adds a rule, which matches the items that meet all of its conditions. If the id is in use, it
// fails and changes nothing.
pub fn RuleIndex.add(edit self, id: Id, conditions: [Condition<Field, Value>]) fails DuplicateId {
  claim fails == (old self).has(id)
  claim if fails { identical(self, old self) }
  claim if succeeds { @conditions_of(id) is some(stored) and stored == conditions }
  claim if succeeds { @size() == (old self).size() + 1 }
  claim @agrees_except_on(id, old self)

  slot = @ids.add(id) else fail DuplicateId {}
  @ids.set_tag(slot, @fields.add(slot, conditions))
  @rules = proof_only(@rules.with_entry(id, conditions))
  @renumber_at(@ids.size / rules_per_removed_slot)
}

// Removes a rule, and returns whether there was one with that id.
pub fn RuleIndex.remove(edit self, id: Id) -> ignorable Bool {
  claim result == (old self).has(id)
  claim not @has(id) and @size() == (old self).size() - Int(result)
  claim @agrees_except_on(id, old self)

  entry = @ids.remove(id) else return false
  @fields.remove(entry.slot, entry.tag)
  @rules = proof_only(@rules.without(id))
  @renumber_at(@ids.size * removed_slots_per_rule)
  true
}

// Frees the removed rules' slots, if there are at least this many.
inline fn RuleIndex.renumber_at(edit self, limit: Int) {
  if @ids.slot_count() - @ids.size >= max(min_removed_slots, limit) {
    @ids.renumber(@fields.renumber())
  }
}

// Returns the ids of the rules that an item satisfies, in ascending order.
//
// value_of returns the item's value for a field, or none if it lacks that field. It's called once
// for each field that any rule names, in no particular order.
pub fn RuleIndex.matches(self, value_of: fn(Field) -> Value?) -> List<Id> {
  // The answer is that of testing every rule in turn, and has no id twice. Proving that needs
  // claims that tie the fields to the rules. Tests can't read the first claim, so those in tests/
  // compare answers with a scan in its place.
  tested claim every id: Id {
    result.has(id) == (@conditions_of(id) is some(conditions) and satisfies(value_of, conditions))
  }

  tested claim every at in 1..result.size { result[at - 1] < result[at] }

  @ids.in_order(@fields.matching_slots(value_of))
}

// The claims above are written in terms of these definitions.

// The conditions that a rule was added with, or none if the index has no such rule.
pub spec fn RuleIndex.conditions_of(self, id: Id) -> [Condition<Field, Value>]? {
  if @rules.get(id) is some(conditions) { conditions } else { none }
}

// Whether an item has a value that each of the conditions accepts.
pub spec fn satisfies<Field: Key + Copy + Owned, Value: Key + Ordered + Copy + Owned>(
  value_of: fn(Field) -> Value?,
  conditions: [Condition<Field, Value>],
) -> Bool {
  every each in conditions {
    value_of(each.field()) is some(value) and each.accepts(value)
  }
}

pub spec fn RuleIndex.agrees_except_on(
  self,
  changed: Id,
  other: RuleIndex<Id, Field, Value>,
) -> Bool {
  every id: Id {
    id == changed or @conditions_of(id) == other.conditions_of(id)
  }
}
