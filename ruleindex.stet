// An index of many rules, which finds those that an item satisfies.
//
// A rule is a list of conditions that must all hold. A query looks up each of the item's values in
// that field's posting lists and ranges, counts the hits for each rule, and returns the rules that
// were hit on all of their fields.

pub module

// This package has no `must` line and no `proved require`, on purpose. An importer would have to
// prove those again for its own types, which is slow, and fails for some.

import ./index/condition { all_accept, names }
import ./index/constraint
import ./index/fields { Fields }
import ./index/scalar
import ./index/slot { Slot, push_all }
import ./index/tally

// A test of one field, as in `:equals(field, value)`. The others are `:one_of`, `:at_least`,
// `:at_most`, `:greater_than`, `:less_than` and `:between`.
pub type Condition<Field: Key + Copy + Owned, Value: Key + Ordered + Copy + Owned> =
  condition.Condition<Field, Value>

// A Value for items that mix numbers and text. Make one with `Scalar.of_int`, `of_float` or
// `of_text`. Numbers sort by value, and before all text.
pub type Scalar = scalar.Scalar

// Rules with ids of type Id, whose conditions compare an item's Fields with Values.
pub type RuleIndex<Id: Key + Ordered + Copy + Owned, Field: Key + Copy + Owned, Value: Key + Ordered + Copy + Owned> {
  slots: Map<Id, Slot>,
  rules: List<Rule<Id, Field, Value>?>,
  vacant: List<Slot>,
  // How many fields each rule has. It's a list of its own so that counting reads little memory.
  hits_needed: List<u32>,
  // The rules that have no conditions, and so are never hit.
  unconditional: Set<Slot>,
  fields: Fields<Field, Value>,
}
  // Each id leads to the one slot that holds its rule.
  claim every id, slot in @slots { @rule_at(slot) is some(rule) and rule.id == id }
  claim every slot: Slot {
    if @rule_at(slot) is some(rule) { @slots.get(rule.id) == slot }
  }
  // A vacant slot is empty, and is only listed once.
  claim every slot in @vacant {
    slot < @rules.size and @rules[slot] is none and @vacant.count_of(slot) == 1
  }
  // The rest of the index agrees with the rules.
  claim @hits_needed.size == @rules.size
  claim every slot: Slot { (@hits_needed.get(slot) else 0) == @fields.field_count(slot) }
  claim every slot: Slot {
    @unconditional.has(slot) == (@rule_at(slot) is not none and @fields.field_count(slot) == 0)
  }
  claim every slot: Slot {
    if @rule_at(slot) is some(rule) {
      @fields.are_listed(slot, rule.fields)
    } else {
      @fields.are_listed(slot, [])
    }
  }
  claim every slot: Slot {
    if @rule_at(slot) is some(rule) { stands_for(@fields, slot, rule.conditions) }
  }

type Rule<Id: Copy + Owned, Field: Key + Copy + Owned, Value: Key + Ordered + Copy + Owned> {
  id: Id,
  // The indexes of these fields keep the rule's constraints.
  fields: List<Field>,
  conditions: ProofOnly<List<Condition<Field, Value>>>,
}

// The index already has a rule with that id.
pub data DuplicateId {}

DuplicateId is Shown {
  fn text(self) -> Text { "the index already has a rule with that id" }
}

pub fn RuleIndex.new() -> RuleIndex<Id, Field, Value> {
  claim result.size() == 0 and every id: Id { result.conditions_of(id) is none }

  RuleIndex {
    slots: Map(),
    rules: [],
    vacant: [],
    hits_needed: [],
    unconditional: Set(),
    fields: Fields.new(),
  }
}

// The number of rules.
pub fn RuleIndex.size(self) -> Size { @slots.size }

pub fn RuleIndex.has(self, id: Id) -> Bool {
  claim result == (@conditions_of(id) is not none)

  @slots.has(id)
}

// Adds a rule, which matches the items that meet all of its conditions. If the id is in use, it
// fails and changes nothing.
pub fn RuleIndex.add(edit self, id: Id, conditions: [Condition<Field, Value>]) fails DuplicateId {
  claim fails == (old self).has(id)
  claim if fails { identical(self, old self) }
  claim if succeeds { @conditions_of(id) is some(stored) and stored == conditions }
  claim if succeeds { @size() == (old self).size() + 1 }
  claim @agrees_except_on(id, old self)

  if @slots.has(id) { fail DuplicateId {} }

  slot = @vacant.pop() else {
    @rules.push(none)
    @hits_needed.push(0)
    u32.of(@rules.size - 1) else panic("the Map of ids fills up before the slots run out")
  }

  named = @fields.add(slot, constraint.by_field(conditions))
  if named.is_empty() { @unconditional.add(slot) }
  @hits_needed[slot] = u32(named.size)
  @rules[slot] = Rule { id, fields: named, conditions: proof_only(conditions) }
  @slots[id] = slot
}

// Removes a rule, and returns whether there was one with that id.
pub fn RuleIndex.remove(edit self, id: Id) -> ignorable Bool {
  claim result == (old self).has(id)
  claim not @has(id) and @size() == (old self).size() - Int(result)
  claim @agrees_except_on(id, old self)

  slot = @slots.swap_remove(id) else return false
  rule = @rules[slot].take() else panic("an id's slot holds its rule")
  @fields.remove(slot, rule.fields)
  @hits_needed[slot] = 0
  @unconditional.swap_remove(slot)
  @vacant.push(slot)
  true
}

// Returns the ids of the rules that an item satisfies, in ascending order.
//
// value_of returns the item's value for a field, or none if it lacks that field. It's called once
// for each field that any rule names, in no particular order.
pub fn RuleIndex.matches(self, value_of: fn(Field) -> Value?) -> List<Id> {
  // The answer is that of testing every rule in turn, and has no id twice.
  claim every id: Id {
    result.has(id) == (@conditions_of(id) is some(conditions) and satisfies(value_of, conditions))
  }

  claim every at in 1..result.size { result[at - 1] < result[at] }

  var ids = @matching_slots(value_of).map(slot => @id_at(slot))
  ids.sort()
  ids
}

fn RuleIndex.matching_slots(self, value_of: fn(Field) -> Value?) -> List<Slot> {
  claim every slot: Slot {
    result.count_of(slot)
      == Int(@rule_at(slot) is some(rule) and satisfies(value_of, rule.conditions))
  }

  var matching = tally.complete_slots(@fields.hits(value_of), @hits_needed)
  push_all(edit matching, @unconditional)
  matching
}

fn RuleIndex.id_at(self, slot: Slot) -> Id {
  some(some(rule)) = @rules.get(slot) else panic("only a slot that holds a rule is hit")
  rule.id
}

// The claims above are written in terms of these definitions.

// The conditions that a rule was added with, or none if the index has no such rule.
pub spec fn RuleIndex.conditions_of(self, id: Id) -> [Condition<Field, Value>]? {
  if @slots.get(id) is some(slot) and @rule_at(slot) is some(rule) { rule.conditions } else { none }
}

// Whether an item has a value that each of the conditions accepts.
pub spec fn satisfies<Field: Key + Copy + Owned, Value: Key + Ordered + Copy + Owned>(
  value_of: fn(Field) -> Value?,
  conditions: [Condition<Field, Value>],
) -> Bool {
  every each in conditions {
    value_of(each.field()) is some(value) and each.accepts(value)
  }
}

pub spec fn RuleIndex.agrees_except_on(
  self,
  changed: Id,
  other: RuleIndex<Id, Field, Value>,
) -> Bool {
  every id: Id {
    id == changed or @conditions_of(id) == other.conditions_of(id)
  }
}

// Whether what's indexed for a slot means the same as these conditions.
spec fn stands_for<Field: Key + Copy + Owned, Value: Key + Ordered + Copy + Owned>(
  indexed: Fields<Field, Value>,
  slot: Slot,
  conditions: [Condition<Field, Value>],
) -> Bool {
  every field: Field {
    indexed.has(slot, field) == names(conditions, field) and every value: Value {
      if indexed.has(slot, field) {
        indexed.allows(slot, field, value) == all_accept(conditions, field, value)
      }
    }
  }
}

spec fn RuleIndex.rule_at(self, slot: Slot) -> Rule<Id, Field, Value>? {
  if slot < @rules.size { @rules[slot] } else { none }
}
