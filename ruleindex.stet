// An index of many rules, which finds those that an item satisfies.
//
// A rule is a list of conditions that must all hold. A query looks up each of the item's values in
// that field's posting lists and ranges, counts the hits for each rule, and returns the rules that
// were hit on all of their fields.

pub module

import ./index/condition
import ./index/constraint
import ./index/fields { Fields }
import ./index/scalar
import ./index/slot { Slot }
import ./index/tally

// A test of one field, as in `:equals(field, value)`. The others are `:one_of`, `:at_least`,
// `:at_most`, `:greater_than`, `:less_than` and `:between`.
pub type Condition<Field: Key + Copy + Owned, Value: Key + Ordered + Copy + Owned> =
  condition.Condition<Field, Value>

// A Value for items that mix numbers and text. Make one with `Scalar.of_int`, `of_float` or
// `of_text`. Numbers sort by value, and before all text.
pub type Scalar = scalar.Scalar

// Rules with ids of type Id, whose conditions compare an item's Fields with Values.
pub type RuleIndex<Id: Key + Ordered + Copy + Owned, Field: Key + Copy + Owned, Value: Key + Ordered + Copy + Owned> {
  slots: Map<Id, Slot>,
  rules: List<Rule<Id, Field>?>,
  vacant: List<Slot>,
  // How many fields each rule has. It's a list of its own so that counting reads little memory.
  hits_needed: List<u32>,
  // The rules that have no conditions, and so are never hit.
  unconditional: Set<Slot>,
  fields: Fields<Field, Value>,
}
  // Each id leads to the one slot that holds its rule.
  claim every id, slot in @slots { @rule_at(slot) is some(rule) and rule.id == id }
  claim every slot: Slot {
    if @rule_at(slot) is some(rule) { @slots.get(rule.id) == slot }
  }
  // A vacant slot is empty, and is only listed once.
  claim every slot in @vacant {
    slot < @rules.size and @rules[slot] is none and @vacant.count_of(slot) == 1
  }
  // The rest of the index agrees with the rules.
  claim @hits_needed.size == @rules.size
  claim every slot: Slot { (@hits_needed.get(slot) else 0) == @fields.field_count(slot) }
  claim every slot: Slot {
    @unconditional.has(slot) == (@rule_at(slot) is not none and @fields.field_count(slot) == 0)
  }
  claim every slot: Slot {
    if @rule_at(slot) is some(rule) {
      @fields.are_listed(slot, rule.fields)
    } else {
      @fields.are_listed(slot, [])
    }
  }

// A rule's constraints are kept by the indexes of these fields.
type Rule<Id: Copy + Owned, Field: Key + Copy + Owned> { id: Id, fields: List<Field> }

// The index already has a rule with that id.
pub data DuplicateId {}

DuplicateId is Shown {
  fn text(self) -> Text { "the index already has a rule with that id" }
}

pub fn RuleIndex.new() -> RuleIndex<Id, Field, Value> {
  RuleIndex {
    slots: Map(),
    rules: [],
    vacant: [],
    hits_needed: [],
    unconditional: Set(),
    fields: Fields.new(),
  }
}

// The number of rules.
pub fn RuleIndex.size(self) -> Size { @slots.size }

pub fn RuleIndex.has(self, id: Id) -> Bool { @slots.has(id) }

// Adds a rule, which matches the items that meet all of its conditions. If the id is in use, it
// fails and changes nothing.
pub fn RuleIndex.add(edit self, id: Id, conditions: [Condition<Field, Value>]) fails DuplicateId {
  if @slots.has(id) { fail DuplicateId {} }

  slot = @vacant.pop() else {
    @rules.push(none)
    @hits_needed.push(0)
    u32(@rules.size - 1)
  }

  named = @fields.add(slot, constraint.by_field(conditions))
  if named.is_empty() { @unconditional.add(slot) }
  @hits_needed[slot] = u32(named.size)
  @rules[slot] = Rule { id, fields: named }
  @slots[id] = slot
}

// Removes a rule, and returns whether there was one with that id.
pub fn RuleIndex.remove(edit self, id: Id) -> ignorable Bool {
  slot = @slots.swap_remove(id) else return false
  rule = @rules[slot].take() else panic("an id's slot holds its rule")
  @fields.remove(slot, rule.fields)
  @hits_needed[slot] = 0
  @unconditional.swap_remove(slot)
  @vacant.push(slot)
  true
}

// Returns the ids of the rules that an item satisfies, in ascending order.
//
// value_of returns the item's value for a field, or none if it lacks that field. It's called once
// for each field that any rule names, in no particular order.
pub fn RuleIndex.matches(self, value_of: fn(Field) -> Value?) -> List<Id> {
  var matching = tally.complete_slots(@fields.hits(value_of), @hits_needed)
  for slot in @unconditional { matching.push(slot) }
  var ids = matching.map(slot => @rules[slot]?.id else panic("a vacant slot is never hit"))
  ids.sort()
  ids
}

// The claims above are written in terms of these definitions.

spec fn RuleIndex.rule_at(self, slot: Slot) -> Rule<Id, Field>? {
  if slot < @rules.size { @rules[slot] } else { none }
}
