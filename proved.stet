// The spec's laws, each proved of a function that makes the real calls. Users can't import this
// file.
//
// Generic code is only proved for the types and functions that it's given. So an item here is any
// Map, which can stand for any function that reads fields.
import ./ruleindex { Condition, RuleIndex, Scalar }

pub type Index = RuleIndex<Text, Text, Scalar>
pub type Conditions = List<Condition<Text, Scalar>>
pub type Item = Map<Text, Scalar>

pub fn answer(index: Index, item: Item) -> List<Text> {
  claim every id: Text {
    result.has(id) == (index.conditions_of(id) is some(conditions) and passes(item, conditions))
  }

  claim result.strictly_sorted((a, b) => a < b)

  index.matches(field => item.get(field))
}

pub spec fn passes(item: Item, conditions: [Condition<Text, Scalar>]) -> Bool {
  every condition in conditions {
    item.get(condition.field()) is some(value) and condition.accepts(value)
  }
}

pub proof fn missing_field_fails(
  index: Index,
  id: Text,
  condition: Condition<Text, Scalar>,
  item: Item,
) {
  require index.conditions_of(id) is some(conditions) and conditions.has(condition)
  require not item.has(condition.field())
  claim not answer(index, item).has(id)
}

pub fn empty_rule_matches_everything(edit index: Index, id: Text, item: Item) -> Bool {
  require not index.has(id)
  claim succeeds and result

  index.add(id, [])
  answer(index, item).has(id)
}

// Two indexes that hold the same rules give the same answers, whatever adds and removals made them.
pub proof fn history_never_matters(a: Index, b: Index, item: Item) {
  require every id: Text { a.conditions_of(id) == b.conditions_of(id) }
  claim answer(a, item) == answer(b, item)

  same_members_sorted(answer(a, item), answer(b, item), (x, y) => x < y)
}

pub fn add_then_remove_restores(
  edit index: Index,
  id: Text,
  conditions: Conditions,
  item: Item,
) -> Bool {
  require not index.has(id)
  claim succeeds and result

  earlier = answer(index, item)
  index.add(id, conditions)
  index.remove(id)
  later = answer(index, item)
  proof history_never_matters(old index, index, item)
  later == earlier
}
