// A law that's proved of a function that makes the real calls. Users can't import this file.
//
// Generic code is only proved for the types that it's given, so this also picks those. The spec's
// laws about answers are tested in tests/model.tests, until the claims on `matches` are proved.
import ./ruleindex { Condition, RuleIndex, Scalar }

pub type Index = RuleIndex<Text, Text, Scalar>
pub type Conditions = List<Condition<Text, Scalar>>

pub fn answer(index: Index, item: Map<Text, Scalar>) -> List<Text> {
  index.matches(field => item.get(field))
}

pub fn add_then_remove_restores_rules(edit index: Index, id: Text, conditions: Conditions) {
  require not index.has(id)
  claim succeeds and index.size() == (old index).size()
  claim every other: Text {
    index.conditions_of(other) == (old index).conditions_of(other)
  }

  index.add(id, conditions)
  index.remove(id)
}
