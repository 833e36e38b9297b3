// The spec's laws, each proved of a function that makes the real calls. Users can't import this
// file. They're in the order of NOTES.md's rules, except that those about listing fields are in
// proved/listing.stet. Their terms are in proved/definitions.stet.
//
// Generic code is only proved for the types and functions that it's given. So an item here is any
// Map, which can stand for any function that reads fields.
import ./index/slot { index_is_full }
import ./ruleindex {
  Clause, Condition, NumberOrText, Rule, RuleIndex, Scalar, ScalarIndex, satisfies,
  satisfies_by_kind, satisfies_if_listed,
}

part proved/definitions, proved/listing, proved/importers

pub type Index = ScalarIndex<Text, Text>
pub type Clauses = List<Clause<Text, Scalar>>
pub type Item = Map<Text, Scalar>

// Rule 1: the answer is that of testing every rule in turn.

pub fn answer(index: Index, item: Item) -> List<Text> {
  claim every id: Text {
    result.has(id) == (index.rule_of(id) is some(rule) and is_met(item, rule))
  }

  claim every id: Text {
    if index.conditions_of(id) is some(conditions) { result.has(id) == passes(item, conditions) }
  }

  claim result.strictly_sorted((a, b) => a < b)
  claim never panics
  claim terminates

  prove every clause: Clause<Text, Scalar> {
    passes(item, clause)
      == satisfies_by_kind<Text, Scalar, NumberOrText>(field => item.get(field), clause)
  }

  index.matches(field => item.get(field))
}

pub fn new_index_matches_nothing(id: Text, item: Item) -> Bool {
  claim result

  index = Index.new()
  index.size() == 0 and not index.has(id) and not answer(index, item).has(id)
}

// Nobody is woken by an event that they made an exception for, however many alternatives it meets.
pub fn exception_always_silences(
  edit index: Index,
  id: Text,
  alternatives: Clauses,
  exceptions: Clauses,
  item: Item,
) -> Bool {
  require not index.has(id)
  claim succeeds and if (any clause in exceptions { passes(item, clause) }) { result }

  index.add_any(id, alternatives, exceptions)
  not answer(index, item).has(id)
}

// Rules 2 and 3: missing fields and empty clauses.

pub fn missing_field_fails(index: Index, id: Text, field: Text, item: Item) -> Bool {
  require not item.has(field)
  claim if index.rule_of(id) is some(rule)
      and (every clause in rule.alternatives { clause.any(each => each.field() == field) }) {
    result
  }

  not answer(index, item).has(id)
}

// Nobody misses an event because it lacks a field that their exceptions are about.
pub fn missing_field_never_silences(index: Index, id: Text, item: Item) -> Bool {
  claim if index.rule_of(id) is some(rule)
      and (any clause in rule.alternatives { passes(item, clause) })
      and (every clause in rule.exceptions {
        any each in clause { not item.has(each.field()) }
      }) {
    result
  }

  answer(index, item).has(id)
}

pub fn empty_rule_matches_everything(edit index: Index, id: Text, item: Item) -> Bool {
  require not index.has(id)
  claim succeeds and result

  index.add(id, [])
  answer(index, item).has(id)
}

// Rule 4: a range keeps to its kind, but only in a ScalarIndex.

// A Scalar's kind is that of what it was made from, whatever a text spells.
pub fn scalars_keep_their_kind(whole: Int, float: F64, text: Str) -> (Scalar, Scalar?, Scalar) {
  claim not is_text(result.0) and is_text(result.2)
  claim if result.1 is some(number) { not is_text(number) }

  (Scalar.of_int(whole), Scalar.of_float(float), Scalar.of_text(text))
}

// Nobody is woken by a text where a number belongs, or by a number where a text does.
pub fn range_never_matches_other_kind(
  index: Index,
  id: Text,
  field: Text,
  end: Scalar,
  item: Item,
) -> Bool {
  claim if index.rule_of(id) is some(rule)
      and (every clause in rule.alternatives {
        any each in clause { ends_at(each, field, end) }
      })
      and item.get(field) is some(value)
      and is_text(value) != is_text(end) {
    result
  }

  not answer(index, item).has(id)
}

pub fn plain_index_ignores_kinds(index: RuleIndex<Text, Text, Scalar>, item: Item) -> List<Text> {
  claim every id: Text {
    result.has(id)
      == (index.rule_of(id) is some(rule)
        and (any clause in rule.alternatives { passes_in_plain_order(item, clause) })
        and not any clause in rule.exceptions { passes_in_plain_order(item, clause) })
  }

  index.matches(field => item.get(field))
}

// Rule 5: order never matters.

// Two indexes that hold the same rules give the same answers, whatever adds and removals made them.
pub fn history_never_matters(a: Index, b: Index, item: Item) -> Bool {
  claim if (every id: Text { a.rule_of(id) == b.rule_of(id) }) { result }

  are_same(answer(a, item), answer(b, item))
}

pub fn adds_can_be_swapped(
  index: Index,
  first: (Text, Clause<Text, Scalar>),
  second: (Text, Clause<Text, Scalar>),
  item: Item,
) -> Bool {
  require first.0 != second.0 and not index.has(first.0) and not index.has(second.0)
  claim succeeds and result

  var in_order = copy index, swapped = copy index
  in_order.add(first.0, first.1)
  in_order.add(second.0, second.1)
  swapped.add(second.0, second.1)
  swapped.add(first.0, first.1)
  history_never_matters(in_order, swapped, item)
}

pub fn order_and_repeats_of_clauses_never_matter(
  index: Index,
  a: Text,
  b: Text,
  item: Item,
) -> Bool {
  claim if index.rule_of(a) is some(first)
      and index.rule_of(b) is some(second)
      and have_same_members(first.alternatives, second.alternatives)
      and have_same_members(first.exceptions, second.exceptions) {
    result
  }

  found = answer(index, item)
  found.has(a) == found.has(b)
}

// Rules 6 and 7: a rule leaves nothing behind, and never affects another.

pub fn add_then_remove_restores(
  edit index: Index,
  id: Text,
  conditions: Clause<Text, Scalar>,
  item: Item,
) -> Bool {
  require not index.has(id)
  claim succeeds and result and index.size() == (old index).size()
  claim every other: Text { index.rule_of(other) == (old index).rule_of(other) }

  earlier = answer(index, item)
  index.add(id, conditions)
  index.remove(id)
  are_same(earlier, answer(index, item))
}

// Nobody hears of a rule that they've removed, or of one that they never added.
pub fn removed_rule_never_matches(edit index: Index, id: Text, item: Item) -> Bool {
  claim result

  index.remove(id)
  not answer(index, item).has(id)
}

// Nobody misses a match, or gets a false one, because someone else's rule came or went.
pub fn other_rules_make_no_difference(
  edit index: Index,
  id: Text,
  other: Text,
  conditions: Clause<Text, Scalar>,
  item: Item,
) -> Bool {
  require id != other
  claim succeeds and result

  did_match = answer(index, item).has(id)
  index.remove(other)
  if answer(index, item).has(id) != did_match { return false }
  index.add(other, conditions)
  answer(index, item).has(id) == did_match
}

// The same goes for a rule with alternatives and exceptions, and removing it leaves nothing behind.
pub fn other_clauses_make_no_difference(
  edit index: Index,
  other: Text,
  alternatives: Clauses,
  exceptions: Clauses,
  item: Item,
) -> Bool {
  require not index.has(other)
  claim succeeds and result

  earlier = answer(index, item)
  index.add_any(other, alternatives, exceptions)
  during = answer(index, item)
  index.remove(other)
  earlier.all(id => during.has(id))
    and during.all(id => id == other or earlier.has(id))
    and are_same(earlier, answer(index, item))
}

// Nobody inherits the exceptions of a rule that had their id.
pub fn reused_id_starts_afresh(
  edit index: Index,
  id: Text,
  conditions: Clause<Text, Scalar>,
  item: Item,
) -> Bool {
  claim succeeds and result == passes(item, conditions)

  index.remove(id)
  index.add(id, conditions)
  answer(index, item).has(id)
}

// Rule 13: calls end, and only panic when the index is full. For a query, `answer` and
// `listed_answer` claim that.

pub fn add_ends_well(edit index: Index, id: Text, conditions: Clause<Text, Scalar>) {
  claim never panics except [index_is_full]
  claim before index_is_full(taken) { taken >= 4_000_000_000 }
  claim terminates

  index.add(id, conditions)
}

pub fn add_any_ends_well(edit index: Index, id: Text, alternatives: Clauses, exceptions: Clauses) {
  claim never panics except [index_is_full]
  claim before index_is_full(taken) { taken >= 4_000_000_000 }
  claim terminates

  index.add_any(id, alternatives, exceptions)
}

pub fn remove_ends_well(edit index: Index, id: Text) {
  claim never panics
  claim terminates

  index.remove(id)
}
