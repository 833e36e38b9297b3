// The spec's laws, each proved of a function that makes the real calls. Users can't import this
// file.
//
// Generic code is only proved for the types and functions that it's given. So an item here is any
// Map, which can stand for any function that reads fields.
import ./index/slot { index_is_full }
import ./ruleindex {
  Condition, NumberOrText, Rule, RuleIndex, Scalar, ScalarIndex, satisfies, satisfies_by_kind,
  satisfies_if_listed,
}

pub type Index = ScalarIndex<Text, Text>
pub type Conditions = List<Condition<Text, Scalar>>
pub type Clauses = List<Conditions>
pub type Item = Map<Text, Scalar>

pub fn answer(index: Index, item: Item) -> List<Text> {
  claim every id: Text {
    result.has(id) == (index.rule_of(id) is some(rule) and is_met(item, rule))
  }

  claim every id: Text {
    if index.conditions_of(id) is some(conditions) { result.has(id) == passes(item, conditions) }
  }

  claim result.strictly_sorted((a, b) => a < b)
  claim never panics
  claim terminates

  prove every clause: Conditions {
    passes(item, clause)
      == satisfies_by_kind<Text, Scalar, NumberOrText>(field => item.get(field), clause)
  }

  index.matches(field => item.get(field))
}

pub fn listed_answer(index: Index, fields: [Text], item: Item) -> List<Text> {
  claim every id: Text {
    result.has(id) == (index.rule_of(id) is some(rule) and is_met_if_listed(fields, item, rule))
  }

  claim result.strictly_sorted((a, b) => a < b)
  claim before read_field(_, field) { fields.has(field) }
  claim never panics
  claim terminates

  prove every clause: Conditions {
    passes_if_listed(fields, item, clause) == satisfies_if_listed<Text, Scalar, NumberOrText>(
      fields,
      field => read_field(item, field),
      clause,
    )
  }

  index.matches_listed(fields, field => read_field(item, field))
}

// This has a name so that a claim can say when it's called.
fn read_field(item: Item, field: Text) -> Scalar? { item.get(field) }

pub fn add_ends_well(edit index: Index, id: Text, conditions: Conditions) {
  claim never panics except [index_is_full]
  claim before index_is_full(taken) { taken >= 4_000_000_000 }
  claim terminates

  index.add(id, conditions)
}

pub fn add_any_ends_well(edit index: Index, id: Text, alternatives: Clauses, exceptions: Clauses) {
  claim never panics except [index_is_full]
  claim before index_is_full(taken) { taken >= 4_000_000_000 }
  claim terminates

  index.add_any(id, alternatives, exceptions)
}

pub fn remove_ends_well(edit index: Index, id: Text) {
  claim never panics
  claim terminates

  index.remove(id)
}

// What the README says a rule means. It shares no code with the index, and so no mistake.
pub spec fn is_met(item: Item, rule: Rule<Text, Scalar>) -> Bool {
  (any clause in rule.alternatives { passes(item, clause) })
    and not any clause in rule.exceptions { passes(item, clause) }
}

pub spec fn is_met_if_listed(fields: [Text], item: Item, rule: Rule<Text, Scalar>) -> Bool {
  (any clause in rule.alternatives { passes_if_listed(fields, item, clause) })
    and not any clause in rule.exceptions { passes_if_listed(fields, item, clause) }
}

spec fn passes_if_listed(
  fields: [Text],
  item: Item,
  conditions: [Condition<Text, Scalar>],
) -> Bool {
  passes(item, conditions) and every each in conditions { fields.has(each.field()) }
}

pub spec fn passes(item: Item, conditions: [Condition<Text, Scalar>]) -> Bool {
  passes_in_plain_order(item, conditions) and every condition in conditions {
    match condition {
      :equals(_, _) | :one_of(_, _) | :present(_) => true
      :at_least(field, low) | :greater_than(field, low) => has_kind_of(item, field, low)
      :at_most(field, high) | :less_than(field, high) => has_kind_of(item, field, high)
      :between(field, low, high) => has_kind_of(item, field, low) and has_kind_of(item, field, high)
    }
  }
}

pub spec fn passes_in_plain_order(item: Item, conditions: [Condition<Text, Scalar>]) -> Bool {
  every condition in conditions {
    match condition {
      :equals(field, wanted) => item.get(field) == wanted
      :one_of(field, choices) => item.get(field) is some(value) and choices.has(value)
      :at_least(field, low) => item.get(field) is some(value) and value >= low
      :at_most(field, high) => item.get(field) is some(value) and value <= high
      :greater_than(field, low) => item.get(field) is some(value) and value > low
      :less_than(field, high) => item.get(field) is some(value) and value < high
      :between(field, low, high) => item.get(field) is some(value) and low <= value <= high
      :present(field) => item.get(field) is not none
    }
  }
}

spec fn has_kind_of(item: Item, field: Text, end: Scalar) -> Bool {
  item.get(field) is some(value) and is_text(value) == is_text(end)
}

const least_text = Scalar.of_text("")

spec fn is_text(value: Scalar) -> Bool { value >= least_text }

// A Scalar's kind is that of what it was made from, whatever a text spells.
pub fn scalars_keep_their_kind(whole: Int, float: F64, text: Str) -> (Scalar, Scalar?, Scalar) {
  claim not is_text(result.0) and is_text(result.2)
  claim if result.1 is some(number) { not is_text(number) }

  (Scalar.of_int(whole), Scalar.of_float(float), Scalar.of_text(text))
}

// Nobody is woken by a text where a number belongs, or by a number where a text does.
pub fn range_never_matches_other_kind(
  index: Index,
  id: Text,
  field: Text,
  end: Scalar,
  item: Item,
) -> Bool {
  claim if index.rule_of(id) is some(rule)
      and (every clause in rule.alternatives {
        any each in clause { ends_at(each, field, end) }
      })
      and item.get(field) is some(value)
      and is_text(value) != is_text(end) {
    result
  }

  not answer(index, item).has(id)
}

spec fn ends_at(condition: Condition<Text, Scalar>, field: Text, end: Scalar) -> Bool {
  condition.field() == field and match condition {
    :equals(_, _) | :one_of(_, _) | :present(_) => false
    :at_least(_, x) | :at_most(_, x) | :greater_than(_, x) | :less_than(_, x) => end == x
    :between(_, low, high) => end == low or end == high
  }
}

pub fn plain_index_ignores_kinds(index: RuleIndex<Text, Text, Scalar>, item: Item) -> List<Text> {
  claim every id: Text {
    result.has(id)
      == (index.rule_of(id) is some(rule)
        and (any clause in rule.alternatives { passes_in_plain_order(item, clause) })
        and not any clause in rule.exceptions { passes_in_plain_order(item, clause) })
  }

  index.matches(field => item.get(field))
}

// An importer that relies on a claim proves the package again for its own values. The prover knows
// less about the order of lists than that of numbers or texts, so this holds the proofs to that.
pub fn lists_can_be_values(
  edit index: RuleIndex<Int, Text, List<Int>>,
  id: Int,
  conditions: [Condition<Text, List<Int>>],
  item: Map<Text, List<Int>>,
) -> Bool {
  claim succeeds and index.has(id)
  claim succeeds and result == satisfies<Text, List<Int>>(field => item.get(field), conditions)

  index.remove(id)
  index.add(id, conditions)
  index.matches(field => item.get(field)).has(id)
}

// It also proves both queries for its own value_of, which may change things, use a port and never
// give the same value twice. No claim can then say what matches, but all the others have to hold.
pub fn value_of_can_do_anything(
  index: Index,
  fields: [Text],
  edit item: Item,
) -> (List<Text>, List<Text>) {
  claim result.0.strictly_sorted((a, b) => a < b) and result.1.strictly_sorted((a, b) => a < b)

  found = index.matches(field => take_or_ask(edit item, field))
  (found, index.matches_listed(fields, field => take_or_ask(edit item, field)))
}

port Outside {
  value_of(field: Str) -> Scalar?
}

fn take_or_ask(edit item: Item, field: Text) -> Scalar? {
  item.swap_remove(field) else Outside.value_of(field)
}

pub fn new_index_matches_nothing(id: Text, item: Item) -> Bool {
  claim result

  index = Index.new()
  index.size() == 0 and not index.has(id) and not answer(index, item).has(id)
}

pub fn missing_field_fails(index: Index, id: Text, field: Text, item: Item) -> Bool {
  require not item.has(field)
  claim if index.rule_of(id) is some(rule)
      and (every clause in rule.alternatives { clause.any(each => each.field() == field) }) {
    result
  }

  not answer(index, item).has(id)
}

pub fn empty_rule_matches_everything(edit index: Index, id: Text, item: Item) -> Bool {
  require not index.has(id)
  claim succeeds and result

  index.add(id, [])
  answer(index, item).has(id)
}

// Two indexes that hold the same rules give the same answers, whatever adds and removals made them.
pub fn history_never_matters(a: Index, b: Index, item: Item) -> Bool {
  claim if (every id: Text { a.rule_of(id) == b.rule_of(id) }) { result }

  are_same(answer(a, item), answer(b, item))
}

pub fn adds_can_be_swapped(
  index: Index,
  first: (Text, Conditions),
  second: (Text, Conditions),
  item: Item,
) -> Bool {
  require first.0 != second.0 and not index.has(first.0) and not index.has(second.0)
  claim succeeds and result

  var in_order = copy index, swapped = copy index
  in_order.add(first.0, first.1)
  in_order.add(second.0, second.1)
  swapped.add(second.0, second.1)
  swapped.add(first.0, first.1)
  history_never_matters(in_order, swapped, item)
}

pub fn add_then_remove_restores(
  edit index: Index,
  id: Text,
  conditions: Conditions,
  item: Item,
) -> Bool {
  require not index.has(id)
  claim succeeds and result and index.size() == (old index).size()
  claim every other: Text { index.rule_of(other) == (old index).rule_of(other) }

  earlier = answer(index, item)
  index.add(id, conditions)
  index.remove(id)
  are_same(earlier, answer(index, item))
}

// Nobody hears of a rule that they've removed, or of one that they never added.
pub fn removed_rule_never_matches(edit index: Index, id: Text, item: Item) -> Bool {
  claim result

  index.remove(id)
  not answer(index, item).has(id)
}

// Nobody misses a match, or gets a false one, because someone else's rule came or went.
pub fn other_rules_make_no_difference(
  edit index: Index,
  id: Text,
  other: Text,
  conditions: Conditions,
  item: Item,
) -> Bool {
  require id != other
  claim succeeds and result

  did_match = answer(index, item).has(id)
  index.remove(other)
  if answer(index, item).has(id) != did_match { return false }
  index.add(other, conditions)
  answer(index, item).has(id) == did_match
}

// The same goes for a rule with alternatives and exceptions, and removing it leaves nothing behind.
pub fn other_clauses_make_no_difference(
  edit index: Index,
  other: Text,
  alternatives: Clauses,
  exceptions: Clauses,
  item: Item,
) -> Bool {
  require not index.has(other)
  claim succeeds and result

  earlier = answer(index, item)
  index.add_any(other, alternatives, exceptions)
  during = answer(index, item)
  index.remove(other)
  earlier.all(id => during.has(id))
    and during.all(id => id == other or earlier.has(id))
    and are_same(earlier, answer(index, item))
}

// Nobody is woken by an event that they made an exception for, however many alternatives it meets.
pub fn exception_always_silences(
  edit index: Index,
  id: Text,
  alternatives: Clauses,
  exceptions: Clauses,
  item: Item,
) -> Bool {
  require not index.has(id)
  claim succeeds and if (any clause in exceptions { passes(item, clause) }) { result }

  index.add_any(id, alternatives, exceptions)
  not answer(index, item).has(id)
}

// Nobody misses an event because it lacks a field that their exceptions are about.
pub fn missing_field_never_silences(index: Index, id: Text, item: Item) -> Bool {
  claim if index.rule_of(id) is some(rule)
      and (any clause in rule.alternatives { passes(item, clause) })
      and (every clause in rule.exceptions {
        any each in clause { not item.has(each.field()) }
      }) {
    result
  }

  answer(index, item).has(id)
}

// Nobody inherits the exceptions of a rule that had their id.
pub fn reused_id_starts_afresh(
  edit index: Index,
  id: Text,
  conditions: Conditions,
  item: Item,
) -> Bool {
  claim succeeds and result == passes(item, conditions)

  index.remove(id)
  index.add(id, conditions)
  answer(index, item).has(id)
}

pub fn order_and_repeats_of_clauses_never_matter(
  index: Index,
  a: Text,
  b: Text,
  item: Item,
) -> Bool {
  claim if index.rule_of(a) is some(first)
      and index.rule_of(b) is some(second)
      and have_same_members(first.alternatives, second.alternatives)
      and have_same_members(first.exceptions, second.exceptions) {
    result
  }

  found = answer(index, item)
  found.has(a) == found.has(b)
}

spec fn have_same_members(a: [Conditions], b: [Conditions]) -> Bool {
  (every clause in a { b.has(clause) }) and every clause in b { a.has(clause) }
}

// Listing fields gives the answer of `matches` for an item that has only those, whatever values the
// others have.
pub fn unlisted_fields_are_missing(index: Index, fields: [Text], item: Item, part: Item) -> Bool {
  claim if is_listed_part(part, fields, item) { result }

  listed = listed_answer(index, fields, item)
  plain = answer(index, part)
  prove if is_listed_part(part, fields, item) {
    every id: Text { listed.has(id) == plain.has(id) }
  } by {
    prove every id: Text { listed.has(id) == plain.has(id) } by {
      if index.rule_of(id) is some(rule) { is_met_by_part(part, fields, item, rule) }
    }
  }

  are_same(listed, plain)
}

proof fn is_met_by_part(part: Item, fields: [Text], item: Item, rule: Rule<Text, Scalar>) {
  require is_listed_part(part, fields, item)
  claim is_met(part, rule) == is_met_if_listed(fields, item, rule)

  // The two agree on each clause, of either sort.
  prove every clause in rule.alternatives {
    passes(part, clause) == passes_if_listed(fields, item, clause)
  }

  prove every clause in rule.exceptions {
    passes(part, clause) == passes_if_listed(fields, item, clause)
  }
}

spec fn is_listed_part(part: Item, fields: [Text], item: Item) -> Bool {
  every field: Text {
    part.get(field) == if fields.has(field) { item.get(field) } else { none }
  }
}

// Nobody misses a match, or gets a false one, because a tag was listed twice or out of order, or
// because a field that the item lacks was listed too.
pub fn any_full_list_will_do(index: Index, fields: [Text], item: Item) -> Bool {
  claim if (every field, _ in item { fields.has(field) }) { result }

  unlisted_fields_are_missing(index, fields, item, item)
}

// A set of ids has only one ascending order.
fn are_same(a: [Text], b: [Text]) -> Bool {
  proved require a.strictly_sorted((x, y) => x < y) and b.strictly_sorted((x, y) => x < y)
  claim result == (a == b)
  claim if (every id: Text { a.has(id) == b.has(id) }) { result }

  proof if (every id: Text { a.has(id) == b.has(id) }) {
    same_members_sorted(a, b, (x, y) => x < y)
  }

  a == b
}
