// Keeps each rule's exceptions, and drops the rules that they silence from an answer.
//
// Exceptions aren't indexed, since a query would then pay for the hits of every rule's, and a
// common exception is in a great many rules. They're tested once a rule has matched otherwise.
import ./check { Check }
import ./condition { Clause, Condition, satisfies_by_kind, satisfies_any_by_kind }
import ./kinds { KindsOf }
import ./renumbering { Renumbering }
import ./slot { Slot }
import ./values { Values }

pub type Exceptions<Field: Key + Copy + Owned, Value: Key + Ordered + Copy + Owned, Kinds: KindsOf<Value>> {
  // Only the rules that have exceptions are here.
  by_rule: Map<Slot, Prepared<Field, Value, Kinds>>,
}
  claim every _, prepared in @by_rule { prepared.given.size > 0 }

// One rule's exceptions.
type Prepared<Field: Key + Copy + Owned, Value: Key + Ordered + Copy + Owned, Kinds: KindsOf<Value>> {
  clauses: List<List<Check<Field, Value, Kinds>>>,
  given: ProofOnly<List<Clause<Field, Value>>>,
}
  claim @clauses.size == @given.size
  claim every at, checks in @clauses { stand_for(checks, @given[at]) }

// What a query has read of an item, so that it reads no field twice.
type Item<Field: Key + Copy + Owned, Value: Key + Ordered + Copy + Owned> {
  // The fields that alternatives name have all been read, in this order.
  indexed_fields: read Map<Field, u32>,
  indexed_values: read Values<Value>,
  others: Map<Field, Value?>,
}

internal fn Exceptions.new() -> Exceptions<Field, Value, Kinds> {
  claim every rule: Slot { result.of(rule).size == 0 }

  Exceptions { by_rule: Map() }
}

internal inline fn Exceptions.is_empty(self) -> Bool { @by_rule.is_empty() }

internal inline fn Exceptions.add(edit self, rule: Slot, clauses: [Clause<Field, Value>]) {
  proved require @of(rule).size == 0
  claim never panics
  claim terminates
  claim @of(rule) == clauses
  claim every other: Slot { other == rule or identical(@of(other), (old self).of(other)) }

  if not clauses.is_empty() { @by_rule[rule] = Prepared.of(clauses) }
}

fn Prepared.of(clauses: [Clause<Field, Value>]) -> Prepared<Field, Value, Kinds> {
  claim result.given == clauses

  Prepared {
    clauses: clauses.map(clause => clause.map(each => Check<Field, Value, Kinds>.of(each))),
    given: proof_only(clauses),
  }
}

internal inline fn Exceptions.remove(edit self, rule: Slot) {
  claim never panics
  claim terminates
  claim @of(rule).size == 0
  claim every other: Slot { other == rule or identical(@of(other), (old self).of(other)) }

  if not @is_empty() { @by_rule.swap_remove(rule) }
}

internal fn Exceptions.renumber(edit self, moves: Renumbering) {
  proved require every rule: Slot { @of(rule).size == 0 or moves.keeps(rule) }
  claim never panics
  claim terminates
  claim every rule: Slot {
    if rule < moves.size {
      identical(@of(rule), (old self).of(moves.sources[rule]))
    } else {
      @of(rule).size == 0
    }
  }

  @by_rule = moves.moved_keys(replace(edit @by_rule, Map()))
}

// Returns those of the rules that have no exception that holds. The item's values for some fields
// have been read already.
internal fn Exceptions.unsilenced(
  self,
  rules: [Slot],
  fields: Map<Field, u32>,
  values: Values<Value>,
  value_of: fn(Field) -> Value?,
) -> List<Slot> {
  spec are_read = values.are_read(fields, fields.size, value_of)

  claim every rule: Slot { result.count_of(rule) <= rules.count_of(rule) }
  claim if are_read {
    every rule: Slot {
      result.count_of(rule)
        == if satisfies_any_by_kind<Field, Value, Kinds>(value_of, @of(rule)) {
          0
        } else {
          rules.count_of(rule)
        }
    }
  }

  var item = Item<Field, Value> { indexed_fields: fields, indexed_values: values, others: Map() }
  var kept = List<Slot>()
  for rule in rules {
    // What one rule's exceptions read is kept for the next, which can't change its answer.
    invariant if are_read { item.agrees_with(value_of) }

    if @by_rule.get(rule) is some(prepared) and prepared.any_holds(edit item, value_of) { continue }
    kept.push(rule)
  }

  kept
}

inline fn Prepared.any_holds(
  self,
  edit item: Item<Field, Value>,
  value_of: fn(Field) -> Value?,
) -> Bool {
  claim if (old item).agrees_with(value_of) {
    item.agrees_with(value_of)
      and result == satisfies_any_by_kind<Field, Value, Kinds>(value_of, @given)
  }

  for at, clause in @clauses {
    invariant if (old item).agrees_with(value_of) {
      item.agrees_with(value_of)
        and not satisfies_any_by_kind<Field, Value, Kinds>(value_of, @given[..at])
    }

    if item.passes_all(clause, value_of) { return true }
  }

  false
}

inline fn Item.passes_all<Field: Key + Copy + Owned, Value: Key + Ordered + Copy + Owned, Kinds: KindsOf<Value>>(
  edit self,
  checks: [Check<Field, Value, Kinds>],
  value_of: fn(Field) -> Value?,
) -> Bool {
  claim if (old self).agrees_with(value_of) {
    @agrees_with(value_of) and result == every check in checks { is_passed(check, value_of) }
  }

  for check in checks {
    if not @passes(check, value_of) { return false }
  }

  true
}

inline fn Item.passes<Field: Key + Copy + Owned, Value: Key + Ordered + Copy + Owned, Kinds: KindsOf<Value>>(
  edit self,
  check: Check<Field, Value, Kinds>,
  value_of: fn(Field) -> Value?,
) -> Bool {
  claim if (old self).agrees_with(value_of) {
    @agrees_with(value_of) and result == is_passed(check, value_of)
  }

  field = check.field()
  if @indexed_fields.position(field) is some(place) {
    @indexed_values.get(place) is some(value) and check.accepts(value)
  } else {
    @others.get_or_insert_by(field, () => value_of(field)) is some(value) and check.accepts(value)
  }
}

// The claims above are written in terms of these definitions.

internal spec fn Exceptions.of(self, rule: Slot) -> [Clause<Field, Value>] {
  if @by_rule.get(rule) is some(prepared) { prepared.given } else { [] }
}

spec fn stand_for<Field: Key + Copy + Owned, Value: Key + Ordered + Copy + Owned, Kinds: KindsOf<Value>>(
  checks: [Check<Field, Value, Kinds>],
  conditions: [Condition<Field, Value>],
) -> Bool {
  checks.size == conditions.size and every at, check in checks { check.stands_for(conditions[at]) }
}

spec fn is_passed<Field: Key + Copy + Owned, Value: Key + Ordered + Copy + Owned, Kinds: KindsOf<Value>>(
  check: Check<Field, Value, Kinds>,
  value_of: fn(Field) -> Value?,
) -> Bool {
  value_of(check.field()) is some(value) and check.accepts(value)
}

// Whether all that has been read is what value_of would return.
spec fn Item.agrees_with(self, value_of: fn(Field) -> Value?) -> Bool {
  @indexed_values.are_read(@indexed_fields, @indexed_fields.size, value_of)
    and every field, value in @others { identical(value, value_of(field)) }
}
