// Finds the rules that have an alternative that holds. Each alternative has a slot of its own in
// the fields, which know nothing of rules.
import ./condition { Clause, Condition, satisfies_by_kind, satisfies_any_by_kind }
import ./field_sets { FieldBits }
import ./fields { Fields }
import ./kinds { KindsOf }
import ./owners { Owners }
import ./renumbering { Renumbering }
import ./slot { Slot, index_is_full, no_slot }
import ./values { Values }

pub type Alternatives<Field: Key + Copy + Owned, Value: Key + Ordered + Copy + Owned, Kinds: KindsOf<Value>> {
  pub readonly fields: Fields<Field, Value, Kinds>,
  owners: Owners,
  // The caller keeps the bits of a rule's first alternative, where a removal finds them with no
  // cache miss. These are for the alternatives whose bits differ from those.
  other_bits: Map<Slot, FieldBits>,
  // A rule that was removed has none here.
  rules: ProofOnly<List<Added<Field, Value>?>>,
}
  claim @owners.size() == @fields.slot_count() and @owners.is_below(@rules.size)
  claim @rules.size <= no_slot
  // Each slot holds an alternative of its rule, and each alternative of a rule has a slot.
  claim every slot: Slot { is_owned(@fields, @owners, @other_bits, @rules, slot) }
  claim every rule: Slot {
    if added_at(@rules, rule) is some(added) { are_held(@fields, @owners, rule, added.clauses) }
  }

// One rule's alternatives, for proofs.
pub spec data Added<Field: Key + Copy + Owned, Value: Key + Ordered + Copy + Owned> {
  clauses: List<Clause<Field, Value>>,
  bits: FieldBits,
}

internal fn Alternatives.new() -> Alternatives<Field, Value, Kinds> {
  claim result.rule_count() == 0

  Alternatives {
    fields: Fields.new(),
    owners: Owners.new(),
    other_bits: Map(),
    rules: proof_only([]),
  }
}

// Adds the alternatives of the rule in the next slot. Returns the bits that `remove` needs.
internal inline fn Alternatives.add(
  edit self,
  rule: Slot,
  clauses: [[Condition<Field, Value>]],
) -> FieldBits {
  proved require rule == @rule_count() and rule != no_slot
  claim never panics except [index_is_full]
  claim terminates
  claim @rule_count() == rule + 1
    and @of(rule) is some(added)
    and added.clauses == clauses
    and added.bits == result
  claim every other: Slot { other == rule or identical(@of(other), (old self).of(other)) }

  var first_bits: FieldBits = 0
  for at, clause in clauses {
    invariant @owners.size() == @fields.slot_count() and @owners.is_below(rule + 1)
    invariant @owners.size() == (old @owners).size() + at
    invariant every slot: Slot {
      if slot < (old @owners).size() {
        @owners.owner(slot) == (old @owners).owner(slot)
          and identical(@fields.alternative_at(slot), (old @fields).alternative_at(slot))
          and @other_bits.get(slot) == (old @other_bits).get(slot)
      } else if slot < @owners.size() {
        @owners.owner(slot) == rule
          and @fields.alternative_at(slot) is some(held)
          and held.conditions == clauses[slot - (old @owners).size()]
          and held.bits == (@other_bits.get(slot) else first_bits)
      } else {
        not @other_bits.has(slot)
      }
    }

    invariant are_held(@fields, @owners, rule, clauses[..at])

    slot = @owners.size()
    if slot >= no_slot { index_is_full(slot) }
    bits = @fields.add(u32(slot), clause)
    if at == 0 { first_bits = bits } else if bits != first_bits { @other_bits[u32(slot)] = bits }
    @owners.push(rule)
  }

  @rules = proof_only(@rules + [Added { clauses, bits: first_bits }])
  first_bits
}

internal inline fn Alternatives.remove(edit self, rule: Slot, first_bits: FieldBits) {
  proved require @of(rule) is some(added) and added.bits == first_bits
  claim never panics
  claim terminates
  claim @rule_count() == (old self).rule_count() and @of(rule) is none
  claim every other: Slot { other == rule or identical(@of(other), (old self).of(other)) }

  first = @owners.count_before(rule)
  for slot in first..@owners.count_before(Int(rule) + 1) {
    invariant @fields.slot_count() == @owners.size()
    invariant every each: Slot {
      if first <= each < slot {
        @fields.alternative_at(each) is none and not @other_bits.has(each)
      } else {
        identical(@fields.alternative_at(each), (old @fields).alternative_at(each))
          and @other_bits.get(each) == (old @other_bits).get(each)
      }
    }

    bits = if @other_bits.is_empty() { none } else { @other_bits.swap_remove(u32(slot)) }
    @fields.remove(u32(slot), bits else first_bits)
  }

  @rules = proof_only(@rules.with_item_at(rule, none))
}

// Frees the slots of the removed rules' alternatives, and follows the other rules to their new
// ones.
internal fn Alternatives.renumber(edit self, rule_moves: Renumbering, rule_count: Size) {
  proved require rule_count == @rule_count()
  proved require every rule: Slot { rule_moves.keeps(rule) == (@of(rule) is not none) }
  claim never panics
  claim terminates
  claim @rule_count() == rule_moves.size
  claim every rule: Slot {
    rule >= rule_moves.size or identical(@of(rule), (old self).of(rule_moves.sources[rule]))
  }

  // Compaction is when an index takes the most memory, so the moves are shared if they can be.
  if @owners.are_aligned(rule_count) {
    @move_slots(rule_moves, rule_moves)
  } else {
    @move_slots(@fields.renumbering(), rule_moves)
  }
}

fn Alternatives.move_slots(edit self, alternative_moves: Renumbering, rule_moves: Renumbering) {
  proved require every slot: Slot {
    alternative_moves.keeps(slot) == (@fields.alternative_at(slot) is not none)
  }

  proved require every rule: Slot { rule_moves.keeps(rule) == (@of(rule) is not none) }
  claim @rule_count() == rule_moves.size
  claim every rule: Slot {
    rule >= rule_moves.size or identical(@of(rule), (old self).of(rule_moves.sources[rule]))
  }

  @fields.renumber(alternative_moves)
  @owners.renumber(alternative_moves, rule_moves)
  @other_bits = alternative_moves.moved_keys(replace(edit @other_bits, Map()))

  prove every rule: Slot {
    if rule < rule_moves.size and added_at(@rules, rule_moves.sources[rule]) is some(added) {
      are_held(@fields, @owners, rule, added.clauses)
    }
  } by {
    if rule < rule_moves.size and added_at(@rules, rule_moves.sources[rule]) is some(added) {
      stay_held(
        old @fields,
        old @owners,
        rule_moves.sources[rule],
        @fields,
        @owners,
        rule,
        alternative_moves,
        added.clauses,
      )
    }
  }

  @rules = proof_only(rule_moves.sources.map(rule => @rules[rule]))
}

// Returns the rules that have an alternative that an item satisfies, in no particular order. Unless
// values is none, it's given those that are read.
internal inline fn Alternatives.matching_rules(
  self,
  place_count: Size,
  place_at: fn(Size) -> Size,
  value_of: fn(Field) -> Value?,
  edit values: Values<Value>?,
) -> List<Slot> {
  spec skips_no_value = @fields.only_skips_missing(place_count, place_at, value_of)

  proved require @fields.are_rising_places(place_count, place_at)
  proved require if values is some(kept) { kept.is_below(0) }
  claim (values is none) == (old values is none)
  claim every rule: Slot { result.count_of(rule) <= Int(@of(rule) is not none) }
  claim if skips_no_value and values is some(kept) {
    kept.are_read(@fields.numbers(), @fields.numbers().size, value_of)
  }

  claim if skips_no_value {
    every rule: Slot { result.count_of(rule) == Int(@has_match(rule, value_of)) }
  }

  slots = @fields.matching_slots(place_count, place_at, value_of, edit values)
  proof if skips_no_value {
    prove every rule: Slot {
      (any slot in slots { @owners.owner(slot) == rule }) == @has_match(rule, value_of)
    } by {
      finds_owner(self, slots, rule, value_of)
    }
  }

  @owners.rules_of(slots)
}

// The claims above are written in terms of these definitions.

internal spec fn Alternatives.rule_count(self) -> Int { @rules.size }

// Returns none if the rule was removed.
internal spec fn Alternatives.of(self, rule: Slot) -> Added<Field, Value>? {
  added_at(@rules, rule)
}

internal spec fn Alternatives.has_match(self, rule: Slot, value_of: fn(Field) -> Value?) -> Bool {
  @of(rule) is some(added) and satisfies_any_by_kind<Field, Value, Kinds>(value_of, added.clauses)
}

spec fn added_at<Field: Key + Copy + Owned, Value: Key + Ordered + Copy + Owned>(
  rules: [Added<Field, Value>?],
  rule: Slot,
) -> Added<Field, Value>? {
  if rule < rules.size { rules[rule] } else { none }
}

// Whether a slot holds one of its rule's alternatives, or is as empty as its rule.
spec fn is_owned<Field: Key + Copy + Owned, Value: Key + Ordered + Copy + Owned, Kinds: KindsOf<Value>>(
  fields: Fields<Field, Value, Kinds>,
  owners: Owners,
  other_bits: Map<Slot, FieldBits>,
  rules: [Added<Field, Value>?],
  slot: Slot,
) -> Bool {
  if slot < owners.size() and added_at(rules, owners.owner(slot)) is some(added) {
    fields.alternative_at(slot) is some(held)
      and added.clauses.has(held.conditions)
      and held.bits == (other_bits.get(slot) else added.bits)
  } else {
    fields.alternative_at(slot) is none and not other_bits.has(slot)
  }
}

// Whether each of the clauses is in one of a rule's slots.
spec fn are_held<Field: Key + Copy + Owned, Value: Key + Ordered + Copy + Owned, Kinds: KindsOf<Value>>(
  fields: Fields<Field, Value, Kinds>,
  owners: Owners,
  rule: Slot,
  clauses: [Clause<Field, Value>],
) -> Bool {
  every clause in clauses {
    any slot: Slot {
      owners.owner(slot) == rule
        and fields.alternative_at(slot) is some(held)
        and held.conditions == clause
    }
  }
}

// A rule keeps its clauses if each of its slots moves with it.
proof fn stay_held<Field: Key + Copy + Owned, Value: Key + Ordered + Copy + Owned, Kinds: KindsOf<Value>>(
  old_fields: Fields<Field, Value, Kinds>,
  old_owners: Owners,
  old_rule: Slot,
  fields: Fields<Field, Value, Kinds>,
  owners: Owners,
  rule: Slot,
  alternative_moves: Renumbering,
  clauses: [Clause<Field, Value>],
) {
  require are_held(old_fields, old_owners, old_rule, clauses)
  require every slot: Slot {
    if old_owners.owner(slot) == old_rule and old_fields.alternative_at(slot) is not none {
      owners.owner(alternative_moves.target(slot)) == rule
        and identical(
          fields.alternative_at(alternative_moves.target(slot)),
          old_fields.alternative_at(slot),
        )
    }
  }

  claim are_held(fields, owners, rule, clauses)
}

// A rule has an alternative that holds just if one of the matching slots is its own.
proof fn finds_owner<Field: Key + Copy + Owned, Value: Key + Ordered + Copy + Owned, Kinds: KindsOf<Value>>(
  alternatives: Alternatives<Field, Value, Kinds>,
  slots: [Slot],
  rule: Slot,
  value_of: fn(Field) -> Value?,
) {
  require every slot: Slot {
    slots.has(slot)
      == (alternatives.fields.alternative_at(slot) is some(held)
        and satisfies_by_kind<Field, Value, Kinds>(value_of, held.conditions))
  }

  claim every slot in slots {
    if alternatives.owners.owner(slot) == rule { alternatives.has_match(rule, value_of) }
  }

  claim if alternatives.has_match(rule, value_of) {
    any slot in slots { alternatives.owners.owner(slot) == rule }
  }
}
