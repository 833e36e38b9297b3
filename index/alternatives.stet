// Finds the rules that have an alternative that holds. Each alternative has a slot of its own in
// the fields, which take it for a whole rule.
import ./condition { Clause, Condition, satisfies, satisfies_any }
import ./field_sets { FieldBits }
import ./fields { Fields }
import ./kinds { KindsOf }
import ./owners { Owners }
import ./renumbering { Renumbering }
import ./slot { Slot, index_is_full, no_slot }
import ./values { Values }

pub type Alternatives<Field: Key + Copy + Owned, Value: Key + Ordered + Copy + Owned, Kinds: KindsOf<Value>> {
  pub readonly fields: Fields<Field, Value, Kinds>,
  owners: Owners,
  // The caller keeps the bits of a rule's first alternative, where a removal finds them with no
  // cache miss. These are for the alternatives whose bits differ from those.
  other_bits: Map<Slot, FieldBits>,
  // A rule that was removed has none here.
  rules: ProofOnly<List<Added<Field, Value>?>>,
}
  claim @owners.size() == @fields.slot_count() and @owners.is_below(@rules.size)

// One rule's alternatives, for proofs.
pub spec data Added<Field: Key + Copy + Owned, Value: Key + Ordered + Copy + Owned> {
  clauses: List<Clause<Field, Value>>,
  bits: FieldBits,
}

internal fn Alternatives.new() -> Alternatives<Field, Value, Kinds> {
  claim result.rule_count() == 0

  Alternatives {
    fields: Fields.new(),
    owners: Owners.new(),
    other_bits: Map(),
    rules: proof_only([]),
  }
}

// Adds the alternatives of the rule in the next slot. Returns the bits that `remove` needs.
internal inline fn Alternatives.add(
  edit self,
  rule: Slot,
  clauses: [[Condition<Field, Value>]],
) -> FieldBits {
  proved require rule == @rule_count() and rule != no_slot
  claim never panics except [index_is_full]
  claim terminates
  claim @rule_count() == rule + 1
    and @of(rule) is some(added)
    and added.clauses == clauses
    and added.bits == result
  claim every other: Slot { other == rule or identical(@of(other), (old self).of(other)) }

  var first_bits: FieldBits = 0
  for at, clause in clauses {
    slot = @owners.size()
    if slot >= no_slot { index_is_full(slot) }
    bits = @fields.add(u32(slot), clause)
    if at == 0 { first_bits = bits } else if bits != first_bits { @other_bits[u32(slot)] = bits }
    @owners.push(rule)
  }

  @rules = proof_only(@rules + [Added { clauses, bits: first_bits }])
  first_bits
}

internal inline fn Alternatives.remove(edit self, rule: Slot, first_bits: FieldBits) {
  proved require @of(rule) is some(added) and added.bits == first_bits
  claim never panics
  claim terminates
  claim @rule_count() == (old self).rule_count() and @of(rule) is none
  claim every other: Slot { other == rule or identical(@of(other), (old self).of(other)) }

  for slot in @owners.count_before(rule)..@owners.count_before(Int(rule) + 1) {
    bits = if @other_bits.is_empty() { none } else { @other_bits.swap_remove(u32(slot)) }
    @fields.remove(u32(slot), bits else first_bits)
  }

  @rules = proof_only(@rules.with_item_at(rule, none))
}

// Frees the slots of the removed rules' alternatives, and follows the other rules to their new
// ones.
internal fn Alternatives.renumber(edit self, moves: Renumbering, rule_count: Size) {
  proved require rule_count == @rule_count()
  proved require every rule: Slot { moves.keeps(rule) == (@of(rule) is not none) }
  claim never panics
  claim terminates
  claim @rule_count() == moves.size
  claim every rule: Slot {
    rule >= moves.size or identical(@of(rule), (old self).of(moves.sources[rule]))
  }

  // Compaction is when an index takes the most memory, so the moves are shared if they can be.
  if @owners.are_aligned(rule_count) {
    @move_slots(moves, moves)
  } else {
    @move_slots(@fields.renumbering(), moves)
  }
}

fn Alternatives.move_slots(edit self, slot_moves: Renumbering, moves: Renumbering) {
  proved require every slot: Slot {
    slot_moves.keeps(slot) == (@fields.rule_at(slot) is not none)
  }

  proved require every rule: Slot { moves.keeps(rule) == (@of(rule) is not none) }
  claim @rule_count() == moves.size
  claim every rule: Slot {
    rule >= moves.size or identical(@of(rule), (old self).of(moves.sources[rule]))
  }

  @fields.renumber(slot_moves)
  @owners.renumber(slot_moves, moves)
  @other_bits = slot_moves.moved_keys(replace(edit @other_bits, Map()))
  @rules = proof_only(moves.sources.map(rule => @rules[rule]))
}

// Returns the rules that have an alternative that an item satisfies, in no particular order. Unless
// values is none, it's given those that are read.
internal inline fn Alternatives.matching_rules(
  self,
  value_of: fn(Field) -> Value?,
  edit values: Values<Value>?,
) -> List<Slot> {
  claim every rule: Slot {
    result.count_of(rule) == Int(
      @of(rule) is some(added) and satisfies_any<Field, Value, Kinds>(value_of, added.clauses)
    )
  }

  @owners.rules_of(@fields.matching_slots(value_of, edit values))
}

// The claims above are written in terms of these definitions.

internal spec fn Alternatives.rule_count(self) -> Int { @rules.size }

// Returns none if the rule was removed.
internal spec fn Alternatives.of(self, rule: Slot) -> Added<Field, Value>? {
  if rule < @rules.size { @rules[rule] } else { none }
}
