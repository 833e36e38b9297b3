// Weighs the rules, to tell when the removed ones are worth clearing out.
//
// The room that a rule takes, and the time to renumber it, follow its weight. A count of rules
// wouldn't do, since one of them may have more values than all the rest.
import ./condition { Clause, Condition }
import ./renumbering { Renumbering }
import ./slot { Slot, no_slot }

const max_weight = u32.max_value()

pub type Weights {
  // A removed rule has 0 here.
  by_slot: List<u32>,
  pub readonly live: u64,
  // This includes the removed rules, until they're renumbered.
  total: u64,
}
  claim @by_slot.size <= no_slot
  claim @live == @by_slot.sum() and @live <= @total <= @by_slot.size * max_weight

// A clause weighs one, and one more for each value of a `:one_of` and each other condition. A rule
// with no clauses still holds its id, so it weighs one too.
pub inline fn weight_of<Field: Key + Copy + Owned, Value: Key + Ordered + Copy + Owned>(
  alternatives: [[Condition<Field, Value>]],
  exceptions: [Clause<Field, Value>],
) -> u32 {
  var weight = u32((alternatives.size + exceptions.size).clamp(1, max_weight))
  for clause in alternatives { add_conditions(edit weight, clause) }
  for clause in exceptions { add_conditions(edit weight, clause) }

  weight
}

inline fn add_conditions<Field: Key + Copy + Owned, Value: Key + Ordered + Copy + Owned>(
  edit weight: u32,
  conditions: [Condition<Field, Value>],
) {
  for each in conditions {
    size = if each is :one_of(_, values) { max(values.size, 1) } else { 1 }
    weight = u32(min(weight + size, max_weight))
  }
}

internal fn Weights.new() -> Weights {
  claim result.slot_count() == 0

  Weights { by_slot: [], live: 0, total: 0 }
}

pub inline fn Weights.removed(self) -> u64 { @total - @live }

// Weighs the rule in the next slot.
internal inline fn Weights.push(edit self, weight: u32) {
  proved require @slot_count() < no_slot
  claim never panics
  claim @slot_count() == (old self).slot_count() + 1

  @by_slot.push(weight)
  @live += weight
  @total += weight
}

internal inline fn Weights.remove(edit self, slot: Slot) {
  proved require slot < @slot_count()
  claim never panics
  claim @slot_count() == (old self).slot_count()

  @live -= replace(edit @by_slot[slot], 0)
}

internal fn Weights.renumber(edit self, moves: Renumbering) {
  proved require every slot: Slot {
    if moves.keeps(slot) { slot < @slot_count() }
  }

  claim never panics
  claim terminates
  claim @slot_count() == moves.size

  var moved = Weights.new()
  for new_slot, slot in moves.kept_slots() {
    invariant moved.slot_count() == new_slot

    moved.push(@by_slot[slot])
  }

  self = moved
}

internal spec fn Weights.slot_count(self) -> Int { @by_slot.size }
