// Why each change keeps the fields in step with the alternatives.
part of fields

proof fn indexes_new_alternative<Field: Key + Copy + Owned, Value: Key + Ordered + Copy + Owned, Kinds: KindsOf<Value>>(
  before: FieldTable<Field, Value, Kinds>,
  after: FieldTable<Field, Value, Kinds>,
  alternatives: [Alternative<Field, Value>],
  alternative: Alternative<Field, Value>,
) {
  spec slot = u32(alternatives.size)

  require alternatives.size < no_slot, is_indexed(before, alternatives), after.keeps_fields(before)
  require alternative.is_live, alternative.is_in(after, slot)
  require every number: u32 {
    after.alternative_count(number)
      == before.alternative_count(number) + alternative.numbers.count_of(number)
  }

  require every number: u32 {
    every other: Slot { other == slot or after.has_as(number, other, before, other) }
  }

  claim is_indexed(after, alternatives + [alternative])
}

proof fn indexes_without_alternative<Field: Key + Copy + Owned, Value: Key + Ordered + Copy + Owned, Kinds: KindsOf<Value>>(
  before: FieldTable<Field, Value, Kinds>,
  after: FieldTable<Field, Value, Kinds>,
  alternatives: [Alternative<Field, Value>],
  slot: Slot,
) {
  spec rest = alternatives.with_item_at(slot, Alternative { ..alternatives[slot], is_live: false })

  require slot < alternatives.size,
    is_indexed(before, alternatives),
    after.only_drops_unused(before)
  require every number: u32 {
    after.alternative_count(number)
      == before.alternative_count(number) - Int(alternatives[slot].names(number))
  }

  claim is_indexed(after, rest)

  prove every number: u32 {
    after.alternative_count(number) == rest.count(alternative => alternative.names(number))
  }

  prove every alternative in rest {
    every number in alternative.numbers {
      if alternative.is_live { after.alternative_count(number) > 0 }
    }
  }
}

proof fn indexes_moved_alternatives<Field: Key + Copy + Owned, Value: Key + Ordered + Copy + Owned, Kinds: KindsOf<Value>>(
  before: FieldTable<Field, Value, Kinds>,
  after: FieldTable<Field, Value, Kinds>,
  alternatives: [Alternative<Field, Value>],
  moves: Renumbering,
) {
  require alternatives.size <= no_slot,
    every slot: Slot { moves.keeps(slot) == is_live(alternatives, slot) }
  require is_indexed(before, alternatives)
  require every number: u32 {
    after.field_of(number) == before.field_of(number)
      and after.alternative_count(number) == before.alternative_count(number)
  }

  require every number: u32 {
    every slot: Slot {
      slot >= moves.size or after.has_as(number, slot, before, moves.sources[slot])
    }
  }

  claim is_indexed(after, moved(alternatives, moves))

  keeps_live_alternatives(alternatives, moves)
  prove every slot: Slot {
    slot >= moves.size or alternatives[moves.sources[slot]].is_in(after, slot)
  } by {
    if slot < moves.size {
      carries_over(before, after, alternatives[moves.sources[slot]], moves.sources[slot], slot)
    }
  }
}

proof fn carries_over<Field: Key + Copy + Owned, Value: Key + Ordered + Copy + Owned, Kinds: KindsOf<Value>>(
  before: FieldTable<Field, Value, Kinds>,
  after: FieldTable<Field, Value, Kinds>,
  alternative: Alternative<Field, Value>,
  from: Slot,
  to: Slot,
) {
  require alternative.is_in(before, from), after.keeps_fields(before)
  require every number: u32 { after.has_as(number, to, before, from) }
  claim alternative.is_in(after, to)
}

spec fn moved<Field: Key + Copy + Owned, Value: Key + Ordered + Copy + Owned>(
  alternatives: [Alternative<Field, Value>],
  moves: Renumbering,
) -> [Alternative<Field, Value>] {
  opaque

  require every slot in moves.sources { slot < alternatives.size }
  claim result.size == moves.size
  claim every slot, alternative in result {
    identical(alternative, alternatives[moves.sources[slot]])
  }

  moves.sources.map(slot => alternatives[slot])
}

proof fn keeps_live_alternatives<Field: Key + Copy + Owned, Value: Key + Ordered + Copy + Owned>(
  alternatives: [Alternative<Field, Value>],
  moves: Renumbering,
) {
  require alternatives.size <= no_slot,
    every slot: Slot { moves.keeps(slot) == is_live(alternatives, slot) }
  claim moves.size <= alternatives.size
  claim moved(alternatives, moves).count(alternative => alternative.is_conditional())
    == alternatives.count(alternative => alternative.is_conditional())
  claim every number: u32 {
    counts_alike(moved(alternatives, moves), alternatives, number)
  }

  picks_live_alternatives(alternatives, moves.sources)
}

spec fn counts_alike<Field: Key + Copy + Owned, Value: Key + Ordered + Copy + Owned>(
  kept: [Alternative<Field, Value>],
  alternatives: [Alternative<Field, Value>],
  number: u32,
) -> Bool {
  kept.count(alternative => alternative.names(number))
      == alternatives.count(alternative => alternative.names(number))
    and alternatives.count(alternative => alternative.names(number)) <= kept.size
}

proof fn picks_live_alternatives<Field: Key + Copy + Owned, Value: Key + Ordered + Copy + Owned>(
  alternatives: [Alternative<Field, Value>],
  slots: [Slot],
) {
  require alternatives.size <= no_slot,
    rises(slots),
    every slot: Slot { slots.has(slot) == is_live(alternatives, slot) }
  decreases alternatives.size
  claim identical(
    slots.map(slot => alternatives[slot]),
    alternatives.filter(alternative => alternative.is_live),
  )

  if alternatives.size > 0 {
    last = alternatives.size - 1
    if alternatives[last].is_live {
      picks_live_alternatives(alternatives[..last], slots[..slots.size - 1])
    } else {
      picks_live_alternatives(alternatives[..last], slots)
    }
  }
}

proof fn same_counts(a: [u32], b: [u32]) {
  require every number: u32 { a.count_of(number) == b.count_of(number) }
  claim (a.size == 0) == (b.size == 0)
}

// An alternative that names a field has conditions. So if there are as many of each, they're the
// same ones.
proof fn equal_counts<Field: Key + Copy + Owned, Value: Key + Ordered + Copy + Owned>(
  alternatives: [Alternative<Field, Value>],
  number: u32,
) {
  claim alternatives.count(alternative => alternative.names(number))
    <= alternatives.count(alternative => alternative.is_conditional())
  claim if alternatives.count(alternative => alternative.names(number))
      == alternatives.count(alternative => alternative.is_conditional()) {
    every alternative in alternatives {
      if alternative.is_conditional() { alternative.names(number) }
    }
  }
}
