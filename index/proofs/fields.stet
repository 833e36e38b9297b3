// Why each change keeps the fields in step with the alternatives, and why counting hits finds the
// matches.
part of fields

proof fn indexes_new_alternative<Field: Key + Copy + Owned, Value: Key + Ordered + Copy + Owned, Kinds: KindsOf<Value>>(
  before: FieldTable<Field, Value, Kinds>,
  after: FieldTable<Field, Value, Kinds>,
  alternatives: [Alternative<Field, Value>],
  alternative: Alternative<Field, Value>,
) {
  spec slot = u32(alternatives.size)

  require alternatives.size < no_slot, is_indexed(before, alternatives), after.keeps_fields(before)
  require alternative.is_live, alternative.is_in(after, slot)
  require every number: u32 {
    after.alternative_count(number)
      == before.alternative_count(number) + alternative.numbers.count_of(number)
  }

  require every number: u32 {
    every other: Slot { other == slot or after.has_as(number, other, before, other) }
  }

  claim is_indexed(after, alternatives + [alternative])
}

proof fn indexes_without_alternative<Field: Key + Copy + Owned, Value: Key + Ordered + Copy + Owned, Kinds: KindsOf<Value>>(
  before: FieldTable<Field, Value, Kinds>,
  after: FieldTable<Field, Value, Kinds>,
  alternatives: [Alternative<Field, Value>],
  slot: Slot,
) {
  spec rest = alternatives.with_item_at(slot, Alternative { ..alternatives[slot], is_live: false })

  require slot < alternatives.size,
    is_indexed(before, alternatives),
    after.only_drops_unused(before)
  require every number: u32 {
    after.alternative_count(number)
      == before.alternative_count(number) - Int(alternatives[slot].names(number))
  }

  claim is_indexed(after, rest)

  prove every number: u32 {
    after.alternative_count(number) == rest.count(alternative => alternative.names(number))
  }

  prove every alternative in rest {
    every number in alternative.numbers {
      if alternative.is_live { after.alternative_count(number) > 0 }
    }
  }
}

proof fn indexes_moved_alternatives<Field: Key + Copy + Owned, Value: Key + Ordered + Copy + Owned, Kinds: KindsOf<Value>>(
  before: FieldTable<Field, Value, Kinds>,
  after: FieldTable<Field, Value, Kinds>,
  alternatives: [Alternative<Field, Value>],
  moves: Renumbering,
) {
  require alternatives.size <= no_slot,
    every slot: Slot { moves.keeps(slot) == is_live(alternatives, slot) }
  require is_indexed(before, alternatives)
  require every number: u32 {
    after.field_of(number) == before.field_of(number)
      and after.alternative_count(number) == before.alternative_count(number)
  }

  require every number: u32 {
    every slot: Slot {
      slot >= moves.size or after.has_as(number, slot, before, moves.sources[slot])
    }
  }

  claim is_indexed(after, moved(alternatives, moves))

  keeps_live_alternatives(alternatives, moves)
  prove every slot: Slot {
    slot >= moves.size or alternatives[moves.sources[slot]].is_in(after, slot)
  } by {
    if slot < moves.size {
      carries_over(before, after, alternatives[moves.sources[slot]], moves.sources[slot], slot)
    }
  }
}

proof fn carries_over<Field: Key + Copy + Owned, Value: Key + Ordered + Copy + Owned, Kinds: KindsOf<Value>>(
  before: FieldTable<Field, Value, Kinds>,
  after: FieldTable<Field, Value, Kinds>,
  alternative: Alternative<Field, Value>,
  from: Slot,
  to: Slot,
) {
  require alternative.is_in(before, from), after.keeps_fields(before)
  require every number: u32 { after.has_as(number, to, before, from) }
  claim alternative.is_in(after, to)
}

spec fn moved<Field: Key + Copy + Owned, Value: Key + Ordered + Copy + Owned>(
  alternatives: [Alternative<Field, Value>],
  moves: Renumbering,
) -> [Alternative<Field, Value>] {
  opaque

  require every slot in moves.sources { slot < alternatives.size }
  claim result.size == moves.size
  claim every slot, alternative in result {
    identical(alternative, alternatives[moves.sources[slot]])
  }

  moves.sources.map(slot => alternatives[slot])
}

proof fn keeps_live_alternatives<Field: Key + Copy + Owned, Value: Key + Ordered + Copy + Owned>(
  alternatives: [Alternative<Field, Value>],
  moves: Renumbering,
) {
  require alternatives.size <= no_slot,
    every slot: Slot { moves.keeps(slot) == is_live(alternatives, slot) }
  claim moves.size <= alternatives.size
  claim moved(alternatives, moves).count(alternative => alternative.is_conditional())
    == alternatives.count(alternative => alternative.is_conditional())
  claim every number: u32 {
    counts_alike(moved(alternatives, moves), alternatives, number)
  }

  picks_live_alternatives(alternatives, moves.sources)
}

spec fn counts_alike<Field: Key + Copy + Owned, Value: Key + Ordered + Copy + Owned>(
  kept: [Alternative<Field, Value>],
  alternatives: [Alternative<Field, Value>],
  number: u32,
) -> Bool {
  kept.count(alternative => alternative.names(number))
      == alternatives.count(alternative => alternative.names(number))
    and alternatives.count(alternative => alternative.names(number)) <= kept.size
}

proof fn picks_live_alternatives<Field: Key + Copy + Owned, Value: Key + Ordered + Copy + Owned>(
  alternatives: [Alternative<Field, Value>],
  slots: [Slot],
) {
  require alternatives.size <= no_slot,
    rises(slots),
    every slot: Slot { slots.has(slot) == is_live(alternatives, slot) }
  decreases alternatives.size
  claim identical(
    slots.map(slot => alternatives[slot]),
    alternatives.filter(alternative => alternative.is_live),
  )

  if alternatives.size > 0 {
    last = alternatives.size - 1
    if alternatives[last].is_live {
      picks_live_alternatives(alternatives[..last], slots[..slots.size - 1])
    } else {
      picks_live_alternatives(alternatives[..last], slots)
    }
  }
}

proof fn same_counts(a: [u32], b: [u32]) {
  require every number: u32 { a.count_of(number) == b.count_of(number) }
  claim (a.size == 0) == (b.size == 0)
}

// An alternative that names a field has conditions. So if there are as many of each, they're the
// same ones.
proof fn equal_counts<Field: Key + Copy + Owned, Value: Key + Ordered + Copy + Owned>(
  alternatives: [Alternative<Field, Value>],
  number: u32,
) {
  claim alternatives.count(alternative => alternative.names(number))
    <= alternatives.count(alternative => alternative.is_conditional())
  claim if alternatives.count(alternative => alternative.names(number))
      == alternatives.count(alternative => alternative.is_conditional()) {
    every alternative in alternatives {
      if alternative.is_conditional() { alternative.names(number) }
    }
  }
}

spec fn Fields.numbers_of(self, slot: Slot) -> [u32] {
  if slot < @alternatives.size { @alternatives[slot].numbers } else { [] }
}

// How many of a slot's fields are among the first few.
spec fn Fields.seen(self, slot: Slot, count: Int) -> Int {
  @numbers_of(slot).count(number => @table.is_among_first(count, number))
}

proof fn sees_next_field<Field: Key + Copy + Owned, Value: Key + Ordered + Copy + Owned, Kinds: KindsOf<Value>>(
  fields: Fields<Field, Value, Kinds>,
  slot: Slot,
  at: Int,
) {
  spec number = fields.table.numbers.value_at(at)
  spec numbers = fields.numbers_of(slot)

  require 0 <= at < fields.table.numbers.size

  claim fields.seen(slot, at + 1) == fields.seen(slot, at) + Int(numbers.has(number))
  claim numbers.has(number) or fields.table.lacks(number, slot)

  counts_one_more(
    numbers,
    number,
    each => fields.table.is_among_first(at, each),
    each => fields.table.is_among_first(at + 1, each),
  )
}

// What's known of a slot once a query has got past the first few fields, whatever values it was
// given. It has had a hit on each of its own at most.
spec fn Fields.is_bounded(
  self,
  slot: Slot,
  query: Query<Value>,
  count: Int,
  needs_sparse_hit: Bool,
) -> Bool {
  opaque

  is_short = needs_sparse_hit and slot < @alternatives.size and @alternatives[slot].is_conditional()
  query.hits.count(slot) <= @seen(slot, count)
    and in_bitmaps(query.hits.bitmaps, slot) <= @seen(slot, count) - Int(is_short)
}

proof fn bounds_next_field<Field: Key + Copy + Owned, Value: Key + Ordered + Copy + Owned, Kinds: KindsOf<Value>>(
  fields: Fields<Field, Value, Kinds>,
  slot: Slot,
  before: Query<Value>,
  after: Query<Value>,
  done: Int,
  at: Int,
  needed_sparse_hit: Bool,
  needs_sparse_hit: Bool,
) {
  spec number = fields.table.numbers.value_at(at)

  require 0 <= done <= at < fields.table.numbers.size
  require fields.is_bounded(slot, before, done, needed_sparse_hit)
  require after.gains_one_at_most(slot, before, not fields.table.lacks(number, slot))
  require if needs_sparse_hit and not needed_sparse_hit {
    after.hits.bitmaps.size == before.hits.bitmaps.size
      and every alternative in fields.alternatives {
        if alternative.is_conditional() { alternative.names(number) }
      }
  }

  claim fields.is_bounded(slot, after, at + 1, needs_sparse_hit)

  prove fields.seen(slot, done) <= fields.seen(slot, at)
  sees_next_field(fields, slot, at)
}

// Whether a slot's hits are within what the counter allows, and are too few if it has no
// alternative.
spec fn Fields.is_countable(self, slot: Slot, query: Query<Value>, needs_sparse_hit: Bool) -> Bool {
  total = query.hits.count(slot) + Int(@unconditional.has(slot))
  total <= @counter.needs(slot) - Int(@alternative_at(slot) is none)
    and if needs_sparse_hit { in_bitmaps(query.hits.bitmaps, slot) < @counter.needs(slot) }
}

proof fn can_be_counted<Field: Key + Copy + Owned, Value: Key + Ordered + Copy + Owned, Kinds: KindsOf<Value>>(
  fields: Fields<Field, Value, Kinds>,
  slot: Slot,
  query: Query<Value>,
  done: Int,
  needs_sparse_hit: Bool,
) {
  require fields.is_bounded(slot, query, done, needs_sparse_hit)
  claim fields.is_countable(slot, query, needs_sparse_hit)
}

// What's also known of a slot if the item has one value for each field, and none of those is
// skipped. Its fields so far are met just if it has had a hit on each and isn't ruled out.
spec fn Fields.is_tracked(
  self,
  slot: Slot,
  query: Query<Value>,
  count: Int,
  value_of: fn(Field) -> Value?,
) -> Bool {
  opaque

  query.hits.count(slot) <= @seen(slot, count)
    and (query.hits.count(slot) == @seen(slot, count) and not query.rules_out(slot))
      == every number in @numbers_of(slot) {
        if @table.is_among_first(count, number) { @is_met(slot, number, value_of) }
      }
}

spec fn Fields.is_met(self, slot: Slot, number: u32, value_of: fn(Field) -> Value?) -> Bool {
  @table.field_of(number) is some(field)
    and value_of(field) is some(value)
    and @table.allows(number, slot, value)
}

proof fn tracks_next_field<Field: Key + Copy + Owned, Value: Key + Ordered + Copy + Owned, Kinds: KindsOf<Value>>(
  fields: Fields<Field, Value, Kinds>,
  slot: Slot,
  before: Query<Value>,
  after: Query<Value>,
  at: Int,
  value_of: fn(Field) -> Value?,
) {
  spec number = fields.table.numbers.value_at(at)

  require 0 <= at < fields.table.numbers.size
  require fields.is_tracked(slot, before, at, value_of)
  require if value_of(fields.table.numbers.key_at(at)) is some(value) {
    after.takes_in(
      slot,
      before,
      not fields.table.lacks(number, slot),
      fields.table.allows(number, slot, value),
    )
  } else {
    identical(after, before)
  }

  claim fields.is_tracked(slot, after, at + 1, value_of)

  sees_next_field(fields, slot, at)
}

// Skipping the fields that an item lacks is as good as looking each one up.
proof fn skips_missing<Field: Key + Copy + Owned, Value: Key + Ordered + Copy + Owned, Kinds: KindsOf<Value>>(
  fields: Fields<Field, Value, Kinds>,
  query: Query<Value>,
  start: Int,
  end: Int,
  value_of: fn(Field) -> Value?,
) {
  require fields.lacks_between(start, end, value_of)
  require every slot: Slot { fields.is_tracked(slot, query, start, value_of) }
  decreases end - start
  claim every slot: Slot { fields.is_tracked(slot, query, end, value_of) }

  if start < end {
    prove every slot: Slot { fields.is_tracked(slot, query, start + 1, value_of) } by {
      tracks_next_field(fields, slot, query, query, start, value_of)
    }

    skips_missing(fields, query, start + 1, end, value_of)
  }
}

// What's known of a slot once every field has been looked up.
spec fn Fields.is_settled(
  self,
  slot: Slot,
  query: Query<Value>,
  value_of: fn(Field) -> Value?,
) -> Bool {
  total = query.hits.count(slot) + Int(@unconditional.has(slot))
  (total == @counter.needs(slot) and not query.rules_out(slot))
    == (@alternative_at(slot) is some(alternative)
      and satisfies_by_kind<Field, Value, Kinds>(value_of, alternative.conditions))
}

proof fn settles<Field: Key + Copy + Owned, Value: Key + Ordered + Copy + Owned, Kinds: KindsOf<Value>>(
  fields: Fields<Field, Value, Kinds>,
  slot: Slot,
  query: Query<Value>,
  value_of: fn(Field) -> Value?,
) {
  spec count = fields.table.numbers.size

  require fields.is_tracked(slot, query, count, value_of)

  claim fields.is_settled(slot, query, value_of)

  unfold fields.is_tracked(slot, query, count, value_of)
  if fields.alternative_at(slot) is some(alternative) {
    prove fields.table.stands_for(slot, alternative.conditions, alternative.numbers)
    prove every number in alternative.numbers { fields.table.is_among_first(count, number) }
    prove satisfies_by_kind<Field, Value, Kinds>(value_of, alternative.conditions)
      == every number in alternative.numbers { fields.is_met(slot, number, value_of) }
  }
}
