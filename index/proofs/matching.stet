// Why counting hits finds the matches.
part of fields

spec fn Fields.numbers_of(self, slot: Slot) -> [u32] {
  if slot < @alternatives.size { @alternatives[slot].numbers } else { [] }
}

// How many of a slot's fields are among the first few.
spec fn Fields.seen(self, slot: Slot, count: Int) -> Int {
  @numbers_of(slot).count(number => @table.is_among_first(count, number))
}

proof fn sees_next_field<Field: Key + Copy + Owned, Value: Key + Ordered + Copy + Owned, Kinds: KindsOf<Value>>(
  fields: Fields<Field, Value, Kinds>,
  slot: Slot,
  at: Int,
) {
  spec number = fields.table.numbers.value_at(at)
  spec numbers = fields.numbers_of(slot)

  require 0 <= at < fields.table.numbers.size

  claim fields.seen(slot, at + 1) == fields.seen(slot, at) + Int(numbers.has(number))
  claim numbers.has(number) or fields.table.lacks(number, slot)

  counts_one_more(
    numbers,
    number,
    each => fields.table.is_among_first(at, each),
    each => fields.table.is_among_first(at + 1, each),
  )
}

// How many of those may have hit a bitmap.
spec fn Fields.seen_with_bitmap(self, slot: Slot, shortcut: Shortcut, count: Int) -> Int {
  @numbers_of(slot).count(number => {
    @table.is_among_first(count, number) and not shortcut.lacks_bitmap(number)
  })
}

proof fn sees_next_bitmap<Field: Key + Copy + Owned, Value: Key + Ordered + Copy + Owned, Kinds: KindsOf<Value>>(
  fields: Fields<Field, Value, Kinds>,
  slot: Slot,
  earlier: Shortcut,
  shortcut: Shortcut,
  passed: Int,
  at: Int,
  hit_bitmap: Bool,
) {
  spec number = fields.table.numbers.value_at(at)

  require 0 <= passed <= at < fields.table.numbers.size
  require fields.has_noted(shortcut, earlier, number, hit_bitmap)

  claim fields.seen_with_bitmap(slot, shortcut, at + 1)
    >= fields.seen_with_bitmap(slot, earlier, passed)
      + Int(hit_bitmap and fields.numbers_of(slot).has(number))
}

// An early field that hit no bitmap leaves each alternative that names it short of one.
proof fn misses_a_bitmap<Field: Key + Copy + Owned, Value: Key + Ordered + Copy + Owned, Kinds: KindsOf<Value>>(
  fields: Fields<Field, Value, Kinds>,
  slot: Slot,
  shortcut: Shortcut,
  count: Int,
) {
  claim if (any number in fields.numbers_of(slot) { shortcut.lacks_bitmap(number) }) {
    fields.seen_with_bitmap(slot, shortcut, count) < fields.numbers_of(slot).size
  }
}

// What's known once a query has got past the first few fields, whatever values it was given.
spec fn Fields.is_bounded(
  self,
  query: Query<Value>,
  shortcut: Shortcut,
  values: Values<Value>?,
  count: Int,
) -> Bool {
  @has_few_hits(query, shortcut, count) and if values is some(kept) { kept.is_below(count) }
}

spec fn Fields.has_few_hits(self, query: Query<Value>, shortcut: Shortcut, count: Int) -> Bool {
  query.hits.is_below(@alternatives.size)
    and every slot: Slot { @bounds_slot(slot, query, shortcut, count) }
}

// A slot has had a hit on each of its own fields at most, and none in a bitmap where the shortcut
// says so.
spec fn Fields.bounds_slot(
  self,
  slot: Slot,
  query: Query<Value>,
  shortcut: Shortcut,
  count: Int,
) -> Bool {
  opaque

  is_short = shortcut.has_sparse_common_field
    and slot < @alternatives.size
    and @alternatives[slot].is_conditional()
  query.hits.count(slot) <= @seen(slot, count)
    and in_bitmaps(query.hits.bitmaps, slot) <= @seen(slot, count) - Int(is_short)
    and in_bitmaps(query.hits.bitmaps, slot) <= @seen_with_bitmap(slot, shortcut, count)
}

proof fn bounds_next_field<Field: Key + Copy + Owned, Value: Key + Ordered + Copy + Owned, Kinds: KindsOf<Value>>(
  fields: Fields<Field, Value, Kinds>,
  before: Query<Value>,
  after: Query<Value>,
  earlier: Shortcut,
  shortcut: Shortcut,
  passed: Int,
  at: Int,
) {
  spec number = fields.table.numbers.value_at(at)
  spec hit_bitmap = after.hits.bitmaps.size != before.hits.bitmaps.size

  require 0 <= passed <= at < fields.table.numbers.size
  require every slot: Slot { fields.bounds_slot(slot, before, earlier, passed) }
  require every slot: Slot {
    after.gains_one_at_most(slot, before, not fields.table.lacks(number, slot))
  }

  require fields.has_noted(shortcut, earlier, number, hit_bitmap)

  claim every slot: Slot { fields.bounds_slot(slot, after, shortcut, at + 1) } by {
    prove fields.seen(slot, passed) <= fields.seen(slot, at)
    sees_next_field(fields, slot, at)
    sees_next_bitmap(fields, slot, earlier, shortcut, passed, at, hit_bitmap)
  }
}

// Whether a slot's hits are within what the counter allows, and are too few if it has no
// alternative.
spec fn Fields.is_countable(self, slot: Slot, query: Query<Value>, shortcut: Shortcut) -> Bool {
  total = query.hits.count(slot) + Int(@unconditional.has(slot))
  total <= @counter.needs(slot) - Int(@alternative_at(slot) is none)
    and if @has_common_without_bitmap(shortcut) {
      in_bitmaps(query.hits.bitmaps, slot) < @counter.needs(slot)
    }
}

proof fn can_be_counted<Field: Key + Copy + Owned, Value: Key + Ordered + Copy + Owned, Kinds: KindsOf<Value>>(
  fields: Fields<Field, Value, Kinds>,
  query: Query<Value>,
  shortcut: Shortcut,
  passed: Int,
) {
  require every slot: Slot { fields.bounds_slot(slot, query, shortcut, passed) }
  claim every slot: Slot { fields.is_countable(slot, query, shortcut) } by {
    misses_a_bitmap(fields, slot, shortcut, passed)
  }
}

// What's also known if the item has one value for each field, and none of those is skipped.
spec fn Fields.is_tracked(
  self,
  query: Query<Value>,
  values: Values<Value>?,
  count: Int,
  value_of: fn(Field) -> Value?,
) -> Bool {
  (if values is some(kept) { kept.are_read(@table.numbers, count, value_of) })
    and every slot: Slot { @tracks_slot(slot, query, count, value_of) }
}

// A slot's fields so far are met just if it has had a hit on each and isn't ruled out.
spec fn Fields.tracks_slot(
  self,
  slot: Slot,
  query: Query<Value>,
  count: Int,
  value_of: fn(Field) -> Value?,
) -> Bool {
  opaque

  query.hits.count(slot) <= @seen(slot, count)
    and (query.hits.count(slot) == @seen(slot, count) and not query.rules_out(slot))
      == every number in @numbers_of(slot) {
        if @table.is_among_first(count, number) { @is_met(slot, number, value_of) }
      }
}

spec fn Fields.is_met(self, slot: Slot, number: u32, value_of: fn(Field) -> Value?) -> Bool {
  @table.field_of(number) is some(field)
    and value_of(field) is some(value)
    and @table.allows(number, slot, value)
}

// How reading the field at a place changes what's known of a slot.
spec fn Fields.has_read(
  self,
  slot: Slot,
  before: Query<Value>,
  after: Query<Value>,
  at: Int,
  value_of: fn(Field) -> Value?,
) -> Bool {
  require 0 <= at < @table.numbers.size

  number = @table.numbers.value_at(at)
  if value_of(@table.numbers.key_at(at)) is some(value) {
    after.takes_in(slot, before, not @table.lacks(number, slot), @table.allows(number, slot, value))
  } else {
    identical(after, before)
  }
}

proof fn tracks_slot_over_field<Field: Key + Copy + Owned, Value: Key + Ordered + Copy + Owned, Kinds: KindsOf<Value>>(
  fields: Fields<Field, Value, Kinds>,
  slot: Slot,
  before: Query<Value>,
  after: Query<Value>,
  at: Int,
  value_of: fn(Field) -> Value?,
) {
  require 0 <= at < fields.table.numbers.size
  require fields.tracks_slot(slot, before, at, value_of)
  require fields.has_read(slot, before, after, at, value_of)
  claim fields.tracks_slot(slot, after, at + 1, value_of)

  sees_next_field(fields, slot, at)
}

// Skipping the fields that an item lacks is as good as looking each one up.
proof fn skips_missing<Field: Key + Copy + Owned, Value: Key + Ordered + Copy + Owned, Kinds: KindsOf<Value>>(
  fields: Fields<Field, Value, Kinds>,
  query: Query<Value>,
  start: Int,
  end: Int,
  value_of: fn(Field) -> Value?,
) {
  require fields.lacks_between(start, end, value_of)
  require every slot: Slot { fields.tracks_slot(slot, query, start, value_of) }
  decreases end - start
  claim every slot: Slot { fields.tracks_slot(slot, query, end, value_of) }

  if start < end {
    prove every slot: Slot { fields.tracks_slot(slot, query, start + 1, value_of) } by {
      tracks_slot_over_field(fields, slot, query, query, start, value_of)
    }

    skips_missing(fields, query, start + 1, end, value_of)
  }
}

proof fn tracks_next_field<Field: Key + Copy + Owned, Value: Key + Ordered + Copy + Owned, Kinds: KindsOf<Value>>(
  fields: Fields<Field, Value, Kinds>,
  before: Query<Value>,
  after: Query<Value>,
  passed: Int,
  at: Int,
  value_of: fn(Field) -> Value?,
) {
  require fields.lacks_between(passed, at, value_of), at < fields.table.numbers.size
  require every slot: Slot { fields.tracks_slot(slot, before, passed, value_of) }
  require every slot: Slot { fields.has_read(slot, before, after, at, value_of) }
  claim every slot: Slot { fields.tracks_slot(slot, after, at + 1, value_of) }

  skips_missing(fields, before, passed, at, value_of)
  prove every slot: Slot { fields.tracks_slot(slot, after, at + 1, value_of) } by {
    tracks_slot_over_field(fields, slot, before, after, at, value_of)
  }
}

// Whether a slot has had all the hits that it needs, and isn't ruled out.
spec fn Fields.is_complete(self, slot: Slot, query: Query<Value>) -> Bool {
  query.hits.count(slot) + Int(@unconditional.has(slot)) == @counter.needs(slot)
    and not query.rules_out(slot)
}

// What's known of a slot once every field has been looked up.
spec fn Fields.is_settled(
  self,
  slot: Slot,
  query: Query<Value>,
  value_of: fn(Field) -> Value?,
) -> Bool {
  @is_complete(slot, query)
    == (@alternative_at(slot) is some(alternative)
      and satisfies_by_kind<Field, Value, Kinds>(value_of, alternative.conditions))
}

proof fn settles<Field: Key + Copy + Owned, Value: Key + Ordered + Copy + Owned, Kinds: KindsOf<Value>>(
  fields: Fields<Field, Value, Kinds>,
  query: Query<Value>,
  values: Values<Value>?,
  passed: Int,
  value_of: fn(Field) -> Value?,
) {
  spec count = fields.table.numbers.size

  require fields.is_tracked(query, values, passed, value_of)
  require fields.lacks_between(passed, count, value_of)

  claim if values is some(kept) { kept.are_read(fields.table.numbers, count, value_of) }
  claim every slot: Slot { fields.is_settled(slot, query, value_of) }

  skips_missing(fields, query, passed, count, value_of)
  prove every slot: Slot { fields.is_settled(slot, query, value_of) } by {
    settles_slot(fields, slot, query, value_of)
  }
}

proof fn settles_slot<Field: Key + Copy + Owned, Value: Key + Ordered + Copy + Owned, Kinds: KindsOf<Value>>(
  fields: Fields<Field, Value, Kinds>,
  slot: Slot,
  query: Query<Value>,
  value_of: fn(Field) -> Value?,
) {
  spec count = fields.table.numbers.size

  require fields.tracks_slot(slot, query, count, value_of)

  claim fields.is_settled(slot, query, value_of)

  unfold fields.tracks_slot(slot, query, count, value_of)
  if fields.alternative_at(slot) is some(alternative) {
    prove fields.table.stands_for(slot, alternative.conditions, alternative.numbers)
    prove every number in alternative.numbers { fields.table.is_among_first(count, number) }
    prove satisfies_by_kind<Field, Value, Kinds>(value_of, alternative.conditions)
      == every number in alternative.numbers { fields.is_met(slot, number, value_of) }
  }
}
