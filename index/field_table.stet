// Numbers the fields that alternatives name, and keeps an index for each.
import ./condition { Condition, all_accept, names }
import ./draft { Draft, ignores_other_fields }
import ./field_index { FieldIndex }
import ./kinds { KindsOf }
import ./renumbering { Renumbering }
import ./slot { Slot, index_is_full, no_slot }

pub type FieldTable<Field: Key + Copy + Owned, Value: Key + Ordered + Copy + Owned, Kinds: KindsOf<Value>> {
  // A field's number is its place in named. It's reused once no alternative names the field.
  pub readonly numbers: Map<Field, u32>,
  pub readonly named: List<Named<Field, Value, Kinds>>,
  vacant_numbers: List<u32>,
}
  claim every field, number in @numbers { number < @named.size and @named[number].field == field }
  claim every number: u32 {
    @vacant_numbers.count_of(number) == Int(number < @named.size and @field_of(number) is none)
  }
  claim @named.size == @numbers.size + @vacant_numbers.size and @named.size <= u32.max_value()
  claim every number: u32 {
    if number < @named.size and @field_of(number) is none { @named[number].is_blank() }
  }

pub data Named<Field: Key + Copy + Owned, Value: Key + Ordered + Copy + Owned, Kinds: KindsOf<Value>> {
  field: Field,
  alternative_count: Size = 0,
  index: FieldIndex<Value, Kinds> = FieldIndex.new(),
  // What the alternative that's being added asks of this field.
  draft: Draft<Value, Kinds> = :unnamed,
}

internal fn FieldTable.new() -> FieldTable<Field, Value, Kinds> {
  claim result.named.size == 0

  FieldTable { numbers: Map(), named: [], vacant_numbers: [] }
}

// Indexes an alternative's conditions, and sets drafted to the numbers of their fields.
internal inline fn FieldTable.add(
  edit self,
  slot: Slot,
  conditions: [Condition<Field, Value>],
  edit drafted: List<u32>,
) {
  proved require slot != no_slot and @is_ready_for(slot)
  claim never panics except [index_is_full]
  claim terminates
  claim @is_ready_for(slot + 1) and @keeps_fields(old self)
  claim @stands_for(slot, conditions, drafted)
  claim every number: u32 {
    @alternative_count(number) == (old self).alternative_count(number) + drafted.count_of(number)
  }

  claim every number: u32 { drafted.has(number) or @lacks(number, slot) }
  claim every number: u32 {
    every other: Slot { other == slot or @has_as(number, other, old self, other) }
  }

  @draft(conditions, edit drafted)
  spec before = self
  for at, number in drafted {
    invariant every each: u32 {
      if each < @named.size {
        if drafted[..at].has(each) {
          @named[each].has_added(before.named[each], slot, conditions)
        } else {
          identical(@named[each], before.named[each])
        }
      }
    }

    prove not drafted[..at].has(number)
    @named[number].add_draft(slot, conditions)
  }
}

inline fn Named.add_draft(edit self, slot: Slot, conditions: [Condition<Field, Value>]) {
  proved require slot != no_slot and @index.is_below(slot) and @alternative_count <= slot
  proved require @draft is not :unnamed and @draft.stands_for(conditions, conditions.size, @field)
  claim @has_added(old self, slot, conditions)

  match @draft {
    :lone(at) => @index.add_condition(slot, conditions[at])
    :merged(merged) => @index.add(slot, merged)
    :unnamed => never
  }

  @draft = :unnamed
  @alternative_count += 1
}

// Gathers an alternative's conditions by field.
inline fn FieldTable.draft(
  edit self,
  conditions: [Condition<Field, Value>],
  edit drafted: List<u32>,
) {
  proved require every named in @named { named.draft is :unnamed }
  claim @only_drafts(old self) and @has_drafts(conditions, conditions.size, drafted)

  drafted.clear()
  for at in 0..conditions.size { @draft_one(conditions, at, edit drafted) }
}

inline fn FieldTable.draft_one(
  edit self,
  conditions: [Condition<Field, Value>],
  at: Size,
  edit drafted: List<u32>,
) {
  proved require at < conditions.size and @has_drafts(conditions, at, drafted)
  claim @only_drafts(old self) and @has_drafts(conditions, at + 1, drafted)

  number = @numbers.get(conditions[at].field()) else @add_field(conditions[at].field())
  prove @has_drafts(conditions, at, drafted)
  spec before = self
  if @named[number].draft is :unnamed { drafted.push(number) }
  @named[number].draft.add(conditions, at)
  prove every other: u32 { @field_of(other) == before.field_of(other) }
  prove every other: u32 {
    if @field_of(other) is some(field) { @named[other].draft.stands_for(conditions, at + 1, field) }
  } by {
    if @field_of(other) is some(field) {
      ignores_other_fields(@named[other].draft, conditions, at, field)
    }
  }
}

fn FieldTable.add_field(edit self, field: Field) -> u32 {
  proved require not @numbers.has(field)
  claim @only_drafts(old self) and @field_of(result) == field and @named[result].draft is :unnamed
  claim (old self).field_of(result) is none
  claim every other: u32 {
    other == result or @field_of(other) == (old self).field_of(other)
  }

  claim every other: u32 {
    if other != result and other < @named.size {
      other < old @named.size and identical(@named[other], (old @named)[other])
    }
  }

  if @vacant_numbers.is_empty() and @named.size >= u32.max_value() { index_is_full(@named.size) }
  number = @vacant_numbers.pop() else {
    @named.push(Named<Field, Value, Kinds> { field })
    u32(@named.size - 1)
  }

  @named[number].field = field
  @numbers[field] = number
  number
}

// Says that an alternative no longer names these fields.
internal inline fn FieldTable.release_all(edit self, released: [u32]) {
  proved require every number: u32 { released.count_of(number) <= @alternative_count(number) }
  claim never panics
  claim terminates
  claim every number: u32 {
    @alternative_count(number) == (old self).alternative_count(number) - released.count_of(number)
  }

  claim @only_drops_unused(old self)

  for at, number in released {
    invariant every each: u32 {
      @alternative_count(each) == (old self).alternative_count(each) - released[..at].count_of(each)
    }

    invariant @only_drops_unused(old self)

    prove released[..at].count_of(number) < released.count_of(number)
    @release(number)
  }
}

// A field that no other alternative names is dropped, so that queries stop reading it.
inline fn FieldTable.release(edit self, number: u32) {
  proved require @alternative_count(number) > 0
  claim every other: u32 {
    @alternative_count(other) == (old self).alternative_count(other) - Int(other == number)
  }

  claim @only_drops_unused(old self)

  edit named = @named[number]
  named.alternative_count -= 1
  if named.alternative_count > 0 { return }

  named.index = FieldIndex.new()
  named.draft = :unnamed
  @numbers.swap_remove(named.field)
  @vacant_numbers.push(number)
}

internal fn FieldTable.renumber(edit self, moves: Renumbering) {
  proved require moves.size <= no_slot
  proved require every named in @named {
    named.draft is :unnamed and named.alternative_count <= moves.size
  }

  claim never panics
  claim terminates
  claim @is_ready_for(moves.size)
  claim every number: u32 {
    @field_of(number) == (old self).field_of(number)
      and @alternative_count(number) == (old self).alternative_count(number)
  }

  claim every number: u32 {
    every slot: Slot {
      slot >= moves.size or @has_as(number, slot, old self, moves.sources[slot])
    }
  }

  for at in 0..@numbers.size {
    invariant @named.size == old @named.size
    invariant every number: u32 {
      if number < @named.size {
        if (old self).is_among_first(at, number) {
          @named[number].is_renumbered((old @named)[number], moves)
        } else {
          identical(@named[number], (old @named)[number])
        }
      }
    }

    @named[@numbers.value_at(at)].index.renumber(moves)
  }
}

// The claims above are written in terms of these definitions.

internal spec fn FieldTable.field_of(self, number: u32) -> Field? {
  if number < @named.size and @numbers.get(@named[number].field) == number {
    @named[number].field
  } else {
    none
  }
}

// Whether a number belongs to one of the first few entries of numbers.
internal spec fn FieldTable.is_among_first(self, count: Int, number: u32) -> Bool {
  @field_of(number) is some(field) and @numbers.position(field) is some(at) and at < count
}

internal spec fn FieldTable.alternative_count(self, number: u32) -> Int {
  if number < @named.size { @named[number].alternative_count } else { 0 }
}

internal spec fn FieldTable.allows(self, number: u32, slot: Slot, value: Value) -> Bool {
  number < @named.size and @named[number].index.allows(slot, value)
}

internal spec fn FieldTable.lacks(self, number: u32, slot: Slot) -> Bool {
  number >= @named.size or @named[number].index.lacks(slot)
}

// Whether these are the numbers of an alternative's fields, each once, and what's indexed for its
// slot means the same as its conditions.
internal spec fn FieldTable.stands_for(
  self,
  slot: Slot,
  conditions: [Condition<Field, Value>],
  numbers: [u32],
) -> Bool {
  (every number: u32 { numbers.count_of(number) <= 1 })
    and (every each in conditions {
      any number in numbers { @field_of(number) == each.field() }
    })
    and every number in numbers {
      @field_of(number) is some(field) and names(conditions, field) and every value: Value {
        @allows(number, slot, value) == all_accept<Field, Value, Kinds>(conditions, field, value)
      }
    }
}

// Whether an alternative can be added in this slot.
internal spec fn FieldTable.is_ready_for(self, slot: Int) -> Bool {
  every named in @named {
    named.draft is :unnamed and named.index.is_below(slot) and named.alternative_count <= slot
  }
}

internal spec fn FieldTable.keeps_fields(self, earlier: FieldTable<Field, Value, Kinds>) -> Bool {
  every number: u32 {
    earlier.field_of(number) is none or @field_of(number) == earlier.field_of(number)
  }
}

// Whether a slot has the constraint on a field that one had in another table.
internal spec fn FieldTable.has_as(
  self,
  number: u32,
  slot: Slot,
  other: FieldTable<Field, Value, Kinds>,
  other_slot: Slot,
) -> Bool {
  (if other.lacks(number, other_slot) { @lacks(number, slot) }) and every value: Value {
    @allows(number, slot, value) == other.allows(number, other_slot, value)
  }
}

// Whether the fields are as they were, but for some that no alternative names.
internal spec fn FieldTable.only_drops_unused(
  self,
  earlier: FieldTable<Field, Value, Kinds>,
) -> Bool {
  @named.size == earlier.named.size and every number: u32 {
    number >= @named.size
      or @named[number].is_blank()
      or (@field_of(number) == earlier.field_of(number)
        and identical(@named[number].index, earlier.named[number].index)
        and identical(@named[number].draft, earlier.named[number].draft))
  }
}

// Whether the alternatives are as they were, though there may be new fields and drafts.
spec fn FieldTable.only_drafts(self, earlier: FieldTable<Field, Value, Kinds>) -> Bool {
  @keeps_fields(earlier) and @named.size >= earlier.named.size and every number, named in @named {
    if number < earlier.named.size {
      named.alternative_count == earlier.named[number].alternative_count
        and identical(named.index, earlier.named[number].index)
    } else {
      named.alternative_count == 0 and named.index.is_below(0)
    }
  }
}

// Whether the drafts stand for the first few conditions, and drafted has the number of each.
spec fn FieldTable.has_drafts(
  self,
  conditions: [Condition<Field, Value>],
  count: Int,
  drafted: [u32],
) -> Bool {
  0 <= count <= conditions.size
    and (every at in 0..count { @numbers.has(conditions[at].field()) })
    and (every number: u32 {
      drafted.count_of(number) == Int(number < @named.size and @named[number].draft is not :unnamed)
    })
    and every number: u32 {
      if @field_of(number) is some(field) {
        @named[number].draft.stands_for(conditions, count, field)
      }
    }
}

internal spec fn Named.is_blank(self) -> Bool {
  @alternative_count == 0 and @index.is_below(0) and @draft is :unnamed
}

spec fn Named.has_added(
  self,
  earlier: Named<Field, Value, Kinds>,
  slot: Slot,
  conditions: [Condition<Field, Value>],
) -> Bool {
  @field == earlier.field
    and @draft is :unnamed
    and @alternative_count == earlier.alternative_count + 1
    and @index.adds_only(slot, earlier.index)
    and every value: Value {
      @index.allows(slot, value) == all_accept<Field, Value, Kinds>(conditions, @field, value)
    }
}

spec fn Named.is_renumbered(self, earlier: Named<Field, Value, Kinds>, moves: Renumbering) -> Bool {
  @field == earlier.field
    and @draft is :unnamed
    and @alternative_count == earlier.alternative_count
    and @index.is_renumbered(earlier.index, moves)
}
