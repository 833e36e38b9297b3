// Keeps an index for each field that an alternative names, and matches an item by counting its hits
// in them.
import ./condition { Condition, satisfies_by_kind }
import ./counter { Counter }
import ./counting { counts_one_more, has_no_repeats }
import ./field_sets { FieldBits, FieldSets, spells }
import ./field_table { FieldTable }
import ./hits { Hits, in_bitmaps }
import ./kinds { KindsOf }
import ./postings { Postings }
import ./query { Query }
import ./renumbering { Renumbering }
import ./slot { Slot, index_is_full, no_slot, rises, sort }
import ./values { Values }

part shortcut, proofs/fields, proofs/matching

pub type Fields<Field: Key + Copy + Owned, Value: Key + Ordered + Copy + Owned, Kinds: KindsOf<Value>> {
  table: FieldTable<Field, Value, Kinds>,
  sets: FieldSets,
  // The alternatives that have no conditions. Each needs one hit, and every item hits this list.
  unconditional: Postings,
  conditional_count: Size,
  counter: Counter,
  // The numbers of the fields of the alternative that's being added or removed.
  scratch: List<u32>,
  alternatives: ProofOnly<List<Alternative<Field, Value>>>,
}
  // Nothing reaches past the last slot.
  claim @alternatives.size <= no_slot and @alternatives.size <= @counter.room()
  claim @table.is_ready_for(@alternatives.size) and @unconditional.is_below(@alternatives.size)
  // Each part agrees with the alternatives.
  claim is_indexed(@table, @alternatives)
  claim is_counted(@counter, @alternatives)
  claim are_remembered(@sets, @alternatives)
  claim every slot: Slot {
    @unconditional.has(slot)
      == (slot < @alternatives.size and @alternatives[slot].numbers.size == 0)
  }
  claim @conditional_count == @alternatives.count(alternative => alternative.is_conditional())

// What's in a slot, for proofs. An alternative that was removed stays until the next renumbering.
pub spec data Alternative<Field: Key + Copy + Owned, Value: Key + Ordered + Copy + Owned> {
  conditions: List<Condition<Field, Value>>,
  // The numbers of its fields.
  numbers: List<u32>,
  bits: FieldBits,
  is_live: Bool,
}

internal fn Fields.new() -> Fields<Field, Value, Kinds> {
  claim result.slot_count() == 0

  Fields {
    table: FieldTable.new(),
    sets: FieldSets.new(),
    unconditional: Postings.of([]),
    conditional_count: 0,
    counter: Counter.new(),
    scratch: [],
    alternatives: proof_only([]),
  }
}

// Adds an alternative in the next slot. Returns its fields, which `remove` needs.
internal fn Fields.add(edit self, slot: Slot, conditions: [Condition<Field, Value>]) -> FieldBits {
  proved require slot == @slot_count() and slot != no_slot
  claim never panics except [index_is_full]
  claim terminates
  claim @slot_count() == slot + 1
  claim @alternative_at(slot) is some(alternative)
    and alternative.conditions == conditions
    and alternative.bits == result
  claim every other: Slot {
    other == slot or identical(@alternative_at(other), (old self).alternative_at(other))
  }

  @table.add(slot, conditions, edit @scratch)
  proof {
    has_no_repeats(@scratch)
    pigeonhole_in_range(@scratch, number => number, 0, no_slot)
  }

  prove (@scratch.size == 0) == (conditions.size == 0)
  bits = @sets.add(slot, @scratch)
  @counter.add(slot, max(@scratch.size, 1))
  if conditions.is_empty() { @unconditional.push(slot) } else { @conditional_count += 1 }

  spec alternative = Alternative { conditions, numbers: @scratch, bits, is_live: true }
  proof indexes_new_alternative(old @table, @table, @alternatives, alternative)
  @alternatives = proof_only(@alternatives + [alternative])
  bits
}

// Stops an alternative from matching. It stays in its posting lists until they're renumbered.
internal fn Fields.remove(edit self, slot: Slot, bits: FieldBits) {
  proved require @alternative_at(slot) is some(alternative) and alternative.bits == bits
  claim never panics
  claim terminates
  claim @slot_count() == (old self).slot_count() and @alternative_at(slot) is none
  claim every other: Slot {
    other == slot or identical(@alternative_at(other), (old self).alternative_at(other))
  }

  @counter.remove(slot)
  @sets.remove(slot, bits, edit @scratch)
  prove every number: u32 {
    @scratch.count_of(number) == Int(@alternatives[slot].names(number))
  }

  prove (@scratch.size == 0) == (@alternatives[slot].numbers.size == 0) by {
    same_counts(@scratch, @alternatives[slot].numbers)
  }

  @table.release_all(@scratch)
  if not @scratch.is_empty() { @conditional_count -= 1 }

  proof indexes_without_alternative(old @table, @table, @alternatives, slot)
  @alternatives = proof_only(
    @alternatives.with_item_at(slot, Alternative { ..@alternatives[slot], is_live: false })
  )
}

// The moves that close the gaps that removed alternatives left.
internal fn Fields.renumbering(self) -> Renumbering {
  claim never panics
  claim terminates
  claim every slot: Slot { result.keeps(slot) == (@alternative_at(slot) is not none) }

  Renumbering.new(@counter.used_slots())
}

// Takes the removed alternatives out of every posting list, and moves the others down into their
// slots.
internal fn Fields.renumber(edit self, moves: Renumbering) {
  proved require every slot: Slot { moves.keeps(slot) == (@alternative_at(slot) is not none) }
  claim never panics
  claim terminates
  claim @slot_count() == moves.size
  claim every slot: Slot {
    slot >= moves.size
      or identical(@alternative_at(slot), (old self).alternative_at(moves.sources[slot]))
  }

  proof keeps_live_alternatives(@alternatives, moves)
  @counter.renumber(moves)
  @unconditional.renumber(moves)
  @table.renumber(moves)
  @sets.renumber(moves)

  proof indexes_moved_alternatives(old @table, @table, @alternatives, moves)
  @alternatives = proof_only(moved(@alternatives, moves))
}

// Returns the slots of the alternatives that an item satisfies, in no particular order. Unless
// values is none, it's given those that are read.
//
// A field's place is its position in `numbers`. Only those that place_at gives are read, in rising
// order, so the item has to lack the others. As place_at is a function and this is inline, a query
// that reads them all compiles to a plain count, with no test of each place.
internal inline fn Fields.matching_slots(
  self,
  place_count: Size,
  place_at: fn(Size) -> Size,
  value_of: fn(Field) -> Value?,
  edit values: Values<Value>?,
) -> List<Slot> {
  spec skips_no_value = @only_skips_missing(place_count, place_at, value_of)

  proved require @are_rising_places(place_count, place_at)
  proved require if values is some(kept) { kept.is_below(0) }
  claim (values is none) == (old values is none)
  claim every slot: Slot {
    result.count_of(slot) <= Int(@alternative_at(slot) is not none)
  }

  claim if skips_no_value and values is some(kept) {
    kept.are_read(@numbers(), @numbers().size, value_of)
  }

  claim if skips_no_value {
    every slot: Slot {
      result.count_of(slot) == Int(
        @alternative_at(slot) is some(alternative)
          and satisfies_by_kind<Field, Value, Kinds>(value_of, alternative.conditions)
      )
    }
  }

  var query = Query<Value>.new(), shortcut = Shortcut {}
  spec var passed = 0
  for step in 0..place_count {
    invariant passed == passed_by(step, place_at)
    invariant @is_bounded(query, shortcut, values, passed)
    invariant if skips_no_value { @is_tracked(query, values, passed, value_of) }

    place = place_at(step)
    @read_field(place, value_of, edit query, edit shortcut, edit values, proof_only(passed))
    spec passed = place + 1
  }

  proof if skips_no_value { settles(self, query, values, passed, value_of) }
  @complete_slots(query, shortcut, proof_only(passed))
}

// Looks up the item's value for the field at a place, if it has one. The first few fields have been
// passed, and any others before this one are skipped.
inline fn Fields.read_field(
  self,
  place: Size,
  value_of: fn(Field) -> Value?,
  edit query: Query<Value>,
  edit shortcut: Shortcut,
  edit values: Values<Value>?,
  passed: ProofOnly<Int>,
) {
  from self
  spec is_on_track =
    @is_tracked(old query, old values, passed, value_of) and @lacks_between(passed, place, value_of)

  proved require 0 <= passed <= place < @table.numbers.size
  proved require @is_bounded(query, shortcut, values, passed)
  claim (values is none) == (old values is none)
  claim @is_bounded(query, shortcut, values, place + 1)
  claim if is_on_track { @is_tracked(query, values, place + 1, value_of) }

  if value_of(@table.numbers.key_at(place)) is some(value) {
    number = @table.numbers.value_at(place)
    bitmap_count = query.hits.bitmaps.size
    query.look_up(@table.named[number].index, value)
    @note_lookup(edit shortcut, number, hit_bitmap: query.hits.bitmaps.size != bitmap_count)
    if edit values is some(kept) { kept.push(place, value) }
  }

  proof bounds_next_field(self, old query, query, old shortcut, shortcut, passed, place)
  proof if is_on_track {
    tracks_next_field(self, old query, query, passed, place, value_of)
  }
}

// Returns the slots that have had all the hits that they need, and that no range's end rules out.
inline fn Fields.complete_slots(
  self,
  take query: Query<Value>,
  shortcut: Shortcut,
  passed: ProofOnly<Int>,
) -> List<Slot> {
  proved require @has_few_hits(query, shortcut, passed)
  claim every slot: Slot { result.count_of(slot) == Int(@is_complete(slot, old query)) }
  claim every slot: Slot {
    result.count_of(slot) <= Int(@alternative_at(slot) is not none)
  }

  proof can_be_counted(self, query, shortcut, passed)
  query.hits.add(@unconditional)
  var slots = @counter.complete_slots(query.hits, @needs_sparse_hit(shortcut, query.hits))
  query.drop_near_misses(edit slots)
  slots
}

// The places of those of the listed fields that an alternative names, in order.
internal fn Fields.places_of(self, listed: Set<Field>) -> List<u32> {
  claim rises(result) and every place in result { place < @numbers().size }
  claim every place: u32 {
    if @is_listed(place, listed) { result.has(place) }
  }

  var places = List<u32>()
  for field in listed {
    invariant every place: u32 {
      places.count_of(place)
        == Int(@is_listed(place, listed) and not _rest.has(@numbers().key_at(place)))
    }

    if @table.numbers.position(field) is some(place) { places.push(u32(place)) }
  }

  sort(edit places)
  prove every place: u32 { places.count_of(place) == Int(@is_listed(place, listed)) }
  proof has_no_repeats(places)
  places
}

// The fields that a query reads, in order.
internal inline fn Fields.numbers(self) -> read Map<Field, u32> { @table.numbers }

// The claims above are written in terms of these definitions.

internal spec fn Fields.slot_count(self) -> Int { @alternatives.size }

// Returns none if the slot's alternative was removed.
internal spec fn Fields.alternative_at(self, slot: Slot) -> Alternative<Field, Value>? {
  if is_live(@alternatives, slot) { @alternatives[slot] } else { none }
}

internal spec fn Fields.are_rising_places(
  self,
  place_count: Size,
  place_at: fn(Size) -> Size,
) -> Bool {
  every step in 0..place_count {
    passed_by(step, place_at) <= place_at(step) < @table.numbers.size
  }
}

// Whether the item lacks every field that's before, between or after some places.
internal spec fn Fields.only_skips_missing(
  self,
  place_count: Size,
  place_at: fn(Size) -> Size,
  value_of: fn(Field) -> Value?,
) -> Bool {
  (every step in 0..place_count {
    @lacks_between(passed_by(step, place_at), place_at(step), value_of)
  }) and @lacks_between(passed_by(place_count, place_at), @table.numbers.size, value_of)
}

spec fn Fields.is_listed(self, place: u32, listed: Set<Field>) -> Bool {
  place < @table.numbers.size and listed.has(@table.numbers.key_at(place))
}

// How many fields have been read or skipped after this many steps.
spec fn passed_by(steps: Size, place_at: fn(Size) -> Size) -> Int {
  if steps == 0 { 0 } else { place_at(steps - 1) + 1 }
}

spec fn Fields.lacks_between(self, start: Int, end: Int, value_of: fn(Field) -> Value?) -> Bool {
  0 <= start <= end <= @table.numbers.size
    and every place in start..end { value_of(@table.numbers.key_at(place)) is none }
}

spec fn is_live<Field: Key + Copy + Owned, Value: Key + Ordered + Copy + Owned>(
  alternatives: [Alternative<Field, Value>],
  slot: Int,
) -> Bool {
  0 <= slot < alternatives.size and alternatives[slot].is_live
}

spec fn Alternative.names(self, number: u32) -> Bool { @is_live and @numbers.has(number) }

spec fn Alternative.is_conditional(self) -> Bool { @is_live and @numbers.size > 0 }

// A live alternative's constraints mean what its conditions do. A removed one's may be gone, but no
// alternative is in the index of a field that it never named.
spec fn is_indexed<Field: Key + Copy + Owned, Value: Key + Ordered + Copy + Owned, Kinds: KindsOf<Value>>(
  table: FieldTable<Field, Value, Kinds>,
  alternatives: [Alternative<Field, Value>],
) -> Bool {
  (every number: u32 {
    table.alternative_count(number) == alternatives.count(alternative => alternative.names(number))
  })
    and every slot: Slot {
      slot >= alternatives.size or alternatives[slot].is_in(table, slot)
    }
}

spec fn Alternative.is_in<Field: Key + Copy + Owned, Value: Key + Ordered + Copy + Owned, Kinds: KindsOf<Value>>(
  self,
  table: FieldTable<Field, Value, Kinds>,
  slot: Slot,
) -> Bool {
  (every number: u32 { @numbers.count_of(number) <= 1 })
    and (every number: u32 { @numbers.has(number) or table.lacks(number, slot) })
    and if @is_live { table.stands_for(slot, @conditions, @numbers) }
}

// A live alternative needs a hit on each of its fields, and a removed one needs more than it can
// get.
spec fn is_counted<Field: Key + Copy + Owned, Value: Key + Ordered + Copy + Owned>(
  counter: Counter,
  alternatives: [Alternative<Field, Value>],
) -> Bool {
  every slot: Slot {
    counter.has(slot) == is_live(alternatives, slot)
      and if slot < alternatives.size {
        if alternatives[slot].is_live {
          counter.needs(slot) == max(alternatives[slot].numbers.size, 1)
        } else {
          counter.needs(slot) > max(alternatives[slot].numbers.size, 1)
        }
      }
  }
}

spec fn are_remembered<Field: Key + Copy + Owned, Value: Key + Ordered + Copy + Owned>(
  sets: FieldSets,
  alternatives: [Alternative<Field, Value>],
) -> Bool {
  every slot: Slot {
    if is_live(alternatives, slot) {
      spells(alternatives[slot].bits, sets.more(slot), alternatives[slot].numbers)
    } else {
      sets.more(slot) is none
    }
  }
}
