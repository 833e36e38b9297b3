// Indexes the constraints that alternatives put on one field, to find those that allow a value.
import ./condition { Condition }
import ./constraint { Constraint }
import ./kinds { Kind, KindsOf, kind_count }
import ./postings { Postings }
import ./range { Range }
import ./renumbering { Renumbering }
import ./slot { Slot, no_slot }
import ./window { Window }
import ./windows { Windows }

// An alternative is added once at most, and after all those with lower slots.
pub type FieldIndex<Value: Key + Ordered + Copy + Owned, Kinds: KindsOf<Value>> {
  posting_lists: Map<Value, Postings>,
  // Each kind has its own ranges, so a query never meets those of the other. Few fields have any of
  // the second kind, so those are boxed to keep a field small.
  first_ranges: Windows<Value>?,
  second_ranges: Box<Windows<Value>>?,
  // The alternatives that only need the field to be present. As a range, each would be posted in
  // every window of both kinds.
  present: Box<Postings>?,
}
  // A value can't hit an alternative twice.
  claim every slot: Slot {
    every value: Value { not (@has_range(slot) and @has_choice(slot, value)) }
  }
  claim every slot: Slot {
    if @takes_any(slot) { @lacks_values(slot) }
  }

internal fn FieldIndex.new() -> FieldIndex<Value, Kinds> {
  claim result.is_below(0)

  FieldIndex { posting_lists: Map(), first_ranges: none, second_ranges: none, present: none }
}

internal inline fn FieldIndex.add(edit self, slot: Slot, constraint: Constraint<Value, Kinds>) {
  proved require slot != no_slot and @is_below(slot)
  claim never panics
  claim terminates
  claim @adds_only(slot, old self)
  claim every value: Value { @allows(slot, value) == constraint.allows(value) }

  if constraint.values is some(values) {
    var choices = values.keys()
    choices.retain(value => constraint.is_in_range(value))
    @post_each(slot, choices)
  } else if constraint.allows_any() {
    @post_present(slot)
  } else {
    @add_ranges(slot, constraint)
  }
}

inline fn FieldIndex.add_ranges(edit self, slot: Slot, constraint: Constraint<Value, Kinds>) {
  proved require slot != no_slot and @is_below(slot)
  claim @adds_only(slot, old self)
  claim every value: Value { @allows(slot, value) == constraint.is_in_range(value) }

  for kind in 0..kind_count {
    invariant every rest: Kind { rest < kind or @can_add_range(slot, rest) }
    invariant every value: Value {
      @allows(slot, value) == (Kinds.kind_of(value) < kind and constraint.is_in_range(value))
    }

    if constraint.allows_kind[kind] { @add_range(slot, kind, constraint.range) }
  }
}

// Does what `add` does with the constraint of a lone condition, but builds no Set.
internal inline fn FieldIndex.add_condition<Value: Key + Ordered + Copy + Owned, Kinds: KindsOf<Value>, Field: Key + Copy + Owned>(
  edit self,
  slot: Slot,
  condition: Condition<Field, Value>,
) {
  proved require slot != no_slot and @is_below(slot)
  claim never panics
  claim terminates
  claim @adds_only(slot, old self)
  claim every value: Value {
    @allows(slot, value) == condition.accepts_by_kind<Kinds>(value)
  }

  match condition {
    :equals(_, value) => @post(slot, value)
    :one_of(_, values) => @post_each(slot, values)
    :present(_) => @post_present(slot)
    else => @add_ranges(slot, constraint.of(condition))
  }
}

inline fn FieldIndex.post_each(edit self, slot: Slot, values: [Value]) {
  proved require slot != no_slot and @is_below(slot)
  claim @adds_only(slot, old self)
  claim every value: Value { @allows(slot, value) == values.has(value) }

  for value in values { @post(slot, value) }
}

inline fn FieldIndex.post(edit self, slot: Slot, value: Value) {
  proved require slot != no_slot and @can_post(slot)
  claim @can_post(slot) and @adds_only(slot, old self)
  claim every each: Value {
    @has_choice(slot, each) == (each == value or (old self).has_choice(slot, each))
  }

  @posting_lists.get_or_insert_by(value, () => Postings.of([])).push_unique(slot)
}

fn FieldIndex.post_present(edit self, slot: Slot) {
  proved require slot != no_slot and @is_below(slot)
  claim @adds_only(slot, old self) and @takes_any(slot)

  if edit @present is some(postings) {
    postings.push(slot)
  } else {
    @present = Box.of(Postings.of([slot]))
  }
}

fn FieldIndex.add_range(edit self, slot: Slot, kind: Kind, range: Range<Value>) {
  proved require slot != no_slot and @is_below(slot + 1) and @can_add_range(slot, kind)
  claim @adds_only(slot, old self)
  claim every other: Kind {
    if other != kind and (old self).can_add_range(slot, other) { @can_add_range(slot, other) }
  }

  claim every value: Value {
    @allows(slot, value)
      == if Kinds.kind_of(value) == kind {
        range.contains(value)
      } else {
        (old self).allows(slot, value)
      }
  }

  if @ranges_of(kind) is none {
    if kind == 0 { @first_ranges = Windows.new() } else { @second_ranges = Box.of(Windows.new()) }
  }

  edit windows = @ranges_of(kind) else never
  windows.add(slot, range)
}

inline fn FieldIndex.ranges_of(self, kind: Kind) -> edit Windows<Value>? {
  if kind == 0 { try @first_ranges } else { try @second_ranges }
}

// The alternatives that have a value among their choices, as an `:equals` or a `:one_of` does.
internal inline fn FieldIndex.posting_list(self, value: Value) -> read Postings? {
  from self
  claim every slot: Slot {
    @has_choice(slot, value) == (result is some(postings) and postings.has(slot))
  }

  claim if result is some(postings) {
    every limit: Slot {
      if @is_below(limit) { postings.is_below(limit) }
    }
  }

  @posting_lists.get(value)
}

// The alternatives that any value hits.
internal inline fn FieldIndex.present_list(self) -> read Postings? {
  from self
  claim every slot: Slot {
    @takes_any(slot) == (result is some(postings) and postings.has(slot))
  }

  claim if result is some(postings) {
    every limit: Slot {
      if @is_below(limit) { postings.is_below(limit) }
    }
  }

  try @present
}

// The alternatives whose ranges contain a value, or come close.
internal inline fn FieldIndex.window(self, value: Value) -> read Window<Value>? {
  from self
  claim every slot: Slot {
    @allows(slot, value)
      == (@has_choice(slot, value)
        or @takes_any(slot)
        or (result is some(window) and window.hits(slot, value)))
  }

  claim if result is some(window) {
    every slot: Slot {
      if window.postings.has(slot) or window.ends.rules_out(slot, value) {
        @has_range(slot) and not @has_choice(slot, value)
      }
    }
  }

  claim if result is some(window) {
    every limit: Slot {
      if @is_below(limit) { window.postings.is_below(limit) }
    }
  }

  if @ranges_of(Kinds.kind_of(value)) is some(windows) { windows.around(value) } else { none }
}

// A posting list that this empties is removed too.
internal fn FieldIndex.renumber(edit self, moves: Renumbering) {
  proved require moves.size <= no_slot
  claim never panics
  claim terminates
  claim @is_renumbered(old self, moves)

  renumber_lists(edit @posting_lists, moves)
  if edit @first_ranges is some(windows) { windows.renumber(moves) }
  if edit @second_ranges is some(windows) { windows.renumber(moves) }
  if edit @present is some(postings) { postings.renumber(moves) }
}

fn renumber_lists<Value: Key + Ordered + Copy + Owned>(
  edit lists: Map<Value, Postings>,
  moves: Renumbering,
) {
  claim every _, postings in lists { postings.is_below(moves.size) }
  claim every slot: Slot {
    every value: Value {
      is_posted(lists, slot, value)
        == (slot < moves.size and is_posted(old lists, moves.sources[slot], value))
    }
  }

  for at in 0..lists.size {
    invariant lists.size == old lists.size
    invariant every each in 0..lists.size { lists.key_at(each) == (old lists).key_at(each) }
    invariant every rest in at..lists.size {
      identical(lists.value_at(rest), (old lists).value_at(rest))
    }

    invariant every done in 0..at {
      lists.value_at(done).is_below(moves.size) and every slot: Slot {
        lists.value_at(done).has(slot)
          == (slot < moves.size and (old lists).value_at(done).has(moves.sources[slot]))
      }
    }

    lists.value_at(at).renumber(moves)
  }

  prove every value: Value { lists.position(value) == (old lists).position(value) }
  spec all = lists
  lists.retain((_, postings) => postings.size > 0)
  prove every slot: Slot {
    every value: Value { is_posted(lists, slot, value) == is_posted(all, slot, value) }
  }

  lists.shrink_to_fit()
}

// The claims above are written in terms of these definitions.

// Whether an alternative has a constraint here that allows a value.
internal spec fn FieldIndex.allows(self, slot: Slot, value: Value) -> Bool {
  @has_choice(slot, value)
    or @takes_any(slot)
    or (@ranges_of(Kinds.kind_of(value)) is some(windows) and windows.allows(slot, value))
}

// Whether nothing here mentions a slot.
internal spec fn FieldIndex.lacks(self, slot: Slot) -> Bool {
  @lacks_values(slot) and not @takes_any(slot)
}

spec fn FieldIndex.lacks_values(self, slot: Slot) -> Bool {
  not @has_range(slot) and every value: Value { not @has_choice(slot, value) }
}

internal spec fn FieldIndex.has_choice(self, slot: Slot, value: Value) -> Bool {
  is_posted(@posting_lists, slot, value)
}

internal spec fn FieldIndex.takes_any(self, slot: Slot) -> Bool {
  @present is some(postings) and postings.has(slot)
}

internal spec fn FieldIndex.has_range(self, slot: Slot) -> Bool {
  (@first_ranges is some(first) and first.has(slot))
    or (@second_ranges is some(second) and second.has(slot))
}

internal spec fn FieldIndex.is_below(self, limit: Int) -> Bool {
  (every _, postings in @posting_lists { postings.is_below(limit) })
    and @has_ranges_below(limit)
    and @has_present_below(limit)
}

spec fn FieldIndex.has_present_below(self, limit: Int) -> Bool {
  if @present is some(postings) { postings.is_below(limit) }
}

spec fn FieldIndex.has_ranges_below(self, limit: Int) -> Bool {
  (if @first_ranges is some(first) { first.is_below(limit) })
    and if @second_ranges is some(second) { second.is_below(limit) }
}

// Whether this differs from an earlier index only on its newest slot.
internal spec fn FieldIndex.adds_only(
  self,
  newest: Slot,
  earlier: FieldIndex<Value, Kinds>,
) -> Bool {
  @is_below(newest + 1) and every slot: Slot { slot == newest or @has_as(slot, earlier, slot) }
}

internal spec fn FieldIndex.is_renumbered(
  self,
  earlier: FieldIndex<Value, Kinds>,
  moves: Renumbering,
) -> Bool {
  @is_below(moves.size) and every slot: Slot {
    slot >= moves.size or @has_as(slot, earlier, moves.sources[slot])
  }
}

// Whether a slot has the constraint that one had in another index.
internal spec fn FieldIndex.has_as(
  self,
  slot: Slot,
  other: FieldIndex<Value, Kinds>,
  other_slot: Slot,
) -> Bool {
  (if other.lacks(other_slot) { @lacks(slot) })
    and every value: Value { @allows(slot, value) == other.allows(other_slot, value) }
}

spec fn FieldIndex.can_post(self, slot: Slot) -> Bool {
  (every _, postings in @posting_lists { postings.can_take(slot) })
    and @has_ranges_below(slot)
    and @has_present_below(slot)
}

spec fn FieldIndex.can_add_range(self, slot: Slot, kind: Kind) -> Bool {
  (every _, postings in @posting_lists { postings.is_below(slot) })
    and @has_present_below(slot)
    and if @ranges_of(kind) is some(windows) { windows.is_below(slot) }
}

spec fn is_posted<Value: Key + Ordered + Copy + Owned>(
  lists: Map<Value, Postings>,
  slot: Slot,
  value: Value,
) -> Bool {
  lists.get(value) is some(postings) and postings.has(slot)
}
