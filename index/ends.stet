// The ends of ranges that fall inside one window, to tell which of its ranges miss a value.
import sorted
import ./bitmap
import ./renumbering { Renumbering }
import ./slot { Slot, never_falls }
import ./range { Cut }

pub data End<Value: Ordered + Copy + Owned> { cut: Cut<Value>, slot: Slot, is_low: Bool }

inline fn End.allows(self, value: Value) -> Bool { @cut.is_below(value) == @is_low }

pub type Ends<Value: Ordered + Copy + Owned> {
  pub readonly list: List<End<Value>> = [],
  // Their slots again, so that a search reads little memory.
  slots: List<Slot> = [],
  // Few of the alternatives that a query asks about have an end here, and this filter spares a
  // search for the rest. It's a bitmap that wraps around, with at least one word for every two
  // ends.
  filter: List<u64> = [],
}
  claim are_by_slot(@list)
  claim @slots.size == @list.size and every at, end in @list { @slots[at] == end.slot }
  claim every slot in @slots { is_marked(@filter, slot) }

internal fn Ends.of(take list: List<End<Value>>) -> Ends<Value> {
  proved require are_by_slot(list)
  claim identical(result.list, old list)

  slots = list.map(end => end.slot)
  Ends { filter: filter_of(slots), slots, list }
}

// Adds an end whose slot is at least as great as the others.
internal fn Ends.push(edit self, take end: End<Value>) {
  proved require every other in @list { other.slot <= end.slot }
  claim identical(@list, old @list + [old end])

  slot = end.slot
  @list.push(end)
  @slots.push(slot)
  if @list.size > @filter.size * 2 { @filter = filter_of(@slots) } else { mark(edit @filter, slot) }
}

fn filter_of(slots: [Slot]) -> List<u64> {
  claim every slot in slots { is_marked(result, slot) }

  if slots.is_empty() { return [] }

  size = 1 << (slots.size / 2).bit_width()
  var filter = List.filled(size, u64(0))
  for slot in slots { mark(edit filter, slot) }

  filter
}

inline fn mark(edit filter: [u64], slot: Slot) {
  proved require filter.size > 0
  claim is_marked(filter, slot)
  claim every other: Slot {
    if is_marked(old filter, other) { is_marked(filter, other) }
  }

  filter[word_in(filter, slot)] |= bitmap.bit_of(slot)
}

inline fn may_have(filter: [u64], slot: Slot) -> Bool {
  proved require filter.size > 0
  claim result == is_marked(filter, slot)

  (filter[word_in(filter, slot)] & bitmap.bit_of(slot)) != 0
}

// A filter's size is a power of two.
inline fn word_in(filter: [u64], slot: Slot) -> Int { bitmap.word_of(slot) & (filter.size - 1) }

// The slots whose range has an end here that leaves the value out, in ascending order. That's never
// both ends of one range.
internal fn Ends.misses(self, value: Value) -> List<Slot> {
  claim never_falls(result) and every slot: Slot { result.has(slot) == @rules_out(slot, value) }

  var slots = List.filled(@list.size, u32(0)), size = 0
  for at, end in @list {
    invariant slots[..size] == @list[..at].filter(end => not end.allows(value)).map(end => end.slot)

    slots[size] = end.slot
    size += Int(not end.allows(value))
  }

  slots.truncate(size)
  slots
}

// Drops the slots that `misses` would return, in time that follows the slots and not the ends.
internal fn Ends.drop_misses(self, value: Value, edit slots: List<Slot>) {
  claim every slot: Slot {
    slots.count_of(slot) == if @rules_out(slot, value) { 0 } else { (old slots).count_of(slot) }
  }

  if @list.is_empty() { return }

  slots.retain(slot => @lets_through(slot, value))
}

inline fn Ends.lets_through(self, slot: Slot, value: Value) -> Bool {
  claim result == not @rules_out(slot, value)

  @list.is_empty() or not may_have(@filter, slot) or @allow(slot, value)
}

fn Ends.allow(self, slot: Slot, value: Value) -> Bool {
  claim result == not @rules_out(slot, value)

  (first, last) = @places_of(slot)
  @list[first..last].all(end => end.allows(value))
}

internal fn Ends.has(self, slot: Slot, is_low: Bool) -> Bool {
  claim result == has_end(@list, slot, is_low)

  (first, last) = @places_of(slot)
  @list[first..last].any(end => end.is_low == is_low)
}

// Where a slot's ends start and stop.
inline fn Ends.places_of(self, slot: Slot) -> (Int, Int) {
  claim 0 <= result.0 <= result.1 <= @list.size
  claim every at, end in @list { (end.slot == slot) == (result.0 <= at < result.1) }

  first = @slots.partition_point(other => other < slot)
  var last = first
  while @slots.get(last) == slot {
    decreases @slots.size - last

    last += 1
  }

  (first, last)
}

// A cut that has at most half of the ends on each side of it.
internal fn Ends.median(self) -> Cut<Value> {
  proved require @list.size > 0
  claim never panics
  claim terminates
  claim any end in @list { end.cut == result }

  var cuts: List<Cut<Value>> = @list.map(end => copy end.cut)
  middle = cuts.size / 2
  sorted.select_nth(edit cuts, middle, (a, b) => a.precedes(b))

  // This search always succeeds, but select_nth's claim doesn't reach the proof for every type. A
  // split is right at any end's cut, so the answers don't depend on it.
  at = @list.find_where(end => end.cut == cuts[middle]) else 0
  @list[at].cut
}

internal fn Ends.renumber(edit self, moves: Renumbering) {
  claim are_moved(@list, old @list, moves)

  var list = List<End<Value>>()
  for at, end in @list {
    invariant are_by_slot(list) and are_moved(list, @list[..at], moves)

    list.push(End { ..end, slot: moves.get(end.slot) else continue })
  }

  self = Ends.of(list)
}

// The claims above are written in terms of these definitions.

internal spec fn Ends.rules_out(self, slot: Slot, value: Value) -> Bool {
  any end in @list { end.slot == slot and not end.allows(value) }
}

internal spec fn has_end<Value: Ordered + Copy + Owned>(
  ends: [End<Value>],
  slot: Slot,
  is_low: Bool,
) -> Bool {
  any end in ends { end.slot == slot and end.is_low == is_low }
}

internal spec fn are_by_slot<Value: Ordered + Copy + Owned>(ends: [End<Value>]) -> Bool {
  every j in 0..ends.size {
    every i in 0..j { ends[i].slot <= ends[j].slot }
  }
}

// Whether no range has two low ends or two high ones.
internal spec fn are_distinct<Value: Ordered + Copy + Owned>(ends: [End<Value>]) -> Bool {
  ends.all_distinct(end => (end.slot, end.is_low))
}

// Whether these are the earlier ends that a renumbering keeps, with their new slots.
internal spec fn are_moved<Value: Ordered + Copy + Owned>(
  ends: [End<Value>],
  earlier: [End<Value>],
  moves: Renumbering,
) -> Bool {
  (if are_distinct(earlier) { are_distinct(ends) })
    and (every end in ends {
      end.slot < moves.size and any was in earlier {
        was.slot == moves.sources[end.slot] and was.cut == end.cut and was.is_low == end.is_low
      }
    })
    and every was in earlier {
      if moves.keeps(was.slot) { has_end(ends, moves.target(was.slot), was.is_low) }
    }
}

spec fn is_marked(filter: [u64], slot: Slot) -> Bool {
  filter.size > 0 and has_bit(filter[(slot / 64) & (filter.size - 1)], slot % 64)
}
