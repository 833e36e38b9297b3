// The ends of ranges that fall inside one window, to tell which of its ranges miss a value.
import sorted
import ./bitmap
import ./renumbering { Renumbering }
import ./slot { Slot }

// A place in the order, just before a value or just after it.
pub data Cut<Value: Ordered + Copy + Owned> { value: Value, is_after: Bool }

pub inline fn Cut.precedes(self, other: Cut<Value>) -> Bool {
  if @value == other.value { other.is_after and not @is_after } else { @value < other.value }
}

pub inline fn Cut.is_below(self, value: Value) -> Bool {
  if @is_after { @value < value } else { @value <= value }
}

pub data End<Value: Ordered + Copy + Owned> { cut: Cut<Value>, slot: Slot, is_low: Bool }

inline fn End.allows(self, value: Value) -> Bool { @cut.is_below(value) == @is_low }

pub type Ends<Value: Ordered + Copy + Owned> {
  // These are in order of slot.
  pub readonly list: List<End<Value>> = [],
  // Their slots again, so that a search reads little memory.
  slots: List<Slot> = [],
  // Few of the rules that a query asks about have an end here, and this filter spares a search for
  // the rest. It's a bitmap that wraps around, with at least one word for every two ends.
  filter: List<u64> = [],
}

// The ends have to be in order of slot.
pub fn Ends.of(take list: List<End<Value>>) -> Ends<Value> {
  var ends = Ends { slots: list.map(end => end.slot), list }
  ends.rebuild_filter()
  ends
}

// Adds an end whose slot is at least as great as the others.
pub fn Ends.push(edit self, take end: End<Value>) {
  slot = end.slot
  @list.push(end)
  @slots.push(slot)
  if @list.size > @filter.size * 2 { @rebuild_filter() } else { mark(edit @filter, slot) }
}

fn Ends.rebuild_filter(edit self) {
  @filter = if @list.is_empty() { [] } else { List.filled(1 << (@list.size / 2).bit_width(), 0) }
  for slot in @slots { mark(edit @filter, slot) }
}

inline fn mark(edit filter: [u64], slot: Slot) {
  filter[word_in(filter, slot)] |= bitmap.bit_of(slot)
}

// A filter's size is a power of two.
inline fn word_in(filter: [u64], slot: Slot) -> Int { bitmap.word_of(slot) & (filter.size - 1) }

// The slots whose range has an end here that leaves the value out, in ascending order. That's never
// both ends of one range.
pub fn Ends.misses(self, value: Value) -> List<Slot> {
  var slots = List.filled(@list.size, u32(0)), size = 0
  for end in @list {
    slots[size] = end.slot
    size += Int(not end.allows(value))
  }

  slots.truncate(size)
  slots
}

// Drops the slots that `misses` would return, in time that follows the slots and not the ends.
pub fn Ends.drop_misses(self, value: Value, edit slots: List<Slot>) {
  if @list.is_empty() { return }

  slots.retain(slot => {
    (@filter[word_in(@filter, slot)] & bitmap.bit_of(slot)) == 0 or @allow(slot, value)
  })
}

fn Ends.allow(self, slot: Slot, value: Value) -> Bool {
  @of_slot(slot).all(end => end.allows(value))
}

pub fn Ends.has(self, slot: Slot, is_low: Bool) -> Bool {
  @of_slot(slot).any(end => end.is_low == is_low)
}

inline fn Ends.of_slot(self, slot: Slot) -> [End<Value>] {
  first = @slots.partition_point(other => other < slot)
  var last = first
  while @slots.get(last) == slot { last += 1 }
  @list[first..last]
}

// A cut that has at most half of the ends on each side of it.
pub fn Ends.median(self) -> Cut<Value> {
  var order = List.filled_by(@list.size, at => at)
  middle = order.size / 2
  sorted.select_nth(edit order, middle, (a, b) => @list[a].cut.precedes(@list[b].cut))
  @list[order[middle]].cut
}

pub fn Ends.renumber(edit self, moves: Renumbering) {
  self = Ends.of(@list.filter_map(end => End { ..end, slot: try moves.get(end.slot) }))
}
