// One stretch of the order, with the ranges that reach into it.
import ./ends { End, Ends, are_distinct, are_moved, has_end }
import ./postings { Postings }
import ./renumbering { Renumbering }
import ./slot { Slot, no_slot, rises }
import ./range { Cut, Range }

part proofs/window

pub data Window<Value: Ordered + Copy + Owned> {
  postings: Postings = Postings.of([]),
  ends: Ends<Value> = Ends.of([]),
  // How many ranges end exactly at the cut below, and so would need an End if it weren't there.
  // This only decides when windows are merged.
  ends_on_cut: Int = 0,
}

// The range of each slot, for proofs. A slot with an empty range has none.
pub type Ranges<Value: Ordered + Copy + Owned> = ProofOnly<List<Range<Value>?>>

// Returns the windows below a cut and above it.
internal fn Window.split(
  self,
  cut: Cut<Value>,
  area: ProofOnly<Range<Value>>,
  ranges: Ranges<Value>,
) -> (Window<Value>, Window<Value>) {
  proved require are_proper(ranges) and @fits(area, ranges) and area.surrounds(cut)
  claim result.0.fits(Range { low: area.low, high: cut }, ranges)
  claim result.1.fits(Range { low: cut, high: area.high }, ranges)
  claim result.0.ends_on_cut == @ends_on_cut and 0 <= result.1.ends_on_cut <= @ends.list.size
  claim if any end in @ends.list { end.cut == cut } {
    result.0.ends.list.size + result.1.ends.list.size < @ends.list.size
  }

  below = @side(cut, area, ranges, is_above: false)
  above = @side(cut, area, ranges, is_above: true)
  ends_on_cut = @ends.list.size - below.ends.list.size - above.ends.list.size
  (Window { ..below, ends_on_cut: @ends_on_cut }, Window { ..above, ends_on_cut })
}

// The part of the window that's on one side of a cut.
fn Window.side(
  self,
  cut: Cut<Value>,
  area: ProofOnly<Range<Value>>,
  ranges: Ranges<Value>,
  is_above: Bool,
) -> Window<Value> {
  proved require are_proper(ranges) and @fits(area, ranges) and area.surrounds(cut)
  claim result.fits(area.side(cut, is_above), ranges)
  claim result.ends.list.size == @ends.list.count(end => is_on_side(end, cut, is_above))

  // A range is left behind if it stops short of this side.
  var ends = List<End<Value>>(), left_behind = List<Slot>()
  for at, end in @ends.list {
    invariant identical(ends, @ends.list[..at].filter(end => is_on_side(end, cut, is_above)))
    invariant rises(left_behind)
    invariant every slot: Slot {
      left_behind.has(slot) == stops_short(@ends.list[..at], slot, cut, is_above)
    }

    if is_on_side(end, cut, is_above) {
      ends.push(end)
    } else if end.is_low != is_above {
      prove every earlier in @ends.list[..at] {
        earlier.is_low != end.is_low or earlier.slot < end.slot
      }

      left_behind.push(end.slot)
    }
  }

  proof {
    keeps_side_ends(@ends.list, area, ranges, cut, is_above)
    keeps_side_ranges(self, area, ranges, cut, is_above)
  }

  Window { postings: @postings.without(left_behind), ends: Ends.of(ends) }
}

inline fn is_on_side<Value: Ordered + Copy + Owned>(
  end: End<Value>,
  cut: Cut<Value>,
  is_above: Bool,
) -> Bool {
  if is_above { cut.precedes(end.cut) } else { end.cut.precedes(cut) }
}

internal fn Window.merged(
  self,
  cut: Cut<Value>,
  above: Window<Value>,
  area: ProofOnly<Range<Value>>,
  ranges: Ranges<Value>,
) -> Window<Value> {
  proved require are_proper(ranges) and area.surrounds(cut)
  proved require @fits(Range { low: area.low, high: cut }, ranges)
  proved require above.fits(Range { low: cut, high: area.high }, ranges)
  claim result.fits(area, ranges) and result.ends_on_cut == @ends_on_cut

  only_above = above.postings.minus(@postings)
  stopping = @ends_at(cut, @postings.minus(above.postings), is_low: false)
  starting = above.ends_at(cut, only_above, is_low: true)
  prove every slot: Slot {
    has_end(stopping, slot, false) == (end_of(ranges, slot, false) == cut)
  }

  prove every slot: Slot {
    has_end(starting, slot, true) == (end_of(ranges, slot, true) == cut)
  }

  var list = @ends.list + above.ends.list + stopping + starting
  prove are_ends_in(list, area, ranges)
  spec unsorted = list
  list.sort_by_int(end => end.slot)
  proof {
    any_order_will_do(list, unsorted, area, ranges)
    reaches_a_side(area, ranges, cut)
  }

  Window { postings: @postings.plus(only_above), ends: Ends.of(list), ends_on_cut: @ends_on_cut }
}

// Ends on a cut, for those of these slots that don't end inside the window.
fn Window.ends_at(self, cut: Cut<Value>, slots: [Slot], is_low: Bool) -> List<End<Value>> {
  proved require rises(slots)
  claim are_distinct(result) and every end in result { end.cut == cut and end.is_low == is_low }
  claim every slot: Slot {
    has_end(result, slot, is_low) == (slots.has(slot) and not has_end(@ends.list, slot, is_low))
  }

  var ends = List<End<Value>>()
  for slot in slots {
    if not @ends.has(slot, is_low) { ends.push(End { cut, slot, is_low }) }
  }

  ends
}

// A range that's in just one of two neighbors either ends inside that one or on the cut.
internal fn Window.count_ends_on_cut(self, above: Window<Value>) -> Int {
  claim -(1 << 50) <= result <= 1 << 50

  stopping = @postings.minus(above.postings).size
  starting = above.postings.size - (@postings.size - stopping)
  stopping
    - @ends.list.count(end => not end.is_low)
    + starting
    - above.ends.list.count(end => end.is_low)
}

internal fn Window.renumber(
  edit self,
  moves: Renumbering,
  area: ProofOnly<Range<Value>>,
  ranges: Ranges<Value>,
) {
  proved require @fits(area, ranges)
  claim @fits(area, moved(ranges, moves))

  @postings.renumber(moves)
  @ends.renumber(moves)
}

// The claims above are written in terms of these definitions.

// Whether the window has just the ranges that reach into an area, and just their ends inside it.
internal spec fn Window.fits(self, area: Range<Value>, ranges: [Range<Value>?]) -> Bool {
  opaque

  @postings.is_below(ranges.size)
    and are_ends_in(@ends.list, area, ranges)
    and every slot: Slot { @postings.has(slot) == reaches(ranges, slot, area) }
}

spec fn reaches<Value: Ordered + Copy + Owned>(
  ranges: [Range<Value>?],
  slot: Slot,
  area: Range<Value>,
) -> Bool {
  range_of(ranges, slot) is some(range) and range.overlaps(area)
}

spec fn are_ends_in<Value: Ordered + Copy + Owned>(
  ends: [End<Value>],
  area: Range<Value>,
  ranges: [Range<Value>?],
) -> Bool {
  are_distinct(ends)
    and (every end in ends {
      end_of(ranges, end.slot, end.is_low) == end.cut and area.surrounds(end.cut)
    })
    and (every slot: Slot {
      if end_of(ranges, slot, true) is some(cut) and area.surrounds(cut) {
        has_end(ends, slot, true)
      }
    })
    and (every slot: Slot {
      if end_of(ranges, slot, false) is some(cut) and area.surrounds(cut) {
        has_end(ends, slot, false)
      }
    })
}

internal spec fn range_of<Value: Ordered + Copy + Owned>(
  ranges: [Range<Value>?],
  slot: Slot,
) -> Range<Value>? {
  if slot < ranges.size { ranges[slot] } else { none }
}

spec fn end_of<Value: Ordered + Copy + Owned>(
  ranges: [Range<Value>?],
  slot: Slot,
  is_low: Bool,
) -> Cut<Value>? {
  if range_of(ranges, slot) is some(range) { range.end(is_low) } else { none }
}

internal spec fn are_proper<Value: Ordered + Copy + Owned>(ranges: [Range<Value>?]) -> Bool {
  ranges.size <= no_slot and every slot: Slot {
    if range_of(ranges, slot) is some(range) { not range.is_empty() }
  }
}

internal spec fn moved<Value: Ordered + Copy + Owned>(
  ranges: [Range<Value>?],
  moves: Renumbering,
) -> [Range<Value>?] {
  opaque

  claim result.size == moves.size
  claim every slot in 0..moves.size {
    identical(result[slot], range_of(ranges, moves.sources[slot]))
  }

  moves.sources.map(slot => range_of(ranges, slot))
}

internal spec fn Window.hits(self, slot: Slot, value: Value) -> Bool {
  @postings.has(slot) and not @ends.rules_out(slot, value)
}

// The End that a window needs for one end of a new range, if any.
internal spec fn new_end<Value: Ordered + Copy + Owned>(
  area: Range<Value>,
  slot: Slot,
  cut: Cut<Value>?,
  is_low: Bool,
) -> [End<Value>] {
  if cut is some(inside) and area.surrounds(inside) {
    [End { cut: inside, slot, is_low }]
  } else {
    []
  }
}

internal spec fn extended<Value: Ordered + Copy + Owned>(
  ranges: [Range<Value>?],
  slot: Slot,
  range: Range<Value>,
) -> [Range<Value>?] {
  opaque

  claim result.size == slot + 1 and identical(range_of(result, slot), range)
  claim every other: Slot {
    if other < slot { identical(range_of(result, other), range_of(ranges, other)) }
  }

  range_list(0, slot + 1)
    .map(other => if other == slot { range } else { range_of(ranges, u32(other)) })
}
