// Finds the ranges that contain a value.
//
// The order is cut into windows, and each has a posting list of all the ranges that reach into it.
// So however many ranges a value is in, they come as one list. Most of them cover the whole window,
// and for the rest the window keeps the ends that fall inside it.
//
// A window with too many ends is split at their median. So a value that many ranges end at soon
// gets a cut, and those ends are then stored nowhere.
import ./ends { End }
import ./renumbering { Renumbering }
import ./slot { Slot, no_slot }
import ./range { Cut, Range }
import ./window {
  Ranges, Window, are_proper, extended, finds_ranges, moved, new_end, range_of, takes_range,
}

const min_end_limit = 32

// The limit on a window's ends rises past that with the number of windows, since a split has to
// shift the later ones along.
const windows_per_end = 256

// A window's bitmap takes about as much memory as this share of the slots would as ends.
const slots_per_end = 128

// Windows are looked over for merging after this many postings each.
const postings_per_merge_pass = 64

pub type Windows<Value: Ordered + Copy + Owned> {
  // Window n lies between cuts n - 1 and n.
  cuts: List<Cut<Value>>,
  windows: List<Box<Window<Value>>>,
  postings_since_merge_pass: Size,
  ranges: Ranges<Value>,
}
  claim @windows.size == @cuts.size + 1 and cuts_rise(@cuts)
  claim are_proper(@ranges)
  claim every at in 0..@windows.size { @windows[at].fits(area_of(@cuts, at), @ranges) }
  claim every window in @windows { has_small_count(window, @ranges.size) }

internal fn Windows.new() -> Windows<Value> {
  claim result.is_below(0)

  Windows {
    cuts: [],
    windows: [Box.of(Window<Value> {})],
    postings_since_merge_pass: 0,
    ranges: proof_only([]),
  }
}

internal inline fn Windows.around(self, value: Value) -> read Window<Value> {
  from self
  claim every limit: Slot {
    if @is_below(limit) { result.postings.is_below(limit) }
  }

  claim every slot: Slot { result.hits(slot, value) == @allows(slot, value) }
  claim every slot: Slot {
    if result.postings.has(slot) or result.ends.rules_out(slot, value) { @has(slot) }
  }

  at = count_below(@cuts, value, false)

  // The value is in this window's area, so a range that contains it has to reach into the window.
  proof finds_ranges(@windows[at], area_of(@cuts, at), @ranges, value)
  @windows[at]
}

// The number of cuts that are below a value. With includes_after, the one just after it counts too.
inline fn count_below<Value: Ordered + Copy + Owned>(
  cuts: [Cut<Value>],
  value: Value,
  includes_after: Bool,
) -> Int {
  proved require cuts_rise(cuts)
  claim 0 <= result <= cuts.size
  claim every at, cut in cuts {
    (at < result) == (cut.is_below(value) or (includes_after and cut.value == value))
  }

  var count = cuts.partition_point(cut => cut.value < value)
  while cuts.get(count) is some(cut) and cut.value == value {
    decreases cuts.size - count

    if cut.is_after and not includes_after { break }
    count += 1
  }

  count
}

// Adds the range of an alternative whose slot is greater than all the others.
internal fn Windows.add(edit self, slot: Slot, range: Range<Value>) {
  proved require slot != no_slot and @is_below(slot)
  claim never panics
  claim terminates
  claim @is_below(slot + 1)
  claim every other: Slot { other == slot or @has(other) == (old self).has(other) }
  claim every other: Slot {
    every value: Value {
      @allows(other, value)
        == if other == slot { range.contains(value) } else { (old self).allows(other, value) }
    }
  }

  if range.is_empty() { return }

  (first, last) = @post(slot, range)

  // The later window goes first, since a split moves those after it.
  if @is_crowded(last, slot) { @split(last) }
  if @is_crowded(first, slot) { @split(first) }

  posted = @postings_since_merge_pass + last + 1 - first
  if posted > postings_per_merge_pass * @windows.size {
    @merge_pass(slot)
  } else {
    @postings_since_merge_pass = posted
  }
}

// Posts a range in the windows that it reaches into, and returns the first and the last of those.
inline fn Windows.post(edit self, slot: Slot, range: Range<Value>) -> (Int, Int) {
  proved require slot != no_slot and @is_below(slot) and not range.is_empty()
  claim 0 <= result.0 <= result.1 < @windows.size
  claim identical(@ranges, extended(old @ranges, slot, range))

  prove every at in 0..@windows.size {
    @windows[at].postings.is_below(slot) and every end in @windows[at].ends.list { end.slot < slot }
  }

  first = add_end(@cuts, edit @windows, slot, range.low, is_low: true)
  last = add_end(@cuts, edit @windows, slot, range.high, is_low: false)
  post_in(edit @windows[first..last + 1], slot)

  prove every at in 0..@windows.size {
    @windows[at].fits(area_of(@cuts, at), extended(@ranges, slot, range))
  } by {
    takes_range((old @windows)[at], @windows[at], area_of(@cuts, at), @ranges, slot, range)
  }

  @ranges = proof_only(extended(@ranges, slot, range))
  (first, last)
}

inline fn post_in<Value: Ordered + Copy + Owned>(edit windows: [Box<Window<Value>>], slot: Slot) {
  proved require slot != no_slot and every window in windows { window.postings.is_below(slot) }
  claim every at in 0..windows.size { is_posted(windows[at], (old windows)[at], slot) }

  for edit window in windows { window.postings.push(slot) }
}

// Records one end of a range, and returns the window that the range starts or stops in.
inline fn add_end<Value: Ordered + Copy + Owned>(
  cuts: [Cut<Value>],
  edit windows: [Box<Window<Value>>],
  slot: Slot,
  end: Cut<Value>?,
  is_low: Bool,
) -> Int {
  proved require windows.size == cuts.size + 1 and cuts_rise(cuts)
  proved require every window in windows {
    every other in window.ends.list { other.slot <= slot }
  }

  proved require every window in windows { window.ends_on_cut < Int.max_value() }
  claim 0 <= result < windows.size
  claim every at in 0..windows.size {
    0 <= windows[at].ends_on_cut - (old windows)[at].ends_on_cut <= 1
  }

  claim every at, cut in cuts {
    (at < result)
      == if end is some(given) {
        if is_low { not given.precedes(cut) } else { cut.precedes(given) }
      } else {
        not is_low
      }
  }

  claim every at in 0..windows.size {
    identical(windows[at].postings, (old windows)[at].postings)
      and identical(
        windows[at].ends.list,
        (old windows)[at].ends.list + new_end(area_of(cuts, at), slot, end, is_low),
      )
  }

  cut = end else return if is_low { 0 } else { cuts.size }
  at = count_below(cuts, cut.value, cut.is_after)
  if at > 0 and cuts[at - 1] == cut {
    windows[at].ends_on_cut += 1
    return if is_low { at } else { at - 1 }
  }

  windows[at].ends.push(End { cut, slot, is_low })
  at
}

// How many ends a window with this many postings may have. At least half of a large window's ranges
// cover it, so a query's misses there never outnumber its hits.
inline fn end_limit(posting_count: Int, window_count: Int, slot_count: Int) -> Int {
  least = max(min_end_limit, window_count / windows_per_end)
  max(least, min(posting_count / 2, slot_count / slots_per_end))
}

inline fn Windows.is_crowded(self, at: Int, slot_count: Int) -> Bool {
  window = @windows[at]
  window.ends.list.size > end_limit(window.postings.size, @windows.size, slot_count)
}

fn Windows.split(edit self, at: Int) {
  proved require 0 <= at < @windows.size and @windows[at].ends.list.size > 0
  claim never panics
  claim terminates
  claim identical(@ranges, old @ranges) and @windows.size == old @windows.size + 1
  claim @end_count() < (old self).end_count()

  cut = @windows[at].ends.median()
  (below, above) = @windows[at].split(cut, proof_only(area_of(@cuts, at)), @ranges)
  @windows[at] = Box.of(below)
  @windows.insert(at + 1, Box.of(above))
  proof falls_in_place(@cuts, at, cut)
  @cuts.insert(at, cut)
}

// Merges neighbors that have few ends for their size. Otherwise, wide ranges that came after many
// narrow ones would each be posted in a great many windows.
fn Windows.merge_pass(edit self, slot_count: Int) {
  claim never panics
  claim terminates
  claim identical(@ranges, old @ranges)

  @postings_since_merge_pass = 0
  var kept = 0
  for at in 1..@windows.size {
    invariant 0 <= kept < at and @windows.size == old @windows.size and @cuts.size == old @cuts.size
    invariant every rest in at..@windows.size { identical(@windows[rest], (old @windows)[rest]) }
    invariant every rest in at - 1..@cuts.size { identical(@cuts[rest], (old @cuts)[rest]) }
    invariant cuts_rise(@cuts[..kept])
    invariant every done in 0..kept { at > @cuts.size or @cuts[done].precedes(@cuts[at - 1]) }
    invariant every done in 0..kept { @windows[done].fits(area_of(@cuts, done), @ranges) }
    invariant @windows[kept].fits(
      Range { low: @cuts.get(kept - 1), high: @cuts.get(at - 1) },
      @ranges,
    )

    below = @windows[kept]
    above = @windows[at]
    end_count = below.ends.list.size + above.ends_on_cut + above.ends.list.size
    posting_count = max(below.postings.size, above.postings.size)
    if end_count * 2 <= end_limit(posting_count, @windows.size, slot_count) {
      spec area = Range { low: @cuts.get(kept - 1), high: @cuts.get(at) }
      @windows[kept] = Box.of(below.merged(@cuts[at - 1], above, proof_only(area), @ranges))
    } else {
      @cuts.swap(kept, at - 1)
      kept += 1
      @windows.swap(kept, at)
    }
  }

  @cuts.truncate(kept)
  @windows.truncate(kept + 1)
}

internal fn Windows.renumber(edit self, moves: Renumbering) {
  proved require moves.size <= no_slot
  claim never panics
  claim terminates
  claim @is_below(moves.size)
  claim every slot: Slot {
    @has(slot) == (slot < moves.size and (old self).has(moves.sources[slot]))
  }

  claim every slot: Slot {
    every value: Value {
      @allows(slot, value) == (slot < moves.size and (old self).allows(moves.sources[slot], value))
    }
  }

  @move_slots(moves)
  @merge_pass(moves.size)
  var at = 0
  while at < @windows.size {
    decreases (@end_count(), @windows.size - at)

    if @is_crowded(at, moves.size) { @split(at) } else { at += 1 }
  }
}

fn Windows.move_slots(edit self, moves: Renumbering) {
  proved require moves.size <= no_slot
  claim identical(@ranges, moved(old @ranges, moves))

  for at in 0..@windows.size {
    // The windows so far fit the ranges' new slots, and the rest still fit their old ones.
    invariant every done in 0..at {
      @windows[done].fits(area_of(@cuts, done), moved(@ranges, moves))
    }

    @windows[at].renumber(moves, proof_only(area_of(@cuts, at)), @ranges)
    @windows[at].ends_on_cut = if at == 0 {
      0
    } else {
      @windows[at - 1].count_ends_on_cut(@windows[at])
    }
  }

  @ranges = proof_only(moved(@ranges, moves))
}

// The claims above are written in terms of these definitions.

// Whether an alternative has a range here.
internal spec fn Windows.has(self, slot: Slot) -> Bool { range_of(@ranges, slot) is not none }

internal spec fn Windows.allows(self, slot: Slot, value: Value) -> Bool {
  range_of(@ranges, slot) is some(range) and range.contains(value)
}

internal spec fn Windows.is_below(self, limit: Int) -> Bool { @ranges.size <= limit }

spec fn Windows.end_count(self) -> Int { @windows.sum(window => window.ends.list.size) }

spec fn area_of<Value: Ordered + Copy + Owned>(cuts: [Cut<Value>], at: Int) -> Range<Value> {
  Range { low: cuts.get(at - 1), high: cuts.get(at) }
}

// Whether the count of ends on a cut is far from overflowing. Each new range adds two at most.
spec fn has_small_count<Value: Ordered + Copy + Owned>(
  window: Window<Value>,
  slot_count: Int,
) -> Bool {
  -(1 << 50) <= window.ends_on_cut <= (1 << 50) + 2 * slot_count
}

spec fn cuts_rise<Value: Ordered + Copy + Owned>(cuts: [Cut<Value>]) -> Bool {
  every j in 0..cuts.size {
    every i in 0..j { cuts[i].precedes(cuts[j]) }
  }
}

spec fn is_posted<Value: Ordered + Copy + Owned>(
  after: Window<Value>,
  before: Window<Value>,
  slot: Slot,
) -> Bool {
  after.postings.is_below(slot + 1)
    and identical(after.ends, before.ends)
    and after.ends_on_cut == before.ends_on_cut
    and every other: Slot {
      after.postings.has(other) == (other == slot or before.postings.has(other))
    }
}

// A cut inside a window is above all the cuts before it, and below all the rest. If the values are
// lists, the prover doesn't find that by itself in `split`.
proof fn falls_in_place<Value: Ordered + Copy + Owned>(
  cuts: [Cut<Value>],
  at: Int,
  cut: Cut<Value>,
) {
  require cuts_rise(cuts), 0 <= at <= cuts.size, area_of(cuts, at).surrounds(cut)
  claim every i in 0..at { cuts[i].precedes(cut) }
  claim every i in at..cuts.size { cut.precedes(cuts[i]) }
}
