// Finds the ranges that contain a value.
//
// The order is cut into windows, and each has a posting list of all the ranges that reach into it.
// So however many ranges a value is in, they come as one list. Most of them cover the whole window,
// and for the rest the window keeps the ends that fall inside it.
//
// A window with too many ends is split at their median. So a value that many ranges end at soon
// gets a cut, and those ends are then stored nowhere.
import ./ends { End, Ends }
import ./postings { Postings }
import ./range { Range }
import ./renumbering { Renumbering }
import ./slot { Slot }
import ./span { Cut }

const min_end_limit = 32

// The limit on a window's ends rises past that with the number of windows, since a split has to
// shift the later ones along.
const windows_per_end = 256

// A window's bitmap takes about as much memory as this share of the slots would as ends.
const slots_per_end = 128

// Windows are looked over for merging after this many postings each.
const postings_per_merge_pass = 64

pub type Windows<Value: Ordered + Copy + Owned> {
  // Window n lies between cuts n - 1 and n.
  cuts: List<Cut<Value>>,
  windows: List<Box<Window<Value>>>,
  postings_since_merge_pass: Int,
}

pub type Window<Value: Ordered + Copy + Owned> {
  pub readonly postings: Postings = Postings.of([]),
  pub readonly ends: Ends<Value> = Ends.of([]),
  // How many ranges end exactly at the cut below, and so would need an End if it weren't there.
  ends_on_cut: Int = 0,
}

pub fn Windows.new() -> Windows<Value> {
  Windows { cuts: [], windows: [Box.of(Window<Value> {})], postings_since_merge_pass: 0 }
}

pub inline fn Windows.around(self, value: Value) -> read Window<Value> {
  from self

  @windows[@count_below(value, false)]
}

// The number of cuts that are below a value. With includes_after, the one just after it counts too.
inline fn Windows.count_below(self, value: Value, includes_after: Bool) -> Int {
  var count = @cuts.partition_point(cut => cut.value < value)
  while @cuts.get(count) is some(cut) and cut.value == value {
    if cut.is_after and not includes_after { break }
    count += 1
  }

  count
}

// Adds the range of a rule whose slot is greater than all the others.
pub fn Windows.add(edit self, slot: Slot, range: Range<Value>) {
  low: Cut<Value>? = match range.low {
    :unbounded => none
    :inclusive(value) => Cut { value, is_after: false }
    :exclusive(value) => Cut { value, is_after: true }
  }

  high: Cut<Value>? = match range.high {
    :unbounded => none
    :inclusive(value) => Cut { value, is_after: true }
    :exclusive(value) => Cut { value, is_after: false }
  }

  if low is some(start) and high is some(end) and not start.precedes(end) { return }

  first = if low is some(cut) { @add_end(slot, cut, true) } else { 0 }
  last = if high is some(cut) { @add_end(slot, cut, false) } else { @cuts.size }
  for edit window in @windows[first..last + 1] { window.postings.push(slot) }

  // The later window goes first, since a split moves those after it.
  if @is_crowded(last, slot) { @split(last) }
  if @is_crowded(first, slot) { @split(first) }

  @postings_since_merge_pass += last + 1 - first
  if @postings_since_merge_pass > postings_per_merge_pass * @windows.size { @merge_pass(slot) }
}

// Records one end of a range, and returns the window that the range starts or stops in.
inline fn Windows.add_end(edit self, slot: Slot, cut: Cut<Value>, is_low: Bool) -> Int {
  at = @count_below(cut.value, cut.is_after)
  if at > 0 and @cuts[at - 1] == cut {
    @windows[at].ends_on_cut += 1
    return if is_low { at } else { at - 1 }
  }

  @windows[at].ends.push(End { cut, slot, is_low })
  at
}

// How many ends a window with this many postings may have. At least half of a large window's ranges
// cover it, so a query's misses there never outnumber its hits.
inline fn Windows.end_limit(self, posting_count: Int, slot_count: Int) -> Int {
  least = max(min_end_limit, @windows.size / windows_per_end)
  max(least, min(posting_count / 2, slot_count / slots_per_end))
}

inline fn Windows.is_crowded(self, at: Int, slot_count: Int) -> Bool {
  window = @windows[at]
  window.ends.list.size > @end_limit(window.postings.size, slot_count)
}

fn Windows.split(edit self, at: Int) {
  window = @windows[at]
  cut = window.ends.median()
  var ends_below = List<End<Value>>(), ends_above = List<End<Value>>()
  var only_below = List<Slot>(), only_above = List<Slot>()
  for end in window.ends.list {
    is_below = end.cut.precedes(cut)
    is_above = cut.precedes(end.cut)
    if is_below { ends_below.push(end) }
    if is_above { ends_above.push(end) }
    if end.is_low and not is_below { only_above.push(end.slot) }
    if not end.is_low and not is_above { only_below.push(end.slot) }
  }

  above = Window {
    postings: window.postings.without(only_below),
    ends_on_cut: window.ends.list.size - ends_below.size - ends_above.size,
    ends: Ends.of(ends_above),
  }

  below = Window {
    postings: window.postings.without(only_above),
    ends_on_cut: window.ends_on_cut,
    ends: Ends.of(ends_below),
  }

  @windows[at] = Box.of(below)
  @windows.insert(at + 1, Box.of(above))
  @cuts.insert(at, cut)
}

// Merges neighbors that have few ends for their size. Otherwise, wide ranges that came after many
// narrow ones would each be posted in a great many windows.
fn Windows.merge_pass(edit self, slot_count: Int) {
  @postings_since_merge_pass = 0
  var kept = 0
  for at in 1..@windows.size {
    below = @windows[kept]
    above = @windows[at]
    end_count = below.ends.list.size + above.ends_on_cut + above.ends.list.size
    if end_count * 2 <= @end_limit(max(below.postings.size, above.postings.size), slot_count) {
      @windows[kept] = Box.of(below.merged(@cuts[at - 1], above))
    } else {
      @cuts.swap(kept, at - 1)
      kept += 1
      @windows.swap(kept, at)
    }
  }

  @cuts.truncate(kept)
  @windows.truncate(kept + 1)
}

fn Window.merged(self, cut: Cut<Value>, above: Window<Value>) -> Window<Value> {
  var list = @ends.list + above.ends.list
  only_above = above.postings.minus(@postings)
  for slot in @postings.minus(above.postings) {
    if not @ends.has(slot, false) { list.push(End { cut, slot, is_low: false }) }
  }

  for slot in only_above {
    if not above.ends.has(slot, true) { list.push(End { cut, slot, is_low: true }) }
  }

  list.sort_by_int(end => end.slot)
  Window { postings: @postings.plus(only_above), ends: Ends.of(list), ends_on_cut: @ends_on_cut }
}

// A range that's in just one of two neighbors either ends inside that one or on the cut.
fn Window.count_ends_on_cut(self, above: Window<Value>) -> Int {
  stopping = @postings.minus(above.postings).size
  starting = above.postings.size - (@postings.size - stopping)
  stopping
    - @ends.list.count(end => not end.is_low)
    + starting
    - above.ends.list.count(end => end.is_low)
}

pub fn Windows.renumber(edit self, moves: Renumbering) {
  for edit window in @windows {
    window.postings.renumber(moves)
    window.ends.renumber(moves)
  }

  for at in 1..@windows.size {
    @windows[at].ends_on_cut = @windows[at - 1].count_ends_on_cut(@windows[at])
  }

  @merge_pass(moves.size)
  var at = 0
  while at < @windows.size {
    if @is_crowded(at, moves.size) { @split(at) } else { at += 1 }
  }
}
