import random
import ./helpers { bitmap_of }

fn between(low: Int, high: Int) -> Range<Int> {
  Range { low: Cut.before(low), high: Cut.after(high) }
}

// Most ranges are short, so that windows differ. Some are empty, and some lack an end.
fn random_range(edit rng: random.Rng) -> Range<Int> {
  start = rng.below(50)
  end = start + rng.below(6) - 1
  var range = Range<Int> {
    low: if rng.below(2) == 0 { Cut.before(start) } else { Cut.after(start) },
    high: if rng.below(2) == 0 { Cut.after(end) } else { Cut.before(end) },
  }

  if rng.below(40) == 0 { range.low = none }
  if rng.below(40) == 0 { range.high = none }
  range
}

// This compares the ends for itself, as the windows and Range.contains share Cut.is_below.
fn holds(range: Range<Int>, value: Int) -> Bool {
  least = range.low.map(low => low.value + Int(low.is_after)) else Int.min_value()
  greatest = range.high.map(high => high.value - Int(not high.is_after)) else Int.max_value()
  least <= value <= greatest
}

fn windows_of(ranges: [Range<Int>]) -> Windows<Int> {
  var windows = Windows<Int>.new()
  for slot, range in ranges { windows.add(u32(slot), range) }
  windows
}

fn hits_at(windows: Windows<Int>, value: Int) -> List<Slot> {
  window = windows.around(value)
  var hits = window.postings.slots()
  window.ends.drop_misses(value, edit hits)
  hits
}

// Removes the ranges that aren't to be kept, from both the windows and the plain list.
fn retain(edit windows: Windows<Int>, edit ranges: List<Range<Int>>, is_kept: fn(Int) -> Bool) {
  kept = List.filled_by(ranges.size, slot => u32(slot)).filter(slot => is_kept(slot))
  windows.renumber(Renumbering.new(bitmap_of(kept, room_for: u32(ranges.size))))
  ranges = kept.map(slot => ranges[slot])
}

// Answers would be right without these, but slow.
fn expect_fast_shape(windows: Windows<Int>) {
  for at, window in windows.windows {
    expect window.ends.list.size <= max(min_end_limit, Int(window.postings.size) / 2)
    if at > 0 {
      expect window.ends_on_cut == windows.windows[at - 1].count_ends_on_cut(window)
    }
  }
}

fn expect_same_as_list(windows: Windows<Int>, ranges: [Range<Int>]) {
  expect_fast_shape(windows)
  slots = List.filled_by(ranges.size, slot => u32(slot))
  for value in -2..57 {
    expect hits_at(windows, value) == slots.filter(slot => holds(ranges[slot], value))
  }
}

test "no ranges means no hits" { expect hits_at(Windows.new(), 0) == [] }

test "windows find what a search of a list does" {
  var rng = random.new(u64(each(0..10)))
  ranges = List.filled_by(500, _ => random_range(edit rng))
  expect_same_as_list(windows_of(ranges), ranges)
}

type Order = rising | falling | inward | all_equal

test "windows stay small whatever order their ranges come in" {
  order = each(Order.all)
  ranges = List.filled_by(2000, n => {
    start = match order {
      :rising => n
      :falling => -n
      :inward => if n % 2 == 0 { n } else { 4000 - n }
      :all_equal => 0
    }

    between(start, start + 1)
  })

  expect_same_as_list(windows_of(ranges), ranges)
}

test "windows agree with a list as it grows, shrinks and grows again" {
  var rng = random.new(u64(each(0..5))), windows = Windows<Int>.new(), ranges = List<Range<Int>>()
  for kept_percent in [90, 50, 10, 100, 2, 70, 0] {
    for _ in 0..300 {
      range = random_range(edit rng)
      windows.add(u32(ranges.size), range)
      ranges.push(range)
    }

    expect_same_as_list(windows, ranges)
    retain(edit windows, edit ranges, _ => rng.below(100) < kept_percent)
    expect_same_as_list(windows, ranges)
  }

  expect windows.cuts == [] and windows.windows == Windows<Int>.new().windows
  expect windows.postings_since_merge_pass == 0
}

test "removing one of many equal ranges leaves the others" {
  var ranges = List.filled(200, between(1, 2)), windows = windows_of(ranges)
  retain(edit windows, edit ranges, slot => slot == 0 or slot == 199)
  expect hits_at(windows, 1) == [0, 1] and hits_at(windows, 3) == []
}

test "wide ranges merge the windows that narrow ones left" {
  var ranges = List.filled_by(10_000, n => between(n, n)), windows = windows_of(ranges)
  before = windows.windows.size
  for _ in 0..300 {
    windows.add(u32(ranges.size), Range {})
    ranges.push(Range {})
  }

  // The limit only rises this far in an index with many more alternatives.
  windows.merge_pass(1_000_000)
  expect windows.windows.size * 3 < before
  expect_same_as_list(windows, ranges)
}

test "ranges that each start below the last don't get a window for every few" {
  windows = windows_of(List.filled_by(20_000, n => Range<Int> { low: Cut.before(-n) }))

  // With no merging there would be over 1,100.
  expect windows.windows.size < 800
  expect hits_at(windows, -19_000).size == 1000
}
