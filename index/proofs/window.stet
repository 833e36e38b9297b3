// Why a window stays true to its ranges as it's split, merged, renumbered and added to.
part of window

spec fn stops_short<Value: Ordered + Copy + Owned>(
  ends: [End<Value>],
  slot: Slot,
  cut: Cut<Value>,
  is_above: Bool,
) -> Bool {
  any end in ends {
    end.slot == slot and end.is_low != is_above and not is_on_side(end, cut, is_above)
  }
}

proof fn keeps_side_ends<Value: Ordered + Copy + Owned>(
  ends: [End<Value>],
  area: Range<Value>,
  ranges: [Range<Value>?],
  cut: Cut<Value>,
  is_above: Bool,
) {
  require are_ends_in(ends, area, ranges), area.surrounds(cut)
  claim are_ends_in(
    ends.filter(end => is_on_side(end, cut, is_above)),
    area.side(cut, is_above),
    ranges,
  )
}

proof fn keeps_side_ranges<Value: Ordered + Copy + Owned>(
  window: Window<Value>,
  area: Range<Value>,
  ranges: [Range<Value>?],
  cut: Cut<Value>,
  is_above: Bool,
) {
  require are_proper(ranges), window.fits(area, ranges), area.surrounds(cut)
  claim every slot: Slot {
    if stops_short(window.ends.list, slot, cut, is_above) { window.postings.has(slot) }
  }

  claim every slot: Slot {
    reaches(ranges, slot, area.side(cut, is_above))
      == (window.postings.has(slot) and not stops_short(window.ends.list, slot, cut, is_above))
  }
}

// A range reaches into an area just if it reaches into one side of a cut there. If the values
// are lists, the prover doesn't find that by itself in `merged`.
proof fn reaches_a_side<Value: Ordered + Copy + Owned>(
  area: Range<Value>,
  ranges: [Range<Value>?],
  cut: Cut<Value>,
) {
  require are_proper(ranges), area.surrounds(cut)
  claim every slot: Slot {
    reaches(ranges, slot, area)
      == (reaches(ranges, slot, Range { low: area.low, high: cut })
        or reaches(ranges, slot, Range { low: cut, high: area.high }))
  }
}

proof fn any_order_will_do<Value: Ordered + Copy + Owned>(
  ends: [End<Value>],
  others: [End<Value>],
  area: Range<Value>,
  ranges: [Range<Value>?],
) {
  require is_permutation(ends, others), are_ends_in(others, area, ranges)
  claim are_ends_in(ends, area, ranges)
}

// A value in the window's area is in just those of its ranges that no end rules out.
internal proof fn finds_ranges<Value: Ordered + Copy + Owned>(
  window: Window<Value>,
  area: Range<Value>,
  ranges: [Range<Value>?],
  value: Value,
) {
  require are_proper(ranges), window.fits(area, ranges), area.contains(value)
  claim window.postings.is_below(ranges.size)
  claim every slot: Slot {
    window.hits(slot, value) == (range_of(ranges, slot) is some(range) and range.contains(value))
  }

  claim every slot: Slot {
    if window.postings.has(slot) or window.ends.rules_out(slot, value) {
      range_of(ranges, slot) is not none
    }
  }
}

// A new range is posted if it reaches into the window, and its ends are kept if they're inside.
internal proof fn takes_range<Value: Ordered + Copy + Owned>(
  before: Window<Value>,
  after: Window<Value>,
  area: Range<Value>,
  ranges: [Range<Value>?],
  slot: Slot,
  range: Range<Value>,
) {
  require ranges.size <= slot, before.fits(area, ranges), after.postings.is_below(slot + 1)
  require every other: Slot {
    after.postings.has(other)
      == (before.postings.has(other) or (other == slot and range.overlaps(area)))
  }

  require identical(
    after.ends.list,
    before.ends.list
      + new_end(area, slot, range.low, true)
      + new_end(area, slot, range.high, false),
  )
  claim after.fits(area, extended(ranges, slot, range))
}
