// Looks up an item's values one field at a time, and keeps what they hit.
import ./ends { Ends }
import ./field_index { FieldIndex }
import ./hits { Hits, in_bitmaps }
import ./kinds { KindsOf }
import ./postings { sorted_minus }
import ./slot { Slot }
import ./window { Window }

// About this many slots of an answer can be checked in the time that it takes to set one miss
// aside.
const slots_checked_per_end = 16

pub data Query<Value: Key + Ordered + Copy + Owned> {
  hits: Hits,
  near_misses: List<NearMisses<Value>>,
}

// A value, and the ends of the ranges that were counted as hits but may miss it.
pub type NearMisses<Value: Ordered + Copy + Owned> { value: Value, ends: read Ends<Value> }

internal inline fn Query.new() -> Query<Value> { Query { hits: Hits.new(), near_misses: [] } }

// Each alternative that the value satisfies gets one hit. Any other gets none, or else is ruled
// out.
internal inline fn Query.look_up<Value: Key + Ordered + Copy + Owned, Kinds: KindsOf<Value>>(
  edit self,
  index: FieldIndex<Value, Kinds>,
  value: Value,
) {
  from index
  claim every slot: Slot {
    @takes_in(slot, old self, not index.lacks(slot), index.allows(slot, value))
  }

  claim every limit: Slot {
    if (old @hits).is_below(limit) and index.is_below(limit) { @hits.is_below(limit) }
  }

  if index.posting_list(value) is some(postings) { @hits.add(postings) }
  if index.present_list() is some(postings) { @hits.add(postings) }
  if index.window(value) is some(window) { @add_window(window, value) }
}

inline fn Query.add_window(edit self, window: Window<Value>, value: Value) {
  from window
  claim every slot: Slot {
    @takes_in(
      slot,
      old self,
      window.postings.has(slot) or window.ends.rules_out(slot, value),
      window.hits(slot, value),
    )
  }

  claim every limit: Slot {
    if (old @hits).is_below(limit) and window.postings.is_below(limit) { @hits.is_below(limit) }
  }

  if window.ends.list.is_empty() {
    @hits.add(window.postings)
  } else if window.postings.form is :sorted(slots) {
    @hits.add_picked(sorted_minus(slots, window.ends.misses(value)))
  } else {
    // Few of a bitmap's alternatives will be complete, so it's quicker to check just those later.
    @hits.add(window.postings)
    @near_misses.push(NearMisses { value, ends: window.ends })
  }
}

// A pass over a long answer for each of many fields would take far longer than the counting did. So
// the fields that have few ends share one pass.
internal fn Query.drop_near_misses(self, edit slots: List<Slot>) {
  claim every slot: Slot {
    slots.count_of(slot) == if @rules_out(slot) { 0 } else { (old slots).count_of(slot) }
  }

  var missed = Set<Slot>()
  for at, near in @near_misses {
    invariant every slot: Slot {
      if is_ruled_out(@near_misses[..at], slot) {
        missed.has(slot) or slots.count_of(slot) == 0
      } else {
        not missed.has(slot) and slots.count_of(slot) == (old slots).count_of(slot)
      }
    }

    if near.ends.list.size * slots_checked_per_end < slots.size {
      missed.extend(near.ends.misses(near.value))
    } else {
      near.ends.drop_misses(near.value, edit slots)
    }
  }

  if not missed.is_empty() { slots.retain(slot => not missed.has(slot)) }
}

// The claims above are written in terms of these definitions.

internal spec fn Query.rules_out(self, slot: Slot) -> Bool { is_ruled_out(@near_misses, slot) }

spec fn is_ruled_out<Value: Ordered + Copy + Owned>(
  near_misses: [NearMisses<Value>],
  slot: Slot,
) -> Bool {
  any near in near_misses { near.ends.rules_out(slot, near.value) }
}

// How looking up one more field changes what's known of an alternative, which may have a constraint
// on that field, and may be satisfied by its value.
internal spec fn Query.takes_in(
  self,
  slot: Slot,
  earlier: Query<Value>,
  is_named: Bool,
  is_met: Bool,
) -> Bool {
  gained = @hits.count(slot) - earlier.hits.count(slot)
  @gains_one_at_most(slot, earlier, is_named)
    and if is_met or not is_named {
      gained == Int(is_met) and @rules_out(slot) == earlier.rules_out(slot)
    } else {
      @rules_out(slot) or (gained == 0 and not earlier.rules_out(slot))
    }
}

// The part of that which holds whatever the value is.
internal spec fn Query.gains_one_at_most(
  self,
  slot: Slot,
  earlier: Query<Value>,
  is_named: Bool,
) -> Bool {
  gained = @hits.count(slot) - earlier.hits.count(slot)
  gained_in_bitmaps = in_bitmaps(@hits.bitmaps, slot) - in_bitmaps(earlier.hits.bitmaps, slot)
  0 <= gained_in_bitmaps <= gained <= Int(is_named)
    and gained_in_bitmaps <= @hits.bitmaps.size - earlier.hits.bitmaps.size
}
