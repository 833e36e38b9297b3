// Counts a query's hits for each alternative, to find the alternatives that got all that they need.
import ./bitmap
import ./hits { Hits, in_bitmaps, in_lists }
import ./sparse { count_sparse }
import ./planes {
  all_have_size, has_bounds, is_full, is_set, keeps_number, max_planes, number, number_from, spells,
  first_words, subtract_bitmap, subtract_each,
}
import ./renumbering { Renumbering }
import ./rows { count_rows, max_bitmaps_at_once }
import ./slot { Slot }

// With fewer sparse hits than this, it's never worth copying the planes.
const few_hits = 64

// How many hits each alternative needs. A slot with no alternative has a bit in every plane, which
// is more than any alternative needs, so it's never complete however many posting lists it's still
// in.
pub type Counter { planes: List<List<u64>> }
  claim 3 <= @planes.size <= max_planes
  claim bitmap.has_whole_rows(@planes[0]) and all_have_size(@planes, @planes[0].size)
  claim every slot: Slot { number(@planes, slot) > 0 }

internal fn Counter.new() -> Counter {
  claim every slot: Slot { not result.has(slot) }

  Counter { planes: [[], [], []] }
}

// Sets how many hits the alternative in a vacant slot needs.
internal fn Counter.add(edit self, slot: Slot, needed: Size) {
  proved require 0 < needed < (1 << max_planes) - 1 and not @has(slot)
  claim never panics
  claim terminates
  claim @has(slot) and @needs(slot) == needed and @room() >= max(slot + 1, (old self).room())
  claim every other: Slot { other == slot or @agrees_on(other, old self) }

  while @planes.size < (needed + 1).bit_width() {
    decreases max_planes - @planes.size
    invariant @room() == (old self).room() and every other: Slot { @agrees_on(other, old self) }

    @add_plane()
  }

  spec before = @planes
  for place, edit plane in @planes {
    invariant @planes.size == before.size
    invariant every rest in place..before.size { @planes[rest] == before[rest] }
    invariant every done in 0..place {
      @planes[done].size == max(before[0].size, bitmap.size_for(slot))
    }

    invariant every other: Slot {
      every done in 0..place {
        is_set(@planes[done], other)
          == if other == slot { has_bit(u64(needed), done) } else { is_set(before[done], other) }
      }
    }

    write(edit plane, slot, u64(needed >> place) & 1)
  }

  proof {
    spells(@planes, slot, needed, 0)
    has_bounds(@planes, slot, 0)
  }

  prove every other: Slot {
    other == slot or number(@planes, other) == number(before, other)
  } by {
    if other != slot { keeps_number(before, @planes, other, 0) }
  }
}

inline fn write(edit plane: List<u64>, slot: Slot, bit: u64) {
  proved require bit <= 1 and is_set(plane, slot)
  claim plane.size == max(old plane.size, bitmap.size_for(slot))
  claim every other: Slot {
    is_set(plane, other) == if other == slot { bit == 1 } else { is_set(old plane, other) }
  }

  plane.grow_to(bitmap.size_for(slot), u64.max_value())
  plane[bitmap.word_of(slot)] &= ~((bit ^ 1) << (slot & 63))
}

fn Counter.add_plane(edit self) {
  proved require @planes.size < max_planes
  claim @planes.size == old @planes.size + 1 and @room() == (old self).room()
  claim every slot: Slot { @agrees_on(slot, old self) }

  @planes.push(@vacant_slots())
  prove every slot: Slot {
    number(@planes, slot) >= number(old @planes, slot)
      and (is_full(old @planes, slot) or number(@planes, slot) == number(old @planes, slot))
  } by {
    keeps_number(old @planes, @planes, slot, 0)
  }
}

internal fn Counter.remove(edit self, slot: Slot) {
  proved require @has(slot)
  claim never panics
  claim terminates
  claim not @has(slot) and @needs(slot) > (old self).needs(slot) and @room() == (old self).room()
  claim every other: Slot { other == slot or @agrees_on(other, old self) }

  for place, edit plane in @planes {
    invariant @planes.size == old @planes.size and all_have_size(@planes, (old @planes)[0].size)
    invariant every other: Slot {
      every at in 0..@planes.size {
        is_set(@planes[at], other)
          == (is_set((old @planes)[at], other) or (other == slot and at < place))
      }
    }

    bitmap.set(edit plane, slot)
  }

  proof {
    has_bounds(@planes, slot, 0)
    has_bounds(old @planes, slot, 0)
  }

  prove every other: Slot {
    other == slot or number(@planes, other) == number(old @planes, other)
  } by {
    if other != slot { keeps_number(old @planes, @planes, other, 0) }
  }
}

fn Counter.vacant_slots(self) -> List<u64> {
  claim result.size == @planes[0].size
    and every slot: Slot { is_set(result, slot) == not @has(slot) }

  List.filled_by(@planes[0].size, at => @vacant_in_word(at))
}

inline fn Counter.vacant_in_word(self, at: Int) -> u64 {
  proved require 0 <= at < @planes[0].size
  claim every k in 0..64 {
    has_bit(result, k) == every plane in @planes { has_bit(plane[at], k) }
  }

  var word = u64.max_value()
  for plane in @planes { word &= plane[at] }

  word
}

// A bitmap of the slots that hold an alternative.
internal fn Counter.used_slots(self) -> List<u64> {
  claim never panics
  claim terminates
  claim result.size <= bitmap.max_words
    and every slot: Slot { bitmap.holds(result, slot) == @has(slot) }

  @vacant_slots().map(word => ~word)
}

inline fn Counter.needed(self, slot: Slot) -> Size {
  proved require @has(slot)
  claim result == @needs(slot) and result < (1 << max_planes) - 1

  var needed = 0
  for place, plane in reverse @planes {
    invariant needed == number_from(@planes, slot, place)

    proof has_bounds(@planes, slot, place)
    needed = 2 * needed + Int(bitmap.has(plane, slot))
  }

  needed
}

// Moves the alternatives down into the gaps.
internal fn Counter.renumber(edit self, moves: Renumbering) {
  proved require every slot: Slot { moves.keeps(slot) == @has(slot) }
  claim never panics
  claim terminates
  claim @room() >= moves.size
  claim every slot: Slot { @has(slot) == (slot < moves.size) }
  claim every slot: Slot {
    if slot < moves.size { @needs(slot) == (old self).needs(moves.sources[slot]) }
  }

  var moved = Counter.new()
  for new_slot, slot in moves.kept_slots() {
    invariant moved.room() >= new_slot and every each: Slot { moved.has(each) == (each < new_slot) }

    moved.add(u32(new_slot), @needed(slot))
  }

  self = moved
}

// Returns the alternatives that have all the hits they need, in no particular order.
//
// Set needs_sparse_hit if it's known that no alternative is complete by the bitmaps alone. Only
// those that have a sparse hit are then counted, unless that's slower.
internal fn Counter.complete_slots(self, hits: Hits, needs_sparse_hit: Bool) -> List<Slot> {
  proved require hits.is_below(@room()) and every slot: Slot { hits.count(slot) <= @needs(slot) }
  proved require if needs_sparse_hit {
    every slot: Slot { in_bitmaps(hits.bitmaps, slot) < @needs(slot) }
  }

  claim never panics
  claim terminates
  claim every slot: Slot {
    result.count_of(slot) == Int(hits.count(slot) == @needs(slot))
  }

  var complete = List<Slot>()
  if hits.sparse_count > few_hits + @planes[0].size {
    @count_on_copy(hits, @planes[0].size, edit complete)
    return complete
  }

  if not hits.bitmaps.is_empty() and (not needs_sparse_hit or lists_outweigh_bitmaps(hits)) {
    word_count = widest(hits.bitmaps)
    if hits.bitmaps.size > max_bitmaps_at_once {
      // The copy stops where the bitmaps do, so that it costs no more than reading them.
      @count_on_copy(hits, word_count, edit complete)
      later = hits.sorted_slots().filter(slot => bitmap.word_of(slot) >= word_count)
      count_sparse(@planes, later, [], edit complete)
      return complete
    }

    // An alternative that the bitmaps complete has no hit to spare, so it isn't found again below.
    count_rows(@planes, hits.bitmaps, word_count, edit complete)
  }

  prove every slots in hits.lists {
    every slot in slots { hits.sparse_hits(slot) > 0 }
  }

  match hits.lists {
    [] if hits.picked.is_empty() => {}
    [slots] if hits.picked.is_empty() => count_sparse(@planes, slots, hits.bitmaps, edit complete)
    else => count_sparse(@planes, hits.sorted_slots(), hits.bitmaps, edit complete)
  }

  complete
}

// Whether looking up each sparse hit in every bitmap would cost more than reading the bitmaps.
inline fn lists_outweigh_bitmaps(hits: Hits) -> Bool {
  hits.bitmaps.size > max_bitmaps_at_once
    and hits.sparse_count
      > few_hits + hits.bitmaps.sum(words => i128(words.size)) / hits.bitmaps.size
}

inline fn widest(bitmaps: [[u64]]) -> Size {
  proved require bitmaps.size > 0
  claim (any words in bitmaps { words.size == result })
    and every words in bitmaps { words.size <= result }

  bitmaps.map(words => words.size).max() else never
}

// For a great many hits: takes those that count_rows can't off a copy of what each alternative
// needs. It only counts the alternatives in the first word_count words.
simd fn Counter.count_on_copy(self, hits: Hits, word_count: Size, edit complete: List<Slot>) {
  proved require word_count <= @planes[0].size and word_count % bitmap.row_words == 0
  proved require every words in hits.bitmaps { words.size <= word_count }
  proved require every slot: Slot { hits.count(slot) <= @needs(slot) }
  claim every slot: Slot {
    complete.count_of(slot)
      == (old complete).count_of(slot)
        + Int(slot < word_count * 64 and hits.count(slot) == @needs(slot))
  }

  var planes = first_words(@planes, word_count)
  for at, slots in hits.lists {
    invariant planes.size == @planes.size and all_have_size(planes, word_count)
    invariant every slot: Slot {
      if slot < word_count * 64 {
        number(planes, slot) == @needs(slot) - in_lists(hits.lists[..at], slot)
      }
    }

    prove every slot: Slot {
      in_lists(hits.lists[..at], slot) + slots.count_of(slot) <= in_lists(hits.lists, slot)
    }

    subtract_each(edit planes, slots, word_count)
  }

  subtract_each(edit planes, hits.picked, word_count)

  first_count = min(hits.bitmaps.size, max_bitmaps_at_once)
  rest = hits.bitmaps[first_count..]
  prove every slot: Slot {
    in_bitmaps(hits.bitmaps[..first_count], slot) + in_bitmaps(rest, slot)
      == in_bitmaps(hits.bitmaps, slot)
  }

  for at, words in rest {
    invariant planes.size == @planes.size and all_have_size(planes, word_count)
    invariant every slot: Slot {
      if slot < word_count * 64 {
        number(planes, slot) == @needs(slot) - hits.sparse_hits(slot) - in_bitmaps(rest[..at], slot)
      }
    }

    prove every slot: Slot {
      in_bitmaps(rest[..at], slot) + Int(bitmap.holds(words, slot)) <= in_bitmaps(rest, slot)
    }

    subtract_bitmap(edit planes, words, proof_only(word_count))
  }

  count_rows(planes, hits.bitmaps[..first_count], word_count, edit complete)
}

// The claims above are written in terms of these definitions.

// Whether a slot holds an alternative.
internal spec fn Counter.has(self, slot: Slot) -> Bool { not is_full(@planes, slot) }

internal spec fn Counter.needs(self, slot: Slot) -> Int {
  claim result > 0

  number(@planes, slot)
}

// How many slots the planes have room for.
internal spec fn Counter.room(self) -> Int { @planes[0].size * 64 }

// A vacant slot's number grows with each new plane.
internal spec fn Counter.agrees_on(self, slot: Slot, earlier: Counter) -> Bool {
  @has(slot) == earlier.has(slot)
    and if @has(slot) {
      @needs(slot) == earlier.needs(slot)
    } else {
      @needs(slot) >= earlier.needs(slot)
    }
}
