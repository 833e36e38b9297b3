// Gathers the posting lists that an item hit. A hit is either in a bitmap, or else it's sparse, and
// is a slot in a plain list.
import ./bitmap
import ./postings { Postings }
import ./slot { Slot, never_falls, rises, sort }

pub type Hits {
  pub readonly bitmaps: List<[u64]>,
  pub readonly lists: List<[Slot]>,
  // Hits that were picked out of a list, in no order.
  pub readonly picked: List<Slot>,
  // The number of sparse hits.
  pub readonly sparse_count: i128,
}
  claim every words in @bitmaps { bitmap.has_whole_rows(words) }
  claim every slots in @lists { rises(slots) }
  claim 0 <= @sparse_count <= @lists.size * (1 << 56) + @picked.size

internal fn Hits.new() -> Hits {
  claim result.bitmaps.size == 0 and every slot: Slot { result.count(slot) == 0 }

  Hits { bitmaps: [], lists: [], picked: [], sparse_count: 0 }
}

internal fn Hits.add_picked(edit self, take slots: List<Slot>) {
  proved require rises(slots)
  claim identical(@bitmaps, old @bitmaps)
  claim every slot: Slot {
    @sparse_hits(slot) == (old self).sparse_hits(slot) + Int((old slots).has(slot))
  }

  @sparse_count += slots.size
  @picked.append(slots)
}

internal inline fn Hits.add(edit self, postings: Postings) {
  from postings
  claim every slot: Slot {
    @count(slot) == (old self).count(slot) + Int(postings.has(slot))
  }

  claim if postings.form is :bitmap(words) {
    @bitmaps == old @bitmaps + [words]
  } else {
    identical(@bitmaps, old @bitmaps)
  }

  match postings.form {
    :bitmap(words) => @bitmaps.push(words)
    :sorted(slots) => if not slots.is_empty() {
      @lists.push(slots)
      @sparse_count += slots.size
    }
  }
}

// A slot for each sparse hit.
internal fn Hits.sorted_slots(self) -> List<Slot> {
  proved require @sparse_count <= Int.max_value()
  claim every slot in result { @sparse_hits(slot) > 0 }
  claim never_falls(result) and every slot: Slot { result.count_of(slot) == @sparse_hits(slot) }

  var slots = List<Slot>()
  slots.reserve(Int(@sparse_count))
  for at, list in @lists {
    invariant every slot: Slot { slots.count_of(slot) == in_lists(@lists[..at], slot) }

    slots.extend(list)
  }

  slots.extend(@picked)
  sort(edit slots)
  slots
}

// The claims above are written in terms of these definitions.

// How often a slot was hit.
internal spec fn Hits.count(self, slot: Slot) -> Int {
  in_bitmaps(@bitmaps, slot) + @sparse_hits(slot)
}

internal spec fn Hits.sparse_hits(self, slot: Slot) -> Int {
  in_lists(@lists, slot) + @picked.count_of(slot)
}

internal spec fn in_bitmaps(bitmaps: [[u64]], slot: Slot) -> Int {
  bitmaps.count(words => bitmap.holds(words, slot))
}

internal spec fn in_lists(lists: [[Slot]], slot: Slot) -> Int {
  claim result >= 0

  lists.sum(slots => slots.count_of(slot))
}

// Whether no list or bitmap reaches past a limit.
internal spec fn Hits.is_below(self, limit: Int) -> Bool {
  (every words in @bitmaps { (words.size - bitmap.row_words) * 64 < limit }) and every slot: Slot {
    if slot >= limit { @sparse_hits(slot) == 0 }
  }
}
