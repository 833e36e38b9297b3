// A posting list, which holds the slots of the alternatives that some value hits.
import ./bitmap
import ./renumbering { Renumbering }
import ./slot { Slot, never_falls, no_slot, rises, rises_from_zero }

// A list becomes a bitmap once it has one slot in this many, since counting a whole bitmap then
// takes less time than counting those slots one by one. It changes back at half of that density, so
// a bitmap's size always follows the number of slots in it.
const max_slots_per_posting = 128
const min_bitmap_postings = 16

pub type Postings {
  pub readonly size: u32 = 0,
  // The slot that push_unique was last given. Reading it from the list would be a cache miss.
  last_unique: Slot = no_slot,
  pub readonly form: Form = :sorted([]),
}
  claim if @form is :sorted(slots) { rises(slots) and @size == slots.size }
  claim if @form is :bitmap(words) {
    bitmap.has_whole_rows(words) and @size == bitmap.count(words)
  }
  claim not @has(no_slot) and (@last_unique == no_slot or @has(@last_unique))

pub type Form = sorted(List<Slot>) | bitmap(List<u64>)

internal fn Postings.of(slots: [Slot]) -> Postings {
  proved require rises(slots) and not slots.has(no_slot)
  claim every slot: Slot { result.has(slot) == slots.has(slot) }
  claim result.is_below(if slots.last() is some(last) { last + 1 } else { 0 })

  var postings = Postings {}
  for slot in slots { postings.push(slot) }

  postings
}

// Adds a slot that's greater than all the others.
internal inline fn Postings.push(edit self, slot: Slot) {
  proved require slot != no_slot and @is_below(slot)
  claim @is_below(slot + 1)
  claim every other: Slot { @has(other) == (other == slot or (old self).has(other)) }

  if edit @form is :bitmap(words) and bitmap.word_of(slot) < words.size {
    bitmap.set(edit words, slot)
    @size += 1
  } else {
    @grow(slot)
  }
}

fn Postings.grow(edit self, slot: Slot) {
  proved require slot != no_slot and @is_below(slot)
  claim @is_below(slot + 1)
  claim every other: Slot { @has(other) == (other == slot or (old self).has(other)) }

  size = Int(@size) + 1
  match edit @form {
    :sorted(slots) => {
      slots.push(slot)
      if size >= min_bitmap_postings and size * max_slots_per_posting > slot {
        @form = :bitmap(bitmap.of(slots, bitmap.size_for(slot)))
      }

      @size = u32(size)
    }
    :bitmap(words) => if size * max_slots_per_posting * 2 > slot {
      bitmap.grow(edit words, slot)
      bitmap.set(edit words, slot)
      @size = u32(size)
    } else {
      slots = bitmap.list(words) + [slot]
      proof rises_from_zero(slots)
      @size = u32(slots.size)
      @form = :sorted(slots)
    }
  }
}

// Adds a slot as `push` does, unless the last call was for the same one.
internal inline fn Postings.push_unique(edit self, slot: Slot) {
  proved require slot != no_slot and @can_take(slot)
  claim @can_take(slot)
  claim every other: Slot { @has(other) == (other == slot or (old self).has(other)) }

  if @last_unique == slot { return }
  @push(slot)
  @last_unique = slot
}

internal fn Postings.slots(self) -> List<Slot> {
  claim rises(result) and every slot: Slot { result.has(slot) == @has(slot) }

  @minus(Postings {})
}

// The slots that the other list lacks, in ascending order.
internal fn Postings.minus(self, other: Postings) -> List<Slot> {
  claim rises(result)
    and every slot: Slot { result.has(slot) == (@has(slot) and not other.has(slot)) }

  match (@form, other.form) {
    (:sorted(slots), :sorted(others)) => sorted_minus(slots, others)
    (:sorted(slots), :bitmap(others)) => slots.filter(slot => not bitmap.has(others, slot))
    (:bitmap(words), :sorted(others)) => sorted_minus(bitmap.list(words), others)
    (:bitmap(words), :bitmap(others)) => bitmap.pick(words, others, is_shared: false)
  }
}

internal fn sorted_minus(slots: [Slot], others: [Slot]) -> List<Slot> {
  proved require rises(slots) and never_falls(others)
  claim rises(result)
  claim every slot: Slot {
    result.has(slot) == (slots.has(slot) and not others.has(slot))
  }

  var rest = List<Slot>(), at = 0
  for done, slot in slots {
    invariant every passed in 0..at { done > 0 and others[passed] < slots[done - 1] }

    while at < others.size and others[at] < slot { at += 1 }

    if others.get(at) != slot { rest.push(slot) }
  }

  rest
}

// Returns the list without some of its own slots.
internal fn Postings.without(self, removed: [Slot]) -> Postings {
  proved require rises(removed) and every slot in removed { @has(slot) }
  claim every limit: Slot {
    if @is_below(limit) { result.is_below(limit) }
  }

  claim every slot: Slot { result.has(slot) == (@has(slot) and not removed.has(slot)) }

  size = Int(@size) - removed.size
  if @form is :bitmap(words) and size * max_slots_per_posting * 2 > words.size * 64 {
    var rest = copy words
    for at, slot in removed {
      invariant rest.size == words.size and bitmap.count(rest) == @size - at
      invariant every each: Slot {
        bitmap.holds(rest, each) == (@has(each) and not removed[..at].has(each))
      }

      bitmap.clear(edit rest, slot)
    }

    return Postings { size: u32(size), form: :bitmap(rest) }
  }

  Postings.of(sorted_minus(@slots(), removed))
}

// Returns the list with some slots that it lacks, which can be in any order.
internal fn Postings.plus(self, added: [Slot]) -> Postings {
  proved require added.all_distinct(slot => slot)
    and every slot in added { slot != no_slot and not @has(slot) }
  claim every slot: Slot { result.has(slot) == (@has(slot) or added.has(slot)) }
  claim every limit: Slot {
    if @is_below(limit) and (every slot in added { slot < limit }) { result.is_below(limit) }
  }

  if @form is :bitmap(words) and added.all(slot => bitmap.word_of(slot) < words.size) {
    var more = copy words
    for at, slot in added {
      invariant more.size == words.size and bitmap.count(more) == @size + at
      invariant every each: Slot {
        bitmap.holds(more, each) == (@has(each) or added[..at].has(each))
      }

      bitmap.set(edit more, slot)
    }

    return Postings { size: u32(@size + added.size), form: :bitmap(more) }
  }

  Postings.of((@slots() + added).sorted())
}

internal fn Postings.renumber(edit self, moves: Renumbering) {
  claim @is_below(moves.size)
  claim every slot: Slot {
    @has(slot) == (slot < moves.size and (old self).has(moves.sources[slot]))
  }

  self = match @form {
    :sorted(slots) => moved(slots, moves)
    :bitmap(words) => moved(bitmap.pick(words, moves.kept, is_shared: true), moves)
  }
}

fn moved(slots: [Slot], moves: Renumbering) -> Postings {
  proved require rises(slots) and not slots.has(no_slot)
  claim result.is_below(moves.size)
  claim every slot: Slot {
    result.has(slot) == (slot < moves.size and slots.has(moves.sources[slot]))
  }

  var postings = Postings {}
  for at, slot in slots {
    invariant every later in at..slots.size {
      if moves.keeps(slots[later]) { postings.is_below(moves.target(slots[later])) }
    }

    invariant every each: Slot {
      postings.has(each) == (each < moves.size and slots[..at].has(moves.sources[each]))
    }

    postings.push(moves.get(slot) else continue)
  }

  postings
}

// The claims above are written in terms of these definitions.

internal spec fn Postings.has(self, slot: Slot) -> Bool {
  match @form {
    :sorted(slots) => slots.has(slot)
    :bitmap(words) => bitmap.holds(words, slot)
  }
}

// Whether all of its slots are below a limit, and it has no row of words past that.
internal spec fn Postings.is_below(self, limit: Int) -> Bool {
  (if @form is :bitmap(words) { (words.size - bitmap.row_words) * 64 < limit })
    and every slot: Slot {
      if @has(slot) { slot < limit }
    }
}

// Whether push_unique may be given this slot.
internal spec fn Postings.can_take(self, slot: Slot) -> Bool {
  @is_below(slot) or (@last_unique == slot and @is_below(slot + 1))
}
