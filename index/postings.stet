// A posting list, which holds the slots of the rules that some value hits.
import ./bitmap
import ./renumbering { Renumbering }
import ./slot { Slot, no_slot }

// A list becomes a bitmap once it has one slot in this many, since counting a whole bitmap then
// takes less time than counting those slots one by one. It changes back at half of that density, so
// a bitmap's size always follows the number of slots in it.
const max_slots_per_posting = 128
const min_bitmap_postings = 16

pub type Postings {
  pub readonly size: u32 = 0,
  // The slot that push_unique was last given. Reading it from the list would be a cache miss.
  last_unique: Slot = no_slot,
  pub readonly form: Form = :sorted([]),
}

pub type Form = sorted(List<Slot>) | bitmap(List<u64>)

// The slots have to be in ascending order.
pub fn Postings.of(slots: [Slot]) -> Postings {
  var postings = Postings {}
  for slot in slots { postings.push(slot) }
  postings
}

// Adds a slot that's greater than all the others.
pub inline fn Postings.push(edit self, slot: Slot) {
  if edit @form is :bitmap(words) and bitmap.word_of(slot) < words.size {
    words[bitmap.word_of(slot)] |= bitmap.bit_of(slot)
    @size += 1
  } else {
    @grow(slot)
  }
}

fn Postings.grow(edit self, slot: Slot) {
  @size += 1
  match edit @form {
    :sorted(slots) => {
      slots.push(slot)
      if @size >= min_bitmap_postings and Int(@size) * max_slots_per_posting > slot {
        var words = List.filled(bitmap.size_for(slot), u64(0))
        for posted in slots { words[bitmap.word_of(posted)] |= bitmap.bit_of(posted) }
        @form = :bitmap(words)
      }
    }
    :bitmap(words) => if Int(@size) * max_slots_per_posting * 2 > slot {
      words.grow_to(bitmap.size_for(slot), 0)
      words[bitmap.word_of(slot)] |= bitmap.bit_of(slot)
    } else {
      @form = :sorted(@slots() + [slot])
    }
  }
}

// Adds a slot as `push` does, unless the last call was for the same one.
pub inline fn Postings.push_unique(edit self, slot: Slot) {
  if replace(edit @last_unique, slot) != slot { @push(slot) }
}

pub fn Postings.slots(self) -> List<Slot> { @minus(Postings {}) }

// The slots that the other list lacks, in ascending order.
pub fn Postings.minus(self, other: Postings) -> List<Slot> {
  match (@form, other.form) {
    (:sorted(slots), :sorted(others)) => sorted_minus(slots, others)
    (:sorted(slots), :bitmap(others)) => slots.filter(slot => not bitmap.has(others, slot))
    (:bitmap(words), :sorted(others)) => sorted_minus(bitmap_minus(words, []), others)
    (:bitmap(words), :bitmap(others)) => bitmap_minus(words, others)
  }
}

pub fn sorted_minus(slots: [Slot], others: [Slot]) -> List<Slot> {
  var rest = List<Slot>(), at = 0
  for slot in slots {
    while at < others.size and others[at] < slot { at += 1 }
    if others.get(at) != slot { rest.push(slot) }
  }

  rest
}

fn bitmap_minus(words: [u64], others: [u64]) -> List<Slot> {
  var rest = List<Slot>()
  for at, word in words {
    bitmap.each_in_word(word & ~bitmap.word_at(others, at), at, slot => rest.push(slot))
  }

  rest
}

// Returns the list without some of its own slots, which have to be in ascending order.
pub fn Postings.without(self, removed: [Slot]) -> Postings {
  size = u32(@size - removed.size)
  if @form is :bitmap(words) and Int(size) * max_slots_per_posting * 2 > words.size * 64 {
    var rest = copy words
    for slot in removed { rest[bitmap.word_of(slot)] &= ~bitmap.bit_of(slot) }
    return Postings { size, form: :bitmap(rest) }
  }

  Postings.of(sorted_minus(@slots(), removed))
}

// Returns the list with some slots that it lacks, which can be in any order.
pub fn Postings.plus(self, added: [Slot]) -> Postings {
  if @form is :bitmap(words) and added.all(slot => bitmap.word_of(slot) < words.size) {
    var more = copy words
    for slot in added { more[bitmap.word_of(slot)] |= bitmap.bit_of(slot) }
    return Postings { size: u32(@size + added.size), form: :bitmap(more) }
  }

  Postings.of((@slots() + added).sorted())
}

pub fn Postings.renumber(edit self, moves: Renumbering) {
  var moved = Postings {}
  match @form {
    :sorted(slots) => for slot in slots { moved.push(moves.get(slot) else continue) }
    :bitmap(words) => for at, word in words {
      kept = word & bitmap.word_at(moves.kept, at)
      bitmap.each_in_word(kept, at, slot => moved.push(moves.get(slot) else never))
    }
  }

  self = moved
}
