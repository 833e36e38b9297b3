// Sets of slots as bits. Slot n is bit n % 64 of word n / 64, and bits past the end are clear.
import masks
import ./slot { Slot, no_slot, rises }

// A bitmap's size is a multiple of this, so that it can be counted a row at a time.
pub const row_words = 8

// This many words have room for every slot.
pub const max_words = 1 << 26

pub inline fn word_of(slot: Slot) -> Size { slot >> 6 }

pub inline fn bit_of(slot: Slot) -> u64 { u64(1) << (slot & 63) }

// The size of a bitmap that has room for this slot.
pub inline fn size_for(slot: Slot) -> Size { (word_of(slot) / row_words + 1) * row_words }

internal inline fn has(words: [u64], slot: Slot) -> Bool {
  claim result == holds(words, slot)

  word_of(slot) < words.size and (words[word_of(slot)] & bit_of(slot)) != 0
}

internal inline fn set(edit words: [u64], slot: Slot) {
  proved require slot < words.size * 64
  claim every other: Slot {
    holds(words, other) == (other == slot or holds(old words, other))
  }

  claim if slot != no_slot {
    count(words) == count(old words) + Int(not holds(old words, slot))
  }

  words[word_of(slot)] |= bit_of(slot)
  proof if slot != no_slot { counts_differ(words, old words, slot) }
}

internal inline fn clear(edit words: [u64], slot: Slot) {
  proved require slot < words.size * 64
  claim every other: Slot {
    holds(words, other) == (other != slot and holds(old words, other))
  }

  claim if slot != no_slot {
    count(words) == count(old words) - Int(holds(old words, slot))
  }

  words[word_of(slot)] &= ~bit_of(slot)
  proof if slot != no_slot { counts_differ(words, old words, slot) }
}

internal inline fn empty(size: Size) -> List<u64> {
  proved require size <= max_words
  claim result.size == size and count(result) == 0 and every slot: Slot { not holds(result, slot) }

  List.filled(size, u64(0))
}

internal fn of(slots: [Slot], size: Size) -> List<u64> {
  proved require size <= max_words and slots.all_distinct(slot => slot)
  proved require every slot in slots { slot != no_slot and slot < size * 64 }
  claim result.size == size and count(result) == slots.size
  claim every slot: Slot { holds(result, slot) == slots.has(slot) }

  var words = empty(size)
  for at, slot in slots {
    invariant every other: Slot { holds(words, other) == slots[..at].has(other) }

    set(edit words, slot)
  }

  words
}

// Makes room for a slot.
internal inline fn grow(edit words: List<u64>, slot: Slot) {
  claim words.size == max(old words.size, size_for(slot)) and count(words) == count(old words)
  claim every other: Slot { holds(words, other) == holds(old words, other) }

  words.grow_to(size_for(slot), 0)
}

pub inline fn word_at(words: [u64], at: Size) -> u64 {
  if at < words.size { words[at] } else { 0 }
}

// Adds the slots of the word that's at this position in a bitmap, in ascending order.
internal inline fn push_word(edit slots: List<Slot>, word: u64, at: Size) {
  proved require at < max_words
  claim every slot: Slot {
    slots.count_of(slot) == (old slots).count_of(slot) + Int(word_holds(word, at, slot))
  }

  claim if rises(old slots) and (every slot in old slots { slot < at * 64 }) { rises(slots) }

  spec was_below = rises(slots) and every slot in slots { slot < at * 64 }
  var rest = word
  while rest != 0 {
    decreases rest
    invariant every k in 0..64 {
      if has_bit(rest, k) { has_bit(word, k) }
    }

    invariant every slot: Slot {
      slots.count_of(slot)
        == (old slots).count_of(slot)
          + Int(slot / 64 == at and has_bit(word, slot % 64) and not has_bit(rest, slot % 64))
    }

    invariant if was_below {
      rises(slots) and every slot in slots {
        every k in 0..64 {
          if has_bit(rest, k) { slot < at * 64 + k }
        }
      }
    }

    slots.push(u32(at * 64 + masks.first_set_bit(rest)))
    rest = masks.clear_first_set_bit(rest)
  }
}

internal fn list(words: [u64]) -> List<Slot> {
  proved require words.size <= max_words
  claim rises(result) and every slot: Slot { result.has(slot) == holds(words, slot) }

  pick(words, [], is_shared: false)
}

// The slots of one bitmap that another has too, or else those that it lacks.
internal fn pick(words: [u64], others: [u64], is_shared: Bool) -> List<Slot> {
  proved require words.size <= max_words
  claim rises(result)
  claim every slot: Slot {
    result.has(slot) == (holds(words, slot) and holds(others, slot) == is_shared)
  }

  var picked = List<Slot>()
  for at, word in words {
    invariant every slot: Slot {
      picked.has(slot)
        == (slot < at * 64 and holds(words, slot) and holds(others, slot) == is_shared)
    }

    other = word_at(others, at)
    push_word(edit picked, word & if is_shared { other } else { ~other }, at)
  }

  picked
}

// The claims above are written in terms of these definitions.

internal spec fn holds(words: [u64], slot: Slot) -> Bool {
  slot / 64 < words.size and has_bit(words[slot / 64], slot % 64)
}

// Whether a slot is in the word that's at this position in a bitmap.
internal spec fn word_holds(word: u64, at: Int, slot: Slot) -> Bool {
  slot / 64 == at and has_bit(word, slot % 64)
}

internal spec fn has_whole_rows(words: [u64]) -> Bool {
  words.size % row_words == 0 and words.size <= max_words
}

// How many slots a bitmap holds, leaving out no_slot.
internal spec fn count(words: [u64]) -> Int {
  opaque

  claim 0 <= result <= no_slot
  claim (result == 0) == every slot: Slot { slot == no_slot or not holds(words, slot) }

  range_list(0, no_slot).count(slot => holds(words, u32(slot)))
}

proof fn counts_differ(a: [u64], b: [u64], slot: Slot) {
  require slot != no_slot, every other: Slot { other == slot or holds(a, other) == holds(b, other) }
  claim count(a) - Int(holds(a, slot)) == count(b) - Int(holds(b, slot))

  count_differs_at(range_list(0, no_slot), slot, n => holds(a, u32(n)), n => holds(b, u32(n)))
}
