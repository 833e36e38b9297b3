// A number for each slot, kept in bit planes. Plane n is a bitmap that has bit n of every number.
//
// A slot that's past the end of a plane counts as set in it.
import ./bitmap
import ./slot { Slot }

// No alternative names enough fields to need more.
internal const max_planes = 33

internal inline fn first_words(planes: [List<u64>], word_count: Size) -> List<List<u64>> {
  proved require planes.size <= max_planes and every plane in planes { word_count <= plane.size }
  claim result.size == planes.size and all_have_size(result, word_count)
  claim every slot: Slot {
    if slot < word_count * 64 { number(result, slot) == number(planes, slot) }
  }

  var first = List<List<u64>>()
  first.reserve(planes.size)
  for place, plane in planes {
    invariant first.size == place
      and every done in 0..place { first[done] == planes[done][..word_count] }

    first.push(copy plane[..word_count])
  }

  first
}

// Takes one from a slot's number each time that it's given, unless it's past the planes' end.
internal inline fn subtract_each(edit planes: [List<u64>], slots: [Slot], word_count: Size) {
  proved require all_have_size(planes, word_count)
  proved require every slot: Slot {
    if slot < word_count * 64 { slots.count_of(slot) <= number(planes, slot) }
  }

  claim all_have_size(planes, word_count)
  claim every slot: Slot {
    if slot < word_count * 64 {
      number(planes, slot) == number(old planes, slot) - slots.count_of(slot)
    }
  }

  for done, slot in slots {
    invariant every each: Slot {
      if each < word_count * 64 {
        number(planes, each) == number(old planes, each) - slots[..done].count_of(each)
      }
    }

    prove every each: Slot {
      bitmap.word_holds(bitmap.bit_of(slot), bitmap.word_of(slot), each) == (each == slot)
    }

    at = bitmap.word_of(slot)
    if at < word_count { subtract(edit planes, at, bitmap.bit_of(slot)) }
  }
}

// Takes one from the number of each slot in a bitmap.
internal inline fn subtract_bitmap(
  edit planes: [List<u64>],
  words: [u64],
  word_count: ProofOnly<Size>,
) {
  proved require all_have_size(planes, word_count) and words.size <= word_count
  proved require every slot: Slot {
    if bitmap.holds(words, slot) { number(planes, slot) > 0 }
  }

  claim all_have_size(planes, word_count)
  claim every slot: Slot {
    number(planes, slot) == number(old planes, slot) - Int(bitmap.holds(words, slot))
  }

  for at, word in words { subtract(edit planes, at, word) }
}

// Takes one from the number of each slot in a word.
inline fn subtract(edit planes: [List<u64>], at: Size, word: u64) {
  proved require every plane in planes { at < plane.size }
  claim every place, plane in planes { plane.size == (old planes)[place].size }
  claim every slot: Slot {
    if number(old planes, slot) >= Int(bitmap.word_holds(word, at, slot)) {
      number(planes, slot) == number(old planes, slot) - Int(bitmap.word_holds(word, at, slot))
    }
  }

  var borrow = word
  for place, edit plane in planes {
    invariant every slot: Slot {
      bitmap.word_holds(borrow, at, slot)
        == borrows(old planes, slot, place, bitmap.word_holds(word, at, slot))
    }

    invariant every slot: Slot {
      every done in 0..place {
        is_set(planes[done], slot)
          == (is_set((old planes)[done], slot)
            != borrows(old planes, slot, done, bitmap.word_holds(word, at, slot)))
      }
    }

    plane[at] ^= borrow
    borrow &= plane[at]
  }

  prove every slot: Slot {
    if number(old planes, slot) >= Int(bitmap.word_holds(word, at, slot)) {
      number(planes, slot) == number(old planes, slot) - Int(bitmap.word_holds(word, at, slot))
    }
  } by {
    borrowing_subtracts(old planes, planes, slot, 0, bitmap.word_holds(word, at, slot))
  }
}

// The claims above are written in terms of these definitions.

internal spec fn is_set(plane: [u64], slot: Slot) -> Bool {
  slot / 64 >= plane.size or bitmap.holds(plane, slot)
}

internal spec fn number(planes: [List<u64>], slot: Slot) -> Int { number_from(planes, slot, 0) }

// A slot's number, without the bits below some place.
internal spec fn number_from(planes: [List<u64>], slot: Slot, place: Int) -> Int {
  require 0 <= place <= planes.size
  decreases planes.size - place
  claim result >= 0

  if place == planes.size { return 0 }
  Int(is_set(planes[place], slot)) + 2 * number_from(planes, slot, place + 1)
}

internal spec fn is_full(planes: [List<u64>], slot: Slot) -> Bool {
  every plane in planes { is_set(plane, slot) }
}

internal spec fn all_have_size(planes: [List<u64>], size: Int) -> Bool {
  every plane in planes { plane.size == size }
}

// Whether taking one from a number borrows at this place.
spec fn borrows(planes: [List<u64>], slot: Slot, place: Int, is_taken: Bool) -> Bool {
  require 0 <= place <= planes.size

  if place == 0 { return is_taken }
  borrows(planes, slot, place - 1, is_taken) and not is_set(planes[place - 1], slot)
}

proof fn borrowing_subtracts(
  before: [List<u64>],
  after: [List<u64>],
  slot: Slot,
  place: Int,
  is_taken: Bool,
) {
  require before.size == after.size, 0 <= place <= before.size
  require every at in 0..before.size {
    is_set(after[at], slot) == (is_set(before[at], slot) != borrows(before, slot, at, is_taken))
  }

  decreases before.size - place
  claim if number_from(before, slot, place) >= Int(borrows(before, slot, place, is_taken)) {
    number_from(after, slot, place)
      == number_from(before, slot, place) - Int(borrows(before, slot, place, is_taken))
  }

  if place < before.size {
    borrowing_subtracts(before, after, slot, place + 1, is_taken)
  }
}

internal proof fn has_bounds(planes: [List<u64>], slot: Slot, place: Int) {
  require 0 <= place <= planes.size <= max_planes
  decreases planes.size - place
  claim number_from(planes, slot, place) < 1 << (planes.size - place)
  claim (number_from(planes, slot, place) + 1 == 1 << (planes.size - place))
    == every at in place..planes.size { is_set(planes[at], slot) }
  claim (number_from(planes, slot, place) == 0)
    == every at in place..planes.size { not is_set(planes[at], slot) }

  if place < planes.size { has_bounds(planes, slot, place + 1) }
}

// A number stays the same if its bits do, and any new planes are clear for it. It can only grow if
// they aren't.
internal proof fn keeps_number(before: [List<u64>], after: [List<u64>], slot: Slot, place: Int) {
  require 0 <= place <= before.size <= after.size <= max_planes
  require every at in 0..before.size { is_set(after[at], slot) == is_set(before[at], slot) }
  decreases before.size - place
  claim number_from(after, slot, place) >= number_from(before, slot, place)
  claim if every at in before.size..after.size { not is_set(after[at], slot) } {
    number_from(after, slot, place) == number_from(before, slot, place)
  }

  if place < before.size {
    keeps_number(before, after, slot, place + 1)
  } else {
    has_bounds(after, slot, place)
  }
}

internal proof fn spells(planes: [List<u64>], slot: Slot, wanted: Size, place: Int) {
  require 0 <= place <= planes.size <= max_planes, wanted < 1 << planes.size
  require every at, plane in planes { is_set(plane, slot) == has_bit(u64(wanted), at) }
  decreases planes.size - place
  claim number_from(planes, slot, place) == wanted >> place

  if place < planes.size { spells(planes, slot, wanted, place + 1) }
}
