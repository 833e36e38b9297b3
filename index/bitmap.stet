// Sets of slots as bits. Slot n is bit n % 64 of word n / 64, and bits past the end are clear.
import masks
import ./slot { Slot }

// A bitmap's size is a multiple of this, so that it can be counted a row at a time.
pub const row_words = 8

pub inline fn word_of(slot: Slot) -> Size { slot >> 6 }

pub inline fn bit_of(slot: Slot) -> u64 { u64(1) << (slot & 63) }

// The size of a bitmap that has room for this slot.
pub inline fn size_for(slot: Slot) -> Size { (word_of(slot) / row_words + 1) * row_words }

pub inline fn has(words: [u64], slot: Slot) -> Bool {
  word_of(slot) < words.size and (words[word_of(slot)] & bit_of(slot)) != 0
}

pub inline fn word_at(words: [u64], at: Size) -> u64 {
  if at < words.size { words[at] } else { 0 }
}

// Visits the slots of the word that's at this position in a bitmap, in ascending order.
pub inline fn each_in_word(word: u64, at: Size, visit: fn(Slot)) {
  var rest = word
  while rest != 0 {
    visit(u32(at * 64 + rest.trailing_zeros()))
    rest = masks.clear_first_set_bit(rest)
  }
}
