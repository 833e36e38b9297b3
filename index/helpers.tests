// What the tests of the index's modules share.
import ./bitmap
import ./slot { Slot }

// A bitmap of these slots, with room up to another. It doesn't call `bitmap.of`, so that it shares
// less with the code that's tested.
pub fn bitmap_of(slots: [Slot], room_for: Slot) -> List<u64> {
  var words = List.filled(bitmap.size_for(room_for), u64(0))
  for slot in slots { words[bitmap.word_of(slot)] |= bitmap.bit_of(slot) }
  words
}
