// Says where each rule moves to when the gaps that removed rules left are closed.
import ./bitmap
import ./slot { Slot }

// The rules keep their order, so a sorted list of slots stays sorted.
pub type Renumbering {
  pub readonly kept: List<u64>,
  new_slots: List<Slot>,
  pub readonly size: Size,
}

// kept is a bitmap of the slots that hold a rule.
pub fn Renumbering.new(take kept: List<u64>) -> Renumbering {
  var new_slots = List.filled(kept.size * 64, u32(0)), size: Size = 0
  for at, word in kept {
    bitmap.each_in_word(word, at, slot => {
      new_slots[slot] = u32(size)
      size += 1
    })
  }

  Renumbering { kept, new_slots, size }
}

// Returns none if the slot's rule was removed.
pub inline fn Renumbering.get(self, slot: Slot) -> Slot? {
  if bitmap.has(@kept, slot) { @new_slots[slot] } else { none }
}
