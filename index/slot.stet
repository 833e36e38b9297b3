import sorted/numbers

// The number of a rule or of an alternative inside one index. These are used in place of users'
// ids, since they're small and can stand for a bit in a bitmap. Rules and alternatives are each
// numbered from 0, and a new one's slot is greater than all the others of its sort.
pub type Slot = u32

// No rule or alternative is given this one.
pub const no_slot: Slot = u32.max_value()

// The claims allow this one panic, and only once enough slots or fields are taken.
pub fn index_is_full(_taken: Size) -> never {
  panic("an index has room for about four billion rules, and as many alternatives and fields")
}

// Sorts slots or ranks. They're often in order already, as when ids count upward.
internal inline fn sort(edit list: [u32]) {
  claim is_permutation(list, old list) and never_falls(list)

  if not list.is_sorted() { numbers.sort_u32s(edit list) }
}

internal spec fn never_falls(slots: [Slot]) -> Bool {
  every j in 0..slots.size {
    every i in 0..j { slots[i] <= slots[j] }
  }
}

internal spec fn rises(slots: [Slot]) -> Bool {
  every j in 0..slots.size {
    every i in 0..j { slots[i] < slots[j] }
  }
}

// Slots that rise can't stay below their positions.
internal proof fn rises_from_zero(slots: [Slot]) {
  require rises(slots)
  claim every at in 0..slots.size { slots[at] >= at }
}
