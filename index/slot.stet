import sorted/numbers

// A rule's number inside one index. Posting lists hold these in place of users' ids, since they're
// small and can stand for a bit in a bitmap. A new rule's slot is greater than all the others.
pub type Slot = u32

// No rule is given this one.
pub const no_slot: Slot = u32.max_value()

// Sorts slots or ranks. They're often in order already, as when ids count upward.
pub inline fn sort(edit list: [u32]) {
  if not list.is_sorted() { numbers.sort_u32s(edit list) }
}
