// A rule's number inside one index. Posting lists hold these in place of users' ids, since they're
// small and can index a list of counts.
pub type Slot = u32

pub fn push_all(edit list: List<Slot>, slots: Set<Slot>) {
  claim every slot: Slot {
    list.count_of(slot) == (old list).count_of(slot) + Int(slots.has(slot))
  }

  for slot in slots { list.push(slot) }
}
