// A rule's number inside one index. Posting lists hold these in place of users' ids, since they're
// small and can stand for a bit in a bitmap. A new rule's slot is greater than all the others.
pub type Slot = u32
