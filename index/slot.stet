// A rule's number inside one index. Posting lists hold these in place of users' ids, since they're
// small and can index a list of counts.
pub type Slot = u32
