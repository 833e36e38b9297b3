// Lemmas about how often a list has each item.

internal proof fn has_no_repeats<T: Exact + Equal>(items: [T]) {
  require every item in items { items.count_of(item) <= 1 }
  claim items.all_distinct(item => item)
}

internal proof fn counts_once<T: Exact + Equal>(items: [T]) {
  require items.all_distinct(item => item)
  claim every item in items { items.count_of(item) == 1 }
}

// If a test passes one more item than another, it counts that item's copies as well.
internal proof fn counts_one_more(
  items: [u32],
  extra: u32,
  fewer: fn(u32) -> Bool,
  more: fn(u32) -> Bool,
) {
  require not fewer(extra), every item in items { more(item) == (item == extra or fewer(item)) }
  claim items.count(more) == items.count(fewer) + items.count_of(extra)
}
