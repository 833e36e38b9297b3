// Lemmas about how often a list has each item.

internal proof fn has_no_repeats<T: Exact + Equal>(items: [T]) {
  require every item in items { items.count_of(item) <= 1 }
  claim items.all_distinct(item => item)
}

internal proof fn counts_once<T: Exact + Equal>(items: [T]) {
  require items.all_distinct(item => item)
  claim every item in items { items.count_of(item) == 1 }
}
