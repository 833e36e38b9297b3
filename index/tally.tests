test "a slot is complete when it has all its hits, among few rules or many" {
  var needed: List<u32> = [1, 2, 3, 1, 0]
  needed.grow_by(each(0, 10_000), 1)
  expect complete_slots([2, 1, 0, 2, 1], needed) == [0, 1]
  expect complete_slots([], needed) == []
}

test "a count can pass what 16 bits hold" {
  hits = List.filled(70_000, u32(0))
  expect count_in_list(hits, [70_000]) == [0] and count_in_map(hits, [70_000]) == [0]
  expect count_in_list(hits, [70_001]) == [] and count_in_map(hits, [70_001]) == []
}
