import ./range { Cut }

type Small = Int where 0 <= it <= 4

// The cuts around a value n are at 3n - 1 and 3n + 1, if the value itself is at 3n.
fn place(cut: Cut<Small>) -> Int {
  cut.value * 3 + if cut.is_after { 1 } else { -1 }
}

test "cuts fall between the values" (a: Cut<Small>, b: Cut<Small>, value: Small) {
  expect a.precedes(b) == (place(a) < place(b))
  expect a.is_below(value) == (place(a) < value * 3)
}

test "a slot is dropped just if one of its ends leaves the value out" (
  given: List<(Cut<Small>, u8, Bool)>,
  value: Small,
) {
  list = given.map(((cut, slot, is_low)) => End { cut, slot, is_low }).sorted_by(end => end.slot)
  var ends = Ends<Small> {}, slots = List.filled_by(256, slot => u32(slot))
  for end in list { ends.push(end) }
  misses = list.filter(end => end.is_low == (place(end.cut) > value * 3)).map(end => end.slot)
  expected = slots.filter(slot => not misses.has(slot))
  ends.drop_misses(value, edit slots)
  expect slots == expected and ends.misses(value) == misses
}

test "at most half of the ends are on each side of the median" (cuts: List<Cut<Small>>) {
  if cuts.is_empty() { return }
  median = Ends.of(cuts.map(cut => End { cut, slot: 0, is_low: true })).median()
  expect cuts.count(cut => place(cut) < place(median)) <= cuts.size / 2
  expect cuts.count(cut => place(cut) > place(median)) <= cuts.size / 2
}
