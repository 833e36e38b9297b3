// Every range whose ends are 0, 2, 4 or absent. The odd numbers fall between the ends.
fn small_ranges() -> List<Range<Int>> {
  var ends: List<Cut<Int>?> = [none]
  for value in [0, 2, 4] { ends.extend([Cut.before(value), Cut.after(value)]) }
  ends.flat_map(low => ends.map(high => Range { low, high }))
}

test "a value at an end is in the range just if the cut is on its far side" {
  values = [0, 1, 2, 3, 4]
  from_one = Range<Int> { low: Cut.before(1), high: Cut.before(3) }
  up_to_three = Range<Int> { low: Cut.after(1), high: Cut.after(3) }
  expect values.filter(value => from_one.contains(value)) == [1, 2]
  expect values.filter(value => up_to_three.contains(value)) == [2, 3]
}

test "a range with no ends has the least and the greatest value" {
  everything = Range<Int> {}
  expect everything.contains(Int.min_value()) and everything.contains(Int.max_value())
}

test "narrowing keeps just the shared values" {
  for a in small_ranges() {
    for b in small_ranges() {
      var narrowed = copy a
      narrowed.narrow(b)
      for value in -1..=5 {
        expect narrowed.contains(value) == (a.contains(value) and b.contains(value))
      }
    }
  }
}
