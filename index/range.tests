// Every range whose ends are 0, 2, 4 or absent. The odd numbers fall between the ends.
fn small_ranges() -> List<Range<Int>> {
  var bounds: List<Bound<Int>> = [:unbounded]
  for end in [0, 2, 4] { bounds.extend([:inclusive(end), :exclusive(end)]) }
  bounds.flat_map(low => bounds.map(high => Range { low, high }))
}

test "an inclusive end is in the range, and an exclusive one isn't" {
  values = [0, 1, 2, 3, 4]
  from_one = Range<Int> { low: :inclusive(1), high: :exclusive(3) }
  up_to_three = Range<Int> { low: :exclusive(1), high: :inclusive(3) }
  expect values.filter(value => from_one.contains(value)) == [1, 2]
  expect values.filter(value => up_to_three.contains(value)) == [2, 3]
}

test "a range with no ends has the least and the greatest value" {
  everything = Range<Int> {}
  expect everything.contains(Int.min_value()) and everything.contains(Int.max_value())
}

test "narrowing keeps just the shared values" {
  for a in small_ranges() {
    for b in small_ranges() {
      var narrowed = copy a
      narrowed.narrow(b)
      for value in -1..=5 {
        expect narrowed.contains(value) == (a.contains(value) and b.contains(value))
      }
    }
  }
}
