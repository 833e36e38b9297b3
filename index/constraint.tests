import ./kinds { OneKind }

type Axis = x | y

// Returns the digits that the merged conditions allow for x.
fn allowed(conditions: [Condition<Axis, Int>]) -> List<Int> {
  var merged = of<Axis, Int, OneKind>(conditions[0])
  for condition in conditions[1..] { merged.narrow(of(condition)) }
  List.filled_by(10, digit => digit).filter(digit => merged.allows(digit))
}

test "each kind of condition allows what its name says" {
  expect allowed([:equals(:x, 3)]) == [3]
  expect allowed([:one_of(:x, [5, 1, 5])]) == [1, 5]
  expect allowed([:at_least(:x, 7)]) == [7, 8, 9]
  expect allowed([:at_most(:x, 2)]) == [0, 1, 2]
  expect allowed([:greater_than(:x, 7)]) == [8, 9]
  expect allowed([:less_than(:x, 2)]) == [0, 1]
  expect allowed([:between(:x, 3, 5)]) == [3, 4, 5]
  expect allowed([:present(:x)]).size == 10
}

test "conditions on one field all have to hold" {
  expect allowed([:at_least(:x, 3), :less_than(:x, 5)]) == [3, 4]
  expect allowed([:present(:x), :at_least(:x, 8), :present(:x)]) == [8, 9]
  expect allowed([:one_of(:x, [1, 2, 3]), :one_of(:x, [2, 3, 4])]) == [2, 3]
  expect allowed([:one_of(:x, [1, 5, 9]), :greater_than(:x, 1)]) == [5, 9]
  expect allowed([:greater_than(:x, 1), :one_of(:x, [1, 5, 9])]) == [5, 9]
}

test "impossible conditions allow nothing" {
  expect allowed([:one_of(:x, [])]) == []
  expect allowed([:between(:x, 5, 3)]) == []
  expect allowed([:equals(:x, 1), :equals(:x, 2)]) == []
  expect allowed([:at_least(:x, 4), :less_than(:x, 4)]) == []
}
