fn owners_of(rules: [Slot]) -> Owners {
  var owners = Owners.new()
  for rule in rules { owners.push(rule) }
  owners
}

test "a rule's alternatives are found, whether it has none, one or several" {
  owners = owners_of([0, 1, 1, 3, 4, 4])
  expect List.filled_by(6, rule => owners.count_before(rule)) == [0, 1, 3, 3, 4, 6]
  expect owners.rules_of([5, 1, 0, 4, 2]) == [0, 1, 4]
}

test "nothing is stored once every rule has one alternative again" {
  var owners = owners_of([0, 1, 1, 3, 4])
  owners.renumber(Renumbering.new([0b11001]), Renumbering.new([0b11001]))
  expect owners == owners_of([0, 1, 2]) and owners.later.is_empty()
}
