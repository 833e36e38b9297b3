import ./range { Range }

fn hits_at(index: FieldIndex<Int>, value: Int) -> List<Slot> {
  var hits = List<Slot>()
  index.collect(value, edit hits)
  hits.sorted()
}

fn sample() -> FieldIndex<Int> {
  var index = FieldIndex<Int>.new()
  index.add(0, :values(Set.of([1, 2])))
  index.add(1, :values(Set.of([2])))
  index.add(2, :range(Range { low: :inclusive(2) }))
  index.add(3, :values(Set()))
  index
}

test "a value hits its posting list and the ranges that contain it" {
  index = sample()
  expect hits_at(index, 0) == []
  expect hits_at(index, 1) == [0]
  expect hits_at(index, 2) == [0, 1, 2]
  expect hits_at(index, 3) == [2]
}

test "removing a rule leaves the others in its posting lists" {
  var index = sample()
  index.remove(0)
  index.remove(9)
  expect hits_at(index, 1) == [] and hits_at(index, 2) == [1, 2]
}

test "removing every rule leaves nothing behind" {
  var index = sample()
  for slot in 0..4 {
    expect not index.is_empty()
    index.remove(u32(slot))
  }

  expect index.is_empty() and index == FieldIndex.new()
}
