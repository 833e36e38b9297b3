import ./kinds { OneKind }
import ./range { Cut }

fn hits_at(index: FieldIndex<Int, OneKind>, value: Int) -> List<Slot> {
  var hits = List<Slot>()
  if index.posting_list(value) is some(postings) { hits.append(postings.slots()) }
  if index.present_list() is some(postings) { hits.append(postings.slots()) }
  if index.window(value) is some(window) {
    hits.append(window.postings.slots())
    window.ends.drop_misses(value, edit hits)
  }

  hits.sorted()
}

fn sample() -> FieldIndex<Int, OneKind> {
  var index = FieldIndex<Int, OneKind>.new()
  index.add(0, Constraint { values: Set.of([1, 2]) })
  index.add(1, Constraint { values: Set.of([2]) })
  index.add(2, Constraint { range: Range { low: Cut.before(2) } })
  index.add(3, Constraint { values: Set() })
  index
}

test "a value hits its posting list and the ranges that contain it" {
  index = sample()
  expect hits_at(index, 0) == []
  expect hits_at(index, 1) == [0]
  expect hits_at(index, 2) == [0, 1, 2]
  expect hits_at(index, 3) == [2]
}

test "an alternative that allows any value is posted once, and in no window" {
  var index = sample()
  index.add(4, Constraint {})
  expect hits_at(index, 0) == [4] and hits_at(index, 3) == [2, 4]
  expect index.window(3) is some(window) and window.postings.slots() == [2]
  index.renumber(Renumbering.new([0b10001]))
  expect hits_at(index, 1) == [0, 1]
}

test "removing an alternative leaves the others in its posting lists" {
  var index = sample()
  index.renumber(Renumbering.new([0b1110]))
  expect hits_at(index, 1) == [] and hits_at(index, 2) == [0, 1]
}

test "removing every alternative leaves nothing behind" {
  var index = sample()
  index.renumber(Renumbering.new([0]))
  expect index.posting_lists.is_empty()
  expect index.window(each(0..4)) is some(window) and window == Window<Int> {}
}
