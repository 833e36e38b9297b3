import random

fn between(low: Int, high: Int, slot: Int) -> Entry<Int> {
  Entry { range: Range { low: :inclusive(low), high: :inclusive(high) }, slot: u32(slot) }
}

// Most ranges are short, so that hulls matter. Some are empty, and some lack an end.
fn random_entry(edit rng: random.Rng, slot: Int) -> Entry<Int> {
  start = rng.below(50)
  end = start + rng.below(6) - 1
  var range = Range<Int> {
    low: if rng.below(2) == 0 { :inclusive(start) } else { :exclusive(start) },
    high: if rng.below(2) == 0 { :inclusive(end) } else { :exclusive(end) },
  }

  if rng.below(40) == 0 { range.low = :unbounded }
  if rng.below(40) == 0 { range.high = :unbounded }
  Entry { range, slot: u32(slot) }
}

fn hits_at(tree: RangeTree<Int>, value: Int) -> List<Slot> {
  var hits = List<Slot>()
  tree.collect(value, edit hits)
  hits.sorted()
}

// Answers would be right without these, but slow.
fn expect_fast_shape(tree: RangeTree<Int>) {
  expect tree.hull == tree.node.hull()
  match tree.node {
    :leaf(entries) => { expect entries.size <= leaf_capacity and tree.height == 0 }
    :branch(left, _, right) => {
      expect (left.height - right.height).abs() <= 1
      expect tree.height == max(left.height, right.height) + 1
      expect_fast_shape(left)
      expect_fast_shape(right)
    }
  }
}

fn expect_same_as_list(tree: RangeTree<Int>, entries: [Entry<Int>]) {
  expect_fast_shape(tree)
  for value in -2..57 {
    containing = entries.filter(entry => entry.range.contains(value))
    expect hits_at(tree, value) == containing.map(entry => entry.slot).sorted()
  }
}

test "an empty tree has no hits" { expect hits_at(RangeTree.new(), 0) == [] }

test "a tree finds what a search of a list does" {
  var rng = random.new(u64(each(0..10)))
  entries = List.filled_by(500, slot => random_entry(edit rng, slot))
  var tree = RangeTree<Int>.new()
  for entry in entries { tree.insert(entry) }
  expect_same_as_list(tree, entries)
}

type Order = rising | falling | inward | all_equal

test "a tree stays balanced whatever order its ranges come in" {
  order = each(Order.all)
  var tree = RangeTree<Int>.new()
  for n in 0..2000 {
    start = match order {
      :rising => n
      :falling => -n
      :inward => if n % 2 == 0 { n } else { 4000 - n }
      :all_equal => 0
    }

    tree.insert(between(start, start + 1, n))
    if n % 16 == 0 { expect_fast_shape(tree) }
  }

  expect tree.height <= 9
}

test "a tree agrees with a list as it grows, shrinks and grows again" {
  var rng = random.new(u64(each(0..5))), tree = RangeTree<Int>.new(), entries = List<Entry<Int>>()
  for step in 0..2400 {
    insert_percent = if 800 <= step < 1800 { 20 } else { 80 }
    if entries.is_empty() or rng.below(100) < insert_percent {
      entry = random_entry(edit rng, step)
      tree.insert(entry)
      entries.push(entry)
    } else {
      tree.remove(entries.swap_remove(rng.below(entries.size)))
    }

    if step % 50 == 0 { expect_same_as_list(tree, entries) }
  }

  for entry in entries { tree.remove(entry) }
  expect tree == RangeTree.new()
}

test "removing one of many equal ranges leaves the others" {
  var tree = RangeTree<Int>.new()
  for slot in 0..200 { tree.insert(between(1, 2, slot)) }
  for slot in 1..199 { tree.remove(between(1, 2, slot)) }
  tree.remove(between(1, 3, 0))
  expect hits_at(tree, 1) == [0, 199]
}
