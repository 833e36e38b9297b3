import random
import ./postings { Postings }

fn counter_of(needed: [Int]) -> Counter {
  require needed.all(count => 0 < count < 1 << 32)

  var counter = Counter.new()
  for slot, count in needed { counter.add(u32(slot), count) }
  counter
}

fn complete_in(counter: Counter, lists: [Postings], needs_sparse_hit: Bool = false) -> List<Slot> {
  var hits = Hits.new()
  for postings in lists { hits.add(postings) }
  counter.complete_slots(hits, needs_sparse_hit).sorted()
}

test "a slot is complete when it has all its hits, among few alternatives or many" {
  var needed: List<Int> = [1, 2, 3, 1]
  needed.grow_by(each(0, 10_000), 1)
  counter = counter_of(needed)
  expect complete_in(counter, [Postings.of([0, 1, 2]), Postings.of([1, 2])]) == [0, 1]
  expect complete_in(counter, []) == []
}

test "a count can pass what 16 bits hold" {
  lists = List.filled(70_000, Postings.of([0]))
  expect complete_in(counter_of([70_000]), lists) == [0]
  expect complete_in(counter_of([70_001]), lists) == []
}

test "a removed alternative is never complete, even once other alternatives need more planes" {
  needed = each(1..20)
  var counter = counter_of([needed, needed])
  counter.remove(0)
  counter.add(2, 100)
  expect complete_in(counter, List.filled(needed, Postings.of([0, 1]))) == [1]

  counter.renumber(Renumbering.new(counter.used_slots()))
  expect counter == counter_of([needed, 100])
}

test "any mix of bitmaps and lists is counted as one hit at a time would be" (seed: u64) {
  var rng = random.new(seed)
  slots = List.filled_by([5, 600, 5000][rng.below(3)], slot => u32(slot))
  list_count = rng.below([4, 9, 24][rng.below(3)])
  lists = List.filled_by(list_count, _ => {
    spacing = [1, 2, 10, 400, 400][rng.below(5)]
    Postings.of(slots.first_items(rng.below(2 * slots.size)).filter(_ => rng.below(spacing) == 0))
  })

  var counts = List.filled(slots.size, 0), has_sparse_hit = List.filled(slots.size, false)
  for postings in lists {
    for slot in postings.slots() {
      counts[slot] += 1
      if postings.form is :sorted(_) { has_sparse_hit[slot] = true }
    }
  }

  needs_sparse_hit = rng.below(2) == 0
  needed = slots.map(slot => {
    shortfall = if needs_sparse_hit and not has_sparse_hit[slot] {
      1
    } else {
      [0, 0, 1, 8][rng.below(4)]
    }

    max(1, counts[slot] + shortfall)
  })

  var counter = counter_of(needed)
  for slot in slots {
    if slot % 7 == 3 { counter.remove(slot) }
  }

  expect complete_in(counter, lists, needs_sparse_hit)
    == slots.filter(slot => slot % 7 != 3 and counts[slot] == needed[slot])
}
