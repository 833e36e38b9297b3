import random
import ./helpers { bitmap_of }

// Slots in ascending order, in stretches that are crowded enough for a bitmap or far too thin.
fn random_slots(edit rng: random.Rng) -> List<Slot> {
  var slots = List<Slot>(), next = 0
  for _ in 0..rng.below(4) {
    widest_gap = [1, 4, 300, 3000][rng.below(4)]
    for _ in 0..rng.below(60) {
      next += rng.below(widest_gap)
      slots.push(u32(next))
      next += 1
    }
  }

  slots
}

fn expect_holds(postings: Postings, slots: [Slot]) {
  expect postings.slots() == slots and postings.size == slots.size
  if postings.form is :bitmap(words) {
    expect words.size % bitmap.row_words == 0 and words.size <= bitmap.row_words * (slots.size + 1)
  }
}

test "a list becomes a bitmap when it's crowded, and changes back when it thins out" {
  var slots = List.filled_by(100, n => u32(n * 2)), postings = Postings.of(slots)
  expect postings.form is :bitmap(_)

  postings.push(1_000_000)
  expect postings.form is :sorted(_)
  expect_holds(postings, slots + [1_000_000])
}

test "a slot that's pushed twice is posted once, in either form" {
  slots = List.filled_by(each(3, 100), n => u32(n))
  var postings = Postings {}
  for slot in slots {
    postings.push_unique(slot)
    postings.push_unique(slot)
  }

  expect_holds(postings, slots)
}

test "taking slots out and putting them back agrees with a plain list" (seed: u64) {
  var rng = random.new(seed)
  slots = random_slots(edit rng)
  others = Set.of(random_slots(edit rng) + slots.filter(_ => rng.below(3) == 0))
  shared = slots.filter(slot => others.has(slot))
  rest = slots.filter(slot => not others.has(slot))

  postings = Postings.of(slots)
  expect_holds(postings, slots)
  expect postings.minus(Postings.of(others.keys().sorted())) == rest
  expect_holds(postings.without(shared), rest)
  expect_holds(postings.without(shared).plus(shared.reversed()), slots)
}

test "renumbering drops removed alternatives, and closes the gaps" (seed: u64) {
  var rng = random.new(seed)
  slots = random_slots(edit rng)
  kept = Set.of(random_slots(edit rng) + slots.filter(_ => rng.below(2) == 0)).keys().sorted()

  var postings = Postings.of(slots)
  postings.renumber(Renumbering.new(bitmap_of(kept, room_for: kept.last() else 0)))
  expect_holds(postings, slots.filter_map(slot => kept.find(slot).map(at => u32(at))))
}
