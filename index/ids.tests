import random
import ./helpers { bitmap_of }

test "an id in use is refused, and one that was removed gets a new slot" {
  var ids = Ids<Text>.new()
  expect ids.add("a") == 0
  ids.set_tag(0, 7)
  expect ids.add("a") is none
  expect ids.remove("a") == Entry { slot: 0, tag: 7 }
  expect ids.remove("a") is none and ids.remove("b") is none and not ids.has("a")
  expect ids.add("a") == 1 and ids.has("a") and ids.size == 1
  ids.set_tag(1, 9)
  expect ids.remove("a") == Entry { slot: 1, tag: 9 }
}

test "any slots' ids come out in order, as ids come, go and are renumbered" {
  var rng = random.new(u64(each(0..5))), ids = Ids<Text>.new()
  var by_slot = List<Text?>()
  for step in 1..=3000 {
    id = "{rng.below(1500)}"
    if ids.remove(id) is some(entry) {
      expect by_slot[entry.slot].take() == id
    } else {
      expect ids.add(id) == u32(by_slot.size)
      by_slot.push(id)
    }

    if step % 25 != 0 { continue }
    used = List.filled_by(by_slot.size, slot => u32(slot)).filter(slot => by_slot[slot] is not none)
    spacing = 1 + rng.below(40)
    chosen = used.filter(_ => rng.below(spacing) == 0)
    expect ids.in_order(chosen) == chosen.filter_map(slot => by_slot[slot]).sorted()

    if rng.below(20) == 0 {
      kept = bitmap_of(used, room_for: u32(by_slot.size))
      expect ids.used_slots() == kept
      ids.renumber(Renumbering.new(kept))
      by_slot.retain(held => held is not none)
      expect ids.entries.size == by_slot.size and ids.slot_count() == ids.size
    }
  }
}
