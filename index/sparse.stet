// Finds the complete alternatives among those that have a sparse hit.
import cpu/simd
import ./bitmap
import ./hits { in_bitmaps }
import ./planes { has_bounds, max_planes, number, number_from }
import ./slot { Slot, never_falls }

// Alternatives are counted this many at a time, side by side in a vector.
const lanes = 8

type Group = [Slot; lanes]

// Adds each slot whose hits in the list and the bitmaps come to its number in planes. The list has
// a slot once for each of its sparse hits.
internal simd fn count_sparse(
  planes: [List<u64>],
  slots: [Slot],
  bitmaps: [[u64]],
  edit complete: List<Slot>,
) {
  proved require planes.size <= max_planes and never_falls(slots)
  proved require every slot in slots { is_inside(planes, slot) }
  proved require every slot: Slot { slots.count_of(slot) <= lacks(planes, bitmaps, slot) }
  claim every slot: Slot {
    complete.count_of(slot)
      == (old complete).count_of(slot)
        + Int(0 < slots.count_of(slot) == lacks(planes, bitmaps, slot))
  }

  simd.enable_gathers()
  var size = complete.size, previous = -1, repeats = 0
  complete.grow_by(slots.size, 0)
  for batch_number in 0..slots.size.ceil_div(lanes) {
    spec done = min(batch_number * lanes, slots.size)

    invariant complete.size == old complete.size + slots.size
      and 0 <= size <= old complete.size + done
    invariant is_counting(slots[..done], previous, repeats)
    invariant every slot: Slot {
      complete[..size].count_of(slot)
        == (old complete).count_of(slot)
          + Int(0 < slots[..done].count_of(slot) == lacks(planes, bitmaps, slot))
    }

    start = batch_number * lanes
    batch = slots[start..min(start + lanes, slots.size)]
    lacking = lacking_hits(planes, bitmaps, group_of(batch))
    for k, slot in batch {
      invariant complete.size == old complete.size + slots.size
        and 0 <= size <= old complete.size + start + k
      invariant is_counting(slots[..start + k], previous, repeats)
      invariant every each: Slot {
        complete[..size].count_of(each)
          == (old complete).count_of(each)
            + Int(0 < slots[..start + k].count_of(each) == lacks(planes, bitmaps, each))
      }

      proof takes_next(slots, start + k)
      repeats = if slot == previous { repeats + 1 } else { 1 }
      previous = slot

      // Whether an alternative is complete is hard to predict, so there's no branch on it.
      complete[size] = slot
      size += Int(repeats == lacking[k])
    }
  }

  complete.truncate(size)
}

// A short batch is padded with slot 0.
inline fn group_of(batch: [Slot]) -> Group {
  proved require batch.size <= lanes
  claim every k in 0..lanes {
    result[k] == if k < batch.size { batch[k] } else { 0 }
  }

  var group = [u32(0); lanes]
  if batch.size == lanes {
    for k in 0..lanes { group[k] = batch[k] }
  } else {
    for k, slot in batch { group[k] = slot }
  }

  group
}

// How many hits each slot needs, beyond those in the bitmaps.
inline fn lacking_hits(planes: [List<u64>], bitmaps: [[u64]], group: Group) -> [u64; lanes] {
  proved require planes.size <= max_planes
  proved require every k in 0..lanes {
    is_inside(planes, group[k]) and lacks(planes, bitmaps, group[k]) >= 0
  }

  claim every k in 0..lanes { result[k] == lacks(planes, bitmaps, group[k]) }

  var lacking = [u64(0); lanes]
  for place, plane in reverse planes {
    invariant every k in 0..lanes { lacking[k] == number_from(planes, group[k], place) }

    prove every k in 0..lanes { lacking[k] < 1 << max_planes } by {
      has_bounds(planes, group[k], place + 1)
    }

    bits = bits_at(plane, group)
    for k in 0..lanes { lacking[k] = (lacking[k] << 1) | bits[k] }
  }

  for at, words in bitmaps {
    invariant every k in 0..lanes { lacking[k] == lacks(planes, bitmaps[..at], group[k]) }

    bits = bits_at(words, group)
    for k in 0..lanes { lacking[k] -= bits[k] }
  }

  lacking
}

// Each slot's bit in a bitmap. A slot that's past the end reads the last word and then ignores it,
// since a gather can't branch.
inline fn bits_at(words: [u64], slots: Group) -> [u64; lanes] {
  claim every k in 0..lanes { result[k] == Int(bitmap.holds(words, slots[k])) }

  var bits = [u64(0); lanes]
  if words.is_empty() { return bits }

  for k in 0..lanes {
    bits[k] = words[min(bitmap.word_of(slots[k]), words.size - 1)]
  }

  for k in 0..lanes {
    is_inside = bitmap.word_of(slots[k]) < words.size
    bits[k] = if is_inside { (bits[k] >> (slots[k] & 63)) & 1 } else { 0 }
  }

  bits
}

// The claims above are written in terms of these definitions.

internal spec fn lacks(planes: [List<u64>], bitmaps: [[u64]], slot: Slot) -> Int {
  number(planes, slot) - in_bitmaps(bitmaps, slot)
}

internal spec fn is_inside(planes: [List<u64>], slot: Slot) -> Bool {
  every plane in planes { slot < plane.size * 64 }
}

// Whether previous is the last slot so far, and repeats is how often it has come.
spec fn is_counting(done: [Slot], previous: Int, repeats: Int) -> Bool {
  if done.last() is some(last) {
    previous == last and repeats == done.count_of(last)
  } else {
    previous == -1
  }
}

proof fn takes_next(slots: [Slot], at: Int) {
  require never_falls(slots), 0 <= at < slots.size
  claim if at == 0 or slots[at - 1] != slots[at] { slots[..at].count_of(slots[at]) == 0 }
  claim slots[..at].count_of(slots[at]) < slots.count_of(slots[at])
  claim every slot: Slot {
    slots[..at + 1].count_of(slot) == slots[..at].count_of(slot) + Int(slot == slots[at])
  }
}
