// Finds the alternatives that some bitmaps complete. A few vector instructions add a bitmap's hits
// to the counts of 512 alternatives, which are kept in bit planes.
import masks
import ./bitmap { row_words }
import ./hits { in_bitmaps }
import ./planes { has_bounds, is_set, max_planes, number, number_from }
import ./slot { Slot }

// The counts of this many bitmaps fit in three planes, and so in registers.
internal const max_bitmaps_at_once = 7

const block_words = 64

type Row = [u64; row_words]

// Adds each slot in the first word_count words that's in as many bitmaps as its number in planes.
internal simd fn count_rows(
  planes: [List<u64>],
  bitmaps: [[u64]],
  word_count: Size,
  edit complete: List<Slot>,
) {
  proved require can_count(planes, bitmaps, word_count)
  claim every slot: Slot {
    complete.count_of(slot)
      == (old complete).count_of(slot)
        + Int(slot < word_count * 64 and is_complete(planes, bitmaps, slot))
  }

  var found = [u64(0); block_words]
  for block in 0..word_count.ceil_div(block_words) {
    invariant every slot: Slot {
      complete.count_of(slot)
        == (old complete).count_of(slot) + Int(
          slot < min(block * block_words, word_count) * 64 and is_complete(planes, bitmaps, slot)
        )
    }

    start = block * block_words
    size = min(block_words, word_count - start)
    if size < block_words { found.fill(0) }

    for row in 0..size / row_words {
      invariant every k in size..block_words { found[k] == 0 }
      invariant every slot: Slot {
        if start <= slot / 64 < start + row * row_words {
          has_bit(found[slot / 64 - start], slot % 64) == is_complete(planes, bitmaps, slot)
        }
      }

      offset = row * row_words
      lacking = lacking_in_row(planes, bitmaps, start + offset, proof_only(word_count))
      edit words = found[offset..offset + row_words]
      for k in 0..row_words { words[k] = ~lacking[k] }
    }

    push_block(edit complete, found, start)
  }
}

// Adds the slots in a block of words, which is at this position in a bitmap.
inline fn push_block(edit slots: List<Slot>, block: [u64; block_words], start: Size) {
  proved require start + block_words <= bitmap.max_words
  claim every slot: Slot {
    slots.count_of(slot) == (old slots).count_of(slot) + Int(part_holds(block, start, slot))
  }

  var nonzero = masks.bitmask_x64(k => block[k] != 0)
  while nonzero != 0 {
    decreases nonzero
    invariant every slot: Slot {
      slots.count_of(slot)
        == (old slots).count_of(slot)
          + Int(part_holds(block, start, slot) and not has_bit(nonzero, slot / 64 - start))
    }

    k = masks.first_set_bit(nonzero)
    bitmap.push_word(edit slots, block[k], start + k)
    nonzero = masks.clear_first_set_bit(nonzero)
  }
}

// The slots that lack a hit, in the row that starts at this word.
inline fn lacking_in_row(
  planes: [List<u64>],
  bitmaps: [[u64]],
  at: Size,
  word_count: ProofOnly<Size>,
) -> Row {
  proved require can_count(planes, bitmaps, word_count) and at % row_words == 0 and at < word_count
  claim every slot: Slot {
    if is_in_row(at, slot) {
      part_holds(result, at, slot) != is_complete(planes, bitmaps, slot)
    }
  }

  (ones, twos, fours) = count_row(bitmaps, at)

  // No count is over what its alternative needs, so it's equal if it has all of the same bits.
  var lacking: Row = [0; row_words]
  add_lacking(edit lacking, planes[0], at, ones)
  add_lacking(edit lacking, planes[1], at, twos)
  add_lacking(edit lacking, planes[2], at, fours)
  spec lacking_low = lacking
  for place in 3..planes.size {
    invariant every slot: Slot {
      if is_in_row(at, slot) {
        part_holds(lacking, at, slot)
          == (part_holds(lacking_low, at, slot)
            or any high in 3..place { is_set(planes[high], slot) })
      }
    }

    add_lacking(edit lacking, planes[place], at, [0; row_words])
  }

  prove every slot: Slot {
    if is_in_row(at, slot) {
      part_holds(lacking, at, slot) != is_complete(planes, bitmaps, slot)
    }
  } by {
    has_bounds(planes, slot, 3)
    unfold number_from(planes, slot, 0) 3
  }

  lacking
}

// How many of the bitmaps have each slot of a row, in three planes.
inline fn count_row(bitmaps: [[u64]], at: Size) -> (Row, Row, Row) {
  proved require bitmaps.size <= max_bitmaps_at_once and at % row_words == 0
  proved require every words in bitmaps { bitmap.has_whole_rows(words) }
  claim every slot: Slot {
    if is_in_row(at, slot) {
      count_in(result.0, result.1, result.2, at, slot) == in_bitmaps(bitmaps, slot)
    }
  }

  var ones: Row = [0; row_words], twos: Row = [0; row_words], fours: Row = [0; row_words]
  for done, words in bitmaps {
    // The three rows spell each slot's count so far, in binary.
    invariant every slot: Slot {
      if is_in_row(at, slot) {
        count_in(ones, twos, fours, at, slot) == in_bitmaps(bitmaps[..done], slot)
      }
    }

    if at + row_words <= words.size { add_row(edit ones, edit twos, edit fours, words, at) }
  }

  (ones, twos, fours)
}

inline fn add_row(edit ones: Row, edit twos: Row, edit fours: Row, words: [u64], at: Size) {
  proved require at + row_words <= words.size
  claim every slot: Slot {
    if is_in_row(at, slot)
        and count_in(old ones, old twos, old fours, at, slot) < max_bitmaps_at_once {
      count_in(ones, twos, fours, at, slot)
        == count_in(old ones, old twos, old fours, at, slot) + Int(bitmap.holds(words, slot))
    }
  }

  for k in 0..row_words {
    carry = ones[k] & words[at + k]
    ones[k] ^= words[at + k]
    fours[k] |= twos[k] & carry
    twos[k] ^= carry
  }
}

inline fn add_lacking(edit lacking: Row, plane: [u64], at: Size, counted: Row) {
  proved require at + row_words <= plane.size
  claim every slot: Slot {
    if is_in_row(at, slot) {
      part_holds(lacking, at, slot)
        == (part_holds(old lacking, at, slot)
          or (is_set(plane, slot) and not part_holds(counted, at, slot)))
    }
  }

  needed = plane[at..at + row_words]
  for k in 0..row_words { lacking[k] |= needed[k] & ~counted[k] }
}

// The claims above are written in terms of these definitions.

internal spec fn can_count(planes: [List<u64>], bitmaps: [[u64]], word_count: Int) -> Bool {
  3 <= planes.size <= max_planes
    and bitmaps.size <= max_bitmaps_at_once
    and word_count % row_words == 0
    and word_count <= bitmap.max_words
    and (every plane in planes { word_count <= plane.size })
    and (every words in bitmaps { bitmap.has_whole_rows(words) })
    and every slot: Slot {
      if slot < word_count * 64 { in_bitmaps(bitmaps, slot) <= number(planes, slot) }
    }
}

internal spec fn is_complete(planes: [List<u64>], bitmaps: [[u64]], slot: Slot) -> Bool {
  in_bitmaps(bitmaps, slot) == number(planes, slot)
}

spec fn is_in_row(at: Int, slot: Slot) -> Bool { at <= slot / 64 < at + row_words }

// Whether a slot is in some words that start at this position in a bitmap.
spec fn part_holds(words: [u64], at: Int, slot: Slot) -> Bool {
  0 <= slot / 64 - at < words.size and has_bit(words[slot / 64 - at], slot % 64)
}

spec fn count_in(ones: Row, twos: Row, fours: Row, at: Int, slot: Slot) -> Int {
  Int(part_holds(ones, at, slot))
    + 2 * Int(part_holds(twos, at, slot))
    + 4 * Int(part_holds(fours, at, slot))
}
