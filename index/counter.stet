// Counts a query's hits for each rule, to find the rules that got all that they need.
//
// Numbers are kept in bit planes, where plane n is a bitmap that has bit n of every rule's number.
// So a few vector instructions add a bitmap of hits to the counts of 512 rules.
import masks
import cpu/simd
import ./bitmap { row_words }
import ./postings { Postings }
import ./slot { Slot, sort }

// The counts of this many bitmaps fit in three planes, and so in registers.
const max_bitmaps_at_once = 7

// Listed rules are counted this many at a time, side by side in a vector.
const lanes = 8
const block_words = 64

// With fewer listed hits than this, it's never worth copying the planes.
const few_hits = 64

type Row = [u64; row_words]

// The posting lists that an item hit. No rule may be in more of them than it needs.
pub type Hits {
  pub readonly bitmaps: List<[u64]>,
  lists: List<[Slot]>,
  // Hits that were picked out of a list, in no order.
  picked: List<Slot>,
  // The number of hits that aren't in bitmaps.
  listed_count: Int,
}

pub fn Hits.new() -> Hits { Hits { bitmaps: [], lists: [], picked: [], listed_count: 0 } }

pub fn Hits.add_picked(edit self, take slots: List<Slot>) {
  @listed_count += slots.size
  @picked.append(slots)
}

pub inline fn Hits.add(edit self, postings: Postings) {
  from postings

  match postings.form {
    :bitmap(words) => @bitmaps.push(words)
    :sorted(slots) => if not slots.is_empty() {
      @lists.push(slots)
      @listed_count += slots.size
    }
  }
}

// A slot for each hit that isn't in a bitmap.
fn Hits.sorted_slots(self) -> List<Slot> {
  var slots = List<Slot>()
  slots.reserve(@listed_count)
  for list in @lists { slots.extend(list) }
  slots.extend(@picked)
  sort(edit slots)
  slots
}

// How many hits each rule needs. There are at least three planes, all of one size. A slot with no
// rule has a bit in every plane, which is more than any rule needs, so it's never complete however
// many posting lists it's still in.
pub type Counter { planes: List<List<u64>> }

pub fn Counter.new() -> Counter { Counter { planes: [[], [], []] } }

// Sets how many hits the rule in a new slot needs, which has to be at least one.
pub fn Counter.add(edit self, slot: Slot, needed: Size) {
  for _ in @planes.size..(needed + 1).bit_width() { @planes.push(@vacant_slots()) }
  for place, edit plane in @planes {
    plane.grow_to(bitmap.size_for(slot), u64.max_value())
    plane[bitmap.word_of(slot)] &= ~(u64(~(needed >> place) & 1) << (slot & 63))
  }
}

pub fn Counter.remove(edit self, slot: Slot) {
  for edit plane in @planes { plane[bitmap.word_of(slot)] |= bitmap.bit_of(slot) }
}

fn Counter.vacant_slots(self) -> List<u64> {
  List.filled_by(@planes[0].size, at => {
    var word = u64.max_value()
    for plane in @planes { word &= plane[at] }
    word
  })
}

// A bitmap of the slots that hold a rule.
pub fn Counter.used_slots(self) -> List<u64> { @vacant_slots().map(word => ~word) }

inline fn Counter.needed(self, slot: Slot) -> Size {
  var needed: u64 = 0
  for plane in reverse @planes {
    needed = (needed <<% 1) | ((plane[bitmap.word_of(slot)] >> (slot & 63)) & 1)
  }

  Size(needed)
}

// Moves the rules down into the gaps.
pub fn Counter.renumber(edit self) {
  var moved = Counter.new(), new_slot: Slot = 0
  for at, word in @used_slots() {
    bitmap.each_in_word(word, at, slot => {
      moved.add(new_slot, @needed(slot))
      new_slot += 1
    })
  }

  self = moved
}

// Returns the rules that have all the hits they need, in no particular order.
//
// Set needs_listed_hit if it's known that no rule is complete by the bitmaps alone. Only the rules
// in the other lists are then counted.
pub fn Counter.complete_slots(self, hits: Hits, needs_listed_hit: Bool) -> List<Slot> {
  var complete = List<Slot>()
  if hits.listed_count > few_hits + @planes[0].size {
    @count_on_copy(hits, @planes[0].size, edit complete)
    return complete
  }

  if not needs_listed_hit and hits.bitmaps.map(words => words.size).max() is some(word_count) {
    if hits.bitmaps.size > max_bitmaps_at_once {
      // The copy stops where the bitmaps do, so that it costs no more than reading them.
      @count_on_copy(hits, word_count, edit complete)
      later = hits.sorted_slots().filter(slot => bitmap.word_of(slot) >= word_count)
      @count_listed(later, [], edit complete)
      return complete
    }

    // A rule that the bitmaps complete has no hit to spare, so it isn't found again below.
    count_rows(@planes, hits.bitmaps, word_count, edit complete)
  }

  match hits.lists {
    [] if hits.picked.is_empty() => {}
    [slots] if hits.picked.is_empty() => @count_listed(slots, hits.bitmaps, edit complete)
    else => @count_listed(hits.sorted_slots(), hits.bitmaps, edit complete)
  }

  complete
}

// Counts the hits of each rule in a sorted list, which has it once for each of its listed hits.
simd fn Counter.count_listed(self, slots: [Slot], bitmaps: [[u64]], edit complete: List<Slot>) {
  simd.enable_gathers()
  var size = complete.size, previous = -1, listed = 0
  complete.grow_by(slots.size, 0)
  for start in 0..slots.size by lanes {
    batch = slots[start..min(start + lanes, slots.size)]
    var group = [u32(0); lanes], lacking = [u64(0); lanes]
    if batch.size == lanes {
      for k in 0..lanes { group[k] = batch[k] }
    } else {
      for k, slot in batch { group[k] = slot }
    }

    for plane in reverse @planes {
      bits = bits_at(plane, group)
      for k in 0..lanes { lacking[k] = (lacking[k] << 1) | bits[k] }
    }

    for words in bitmaps {
      bits = bits_at(words, group)
      for k in 0..lanes { lacking[k] -= bits[k] }
    }

    for k, slot in batch {
      listed = if slot == previous { listed + 1 } else { 1 }
      previous = slot

      // Whether a rule is complete is hard to predict, so there's no branch on it.
      complete[size] = slot
      size += Int(listed == lacking[k])
    }
  }

  complete.truncate(size)
}

// Each slot's bit in a bitmap. A slot that's past the end reads the last word and then ignores it,
// since a gather can't branch.
inline fn bits_at(words: [u64], slots: [Slot; lanes]) -> [u64; lanes] {
  var bits = [u64(0); lanes]
  if words.is_empty() { return bits }

  for k in 0..lanes {
    bits[k] = words[min(bitmap.word_of(slots[k]), words.size - 1)]
  }

  for k in 0..lanes {
    is_inside = bitmap.word_of(slots[k]) < words.size
    bits[k] = if is_inside { (bits[k] >> (slots[k] & 63)) & 1 } else { 0 }
  }

  bits
}

// Counts up to max_bitmaps_at_once bitmaps, for every rule in the first word_count words.
simd fn count_rows(
  planes: [List<u64>],
  bitmaps: [[u64]],
  word_count: Size,
  edit complete: List<Slot>,
) {
  [needs_one, needs_two, needs_four, ..] = planes else never
  var found = [u64(0); block_words]
  for start in 0..word_count by block_words {
    size = min(block_words, word_count - start)
    if size < block_words { found.fill(0) }

    for offset in 0..size by row_words {
      at = start + offset
      var ones: Row = [0; row_words], twos: Row = [0; row_words], fours: Row = [0; row_words]
      for words in bitmaps {
        if at + row_words > words.size { continue }
        for k in 0..row_words {
          carry = ones[k] & words[at + k]
          ones[k] ^= words[at + k]
          fours[k] |= twos[k] & carry
          twos[k] ^= carry
        }
      }

      // No count is over what its rule needs, so it's equal if it has all of the same bits.
      var lacking: Row = [0; row_words]
      add_lacking(edit lacking, needs_one[at..at + row_words], ones)
      add_lacking(edit lacking, needs_two[at..at + row_words], twos)
      add_lacking(edit lacking, needs_four[at..at + row_words], fours)
      for plane in planes[3..] {
        add_lacking(edit lacking, plane[at..at + row_words], [0; row_words])
      }

      edit row = found[offset..offset + row_words]
      for k in 0..row_words { row[k] = ~lacking[k] }
    }

    var nonzero = masks.bitmask_x64(k => found[k] != 0)
    while nonzero != 0 {
      k = nonzero.trailing_zeros()
      bitmap.each_in_word(found[k], start + k, slot => complete.push(slot))
      nonzero = masks.clear_first_set_bit(nonzero)
    }
  }
}

inline fn add_lacking(edit lacking: Row, needed: [u64], counted: Row) {
  require needed.size == row_words

  for k in 0..row_words { lacking[k] |= needed[k] & ~counted[k] }
}

// For a great many hits: takes those that count_rows can't off a copy of what each rule needs. It
// only counts the rules in the first word_count words, which have to cover all of the bitmaps.
simd fn Counter.count_on_copy(self, hits: Hits, word_count: Size, edit complete: List<Slot>) {
  var planes: List<List<u64>> = @planes.map(plane => copy plane[..word_count])
  for slots in hits.lists { subtract_each(edit planes, slots) }
  subtract_each(edit planes, hits.picked)

  first = hits.bitmaps.first_items(max_bitmaps_at_once)
  for words in hits.bitmaps[first.size..] {
    for at, word in words { subtract(edit planes, at, word) }
  }

  count_rows(planes, first, word_count, edit complete)
}

inline fn subtract_each(edit planes: [List<u64>], slots: [Slot]) {
  for slot in slots {
    at = bitmap.word_of(slot)
    if at < planes[0].size { subtract(edit planes, at, bitmap.bit_of(slot)) }
  }
}

// Takes one from the number of each slot in a word.
inline fn subtract(edit planes: [List<u64>], at: Size, word: u64) {
  var borrow = word
  for edit plane in planes {
    plane[at] ^= borrow
    borrow &= plane[at]
  }
}
