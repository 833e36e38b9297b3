// Remembers which fields each alternative names, so that it can be removed.
import masks
import ./renumbering { Renumbering }
import ./slot { Slot }

// Each of the first fields has a bit, and the top bit says that the alternative has others in
// more_numbers. The caller keeps an alternative's bits.
pub type FieldBits = u32

const numbers_with_bits = 31
const has_more: FieldBits = 1 << numbers_with_bits

pub type FieldSets { more_numbers: Map<Slot, List<u32>> }

internal fn FieldSets.new() -> FieldSets {
  claim every slot: Slot { result.more(slot) is none }

  FieldSets { more_numbers: Map() }
}

internal inline fn FieldSets.add(edit self, slot: Slot, numbers: [u32]) -> FieldBits {
  proved require @more(slot) is none and every number: u32 { numbers.count_of(number) <= 1 }
  claim never panics
  claim terminates
  claim spells(result, @more(slot), numbers)
  claim every other: Slot { other == slot or @more(other) == (old self).more(other) }

  var bits: FieldBits = 0, more = List<u32>()
  for at, number in numbers {
    invariant not has_bit(bits, numbers_with_bits)
    invariant every each: u32 {
      numbers[..at].count_of(each) == Int(has_bit(bits, each)) + more.count_of(each)
    }

    prove numbers[..at].count_of(number) == 0
    if number < numbers_with_bits { bits = with_bit(bits, number) } else { more.push(number) }
  }

  if more.is_empty() { return bits }

  @more_numbers[slot] = more
  with_bit(bits, numbers_with_bits)
}

inline fn with_bit(bits: FieldBits, number: u32) -> FieldBits {
  proved require number < 32
  claim every k in 0..64 { has_bit(result, k) == (k == number or has_bit(bits, k)) }

  bits | (u32(1) << number)
}

// Forgets an alternative, and sets numbers to those of its fields.
internal inline fn FieldSets.remove(
  edit self,
  slot: Slot,
  bits: FieldBits,
  edit numbers: List<u32>,
) {
  proved require has_bit(bits, numbers_with_bits) == (@more(slot) is not none)
  claim never panics
  claim terminates
  claim spells(bits, (old self).more(slot), numbers) and @more(slot) is none
  claim every other: Slot { other == slot or @more(other) == (old self).more(other) }

  numbers.clear()
  var rest = u64(bits & ~has_more)
  prove every k in 0..64 {
    has_bit(rest, k) == (k < numbers_with_bits and has_bit(bits, k))
  }

  while rest != 0 {
    decreases rest
    invariant every k in 0..64 {
      if has_bit(rest, k) { k < numbers_with_bits and has_bit(bits, k) }
    }

    invariant every each: u32 {
      numbers.count_of(each)
        == Int(each < numbers_with_bits and has_bit(bits, each) and not has_bit(rest, each))
    }

    numbers.push(u32(masks.first_set_bit(rest)))
    rest = masks.clear_first_set_bit(rest)
  }

  if (bits & has_more) != 0 { numbers.append(@more_numbers.swap_remove(slot) else never) }
}

internal fn FieldSets.renumber(edit self, moves: Renumbering) {
  proved require every slot: Slot { @more(slot) is none or moves.keeps(slot) }
  claim never panics
  claim terminates
  claim every slot: Slot {
    @more(slot) == if slot < moves.size { (old self).more(moves.sources[slot]) } else { none }
  }

  @more_numbers = moves.moved_keys(replace(edit @more_numbers, Map()))
}

// The claims above are written in terms of these definitions.

internal spec fn FieldSets.more(self, slot: Slot) -> [u32]? {
  if @more_numbers.get(slot) is some(numbers) { numbers } else { none }
}

// Whether an alternative's bits and its other numbers come to these, in some order.
internal spec fn spells(bits: FieldBits, more: [u32]?, numbers: [u32]) -> Bool {
  has_bit(bits, numbers_with_bits) == (more is not none) and every number: u32 {
    numbers.count_of(number)
      == Int(number < numbers_with_bits and has_bit(bits, number))
        + if more is some(others) { others.count_of(number) } else { 0 }
  }
}
