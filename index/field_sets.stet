// Remembers which fields each rule names, so that it can be removed.
import masks
import ./renumbering { Renumbering }
import ./slot { Slot }

// Each of the first fields has a bit, and the top bit says that the rule has others in
// more_numbers.
type FieldBits = u32

internal const numbers_with_bits = 31
const has_more: FieldBits = 1 << numbers_with_bits

pub type FieldSets { bits: List<FieldBits>, more_numbers: Map<Slot, List<u32>> }

internal fn FieldSets.new() -> FieldSets {
  claim result.slot_count() == 0 and every slot: Slot { result.more(slot) is none }

  FieldSets { bits: [], more_numbers: Map() }
}

internal inline fn FieldSets.add(edit self, slot: Slot, numbers: [u32]) {
  proved require slot == @slot_count() and @more(slot) is none
  proved require every number: u32 { numbers.count_of(number) <= 1 }
  claim never panics
  claim terminates
  claim @slot_count() == slot + 1 and @remembers(slot, numbers)
  claim every other: Slot { other == slot or @has_as(other, old self, other) }

  var bits: FieldBits = 0, more = List<u32>()
  for at, number in numbers {
    invariant not has_bit(bits, numbers_with_bits)
    invariant every each: u32 {
      numbers[..at].count_of(each) == Int(has_bit(bits, each)) + more.count_of(each)
    }

    prove numbers[..at].count_of(number) == 0
    if number < numbers_with_bits { bits = with_bit(bits, number) } else { more.push(number) }
  }

  if not more.is_empty() {
    @more_numbers[slot] = more
    bits = with_bit(bits, numbers_with_bits)
  }

  @bits.push(bits)
}

inline fn with_bit(bits: FieldBits, number: u32) -> FieldBits {
  proved require number < 32
  claim every k in 0..64 { has_bit(result, k) == (k == number or has_bit(bits, k)) }

  bits | (u32(1) << number)
}

// Forgets a rule, and sets numbers to those of its fields.
internal inline fn FieldSets.remove(edit self, slot: Slot, edit numbers: List<u32>) {
  proved require slot < @slot_count()
  proved require has_bit(@bits_of(slot), numbers_with_bits) == (@more(slot) is not none)
  claim never panics
  claim terminates
  claim (old self).remembers(slot, numbers) and @more(slot) is none
  claim @slot_count() == (old self).slot_count()
  claim every other: Slot { other == slot or @has_as(other, old self, other) }

  numbers.clear()
  bits = @bits[slot]
  var rest = u64(bits & ~has_more)
  prove every k in 0..64 {
    has_bit(rest, k) == (k < numbers_with_bits and has_bit(bits, k))
  }

  while rest != 0 {
    decreases rest
    invariant every k in 0..64 {
      if has_bit(rest, k) { k < numbers_with_bits and has_bit(bits, k) }
    }

    invariant every each: u32 {
      numbers.count_of(each)
        == Int(each < numbers_with_bits and has_bit(bits, each) and not has_bit(rest, each))
    }

    numbers.push(u32(masks.first_set_bit(rest)))
    rest = masks.clear_first_set_bit(rest)
  }

  if (bits & has_more) != 0 { numbers.append(@more_numbers.swap_remove(slot) else never) }
}

internal fn FieldSets.renumber(edit self, moves: Renumbering) {
  proved require every slot: Slot { @more(slot) is none or moves.keeps(slot) }
  proved require every slot in moves.sources { slot < @slot_count() }
  claim never panics
  claim terminates
  claim @slot_count() == moves.size
  claim every slot: Slot {
    if slot < moves.size {
      @has_as(slot, old self, moves.sources[slot])
    } else {
      @more(slot) is none
    }
  }

  @bits = moves.kept_slots().map(slot => @bits[slot])
  @more_numbers = moves.moved_keys(replace(edit @more_numbers, Map()))
}

// The claims above are written in terms of these definitions.

internal spec fn FieldSets.slot_count(self) -> Int { @bits.size }

internal spec fn FieldSets.bits_of(self, slot: Slot) -> u32 { @bits.get(slot) else 0 }

internal spec fn FieldSets.more(self, slot: Slot) -> [u32]? {
  if @more_numbers.get(slot) is some(numbers) { numbers } else { none }
}

// Whether a slot has the fields that one had in other sets.
internal spec fn FieldSets.has_as(self, slot: Slot, other: FieldSets, other_slot: Slot) -> Bool {
  @bits_of(slot) == other.bits_of(other_slot) and @more(slot) == other.more(other_slot)
}

// Whether a rule's bits and its other numbers come to these, in some order.
internal spec fn FieldSets.remembers(self, slot: Slot, numbers: [u32]) -> Bool {
  bits = @bits_of(slot)
  more = @more(slot)
  has_bit(bits, numbers_with_bits) == (more is not none) and every number: u32 {
    numbers.count_of(number)
      == Int(number < numbers_with_bits and has_bit(bits, number))
        + if more is some(others) { others.count_of(number) } else { 0 }
  }
}
