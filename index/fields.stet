// Keeps an index for each field that a rule names, and matches an item by counting its hits in
// them.
import ./bitmap
import ./condition { Condition }
import ./constraint { Constraint }
import ./counter { Counter }
import ./hits { Hits }
import ./field_index { FieldIndex }
import ./postings { Postings }
import ./query { Query }
import ./renumbering { Renumbering }
import ./slot { Slot }

// Says which fields a rule names. Each of the first fields has a bit, and the top bit says that the
// rule has others in more_numbers.
pub type FieldBits = u32

const numbers_with_bits = 31
const has_more: FieldBits = 1 << numbers_with_bits

pub type Fields<Field: Key + Copy + Owned, Value: Key + Ordered + Copy + Owned> {
  // A field's number is its place in named. It's reused once no rule names the field.
  numbers: Map<Field, u32>,
  named: List<Named<Field, Value>>,
  vacant_numbers: List<u32>,
  more_numbers: Map<Slot, List<u32>>,
  // The rules that have no conditions. Each needs one hit, and every item hits this list.
  unconditional: Postings,
  conditional_count: Size,
  counter: Counter,
  // The fields of the rule that's being added.
  drafted: List<u32>,
}

type Named<Field: Key + Copy + Owned, Value: Key + Ordered + Copy + Owned> {
  field: Field,
  rule_count: Size = 0,
  index: FieldIndex<Value> = FieldIndex.new(),
  draft: Draft<Value> = :unnamed,
}

// What the rule that's being added asks of a field: the condition at some position, or what several
// have been merged into.
type Draft<Value: Key + Ordered + Copy + Owned> = unnamed | lone(Size) | merged(Constraint<Value>)

pub fn Fields.new() -> Fields<Field, Value> {
  Fields {
    numbers: Map(),
    named: [],
    vacant_numbers: [],
    more_numbers: Map(),
    unconditional: Postings.of([]),
    conditional_count: 0,
    counter: Counter.new(),
    drafted: [],
  }
}

// Adds a rule in the next slot. Returns its fields, which `remove` needs.
pub fn Fields.add(edit self, slot: Slot, conditions: [Condition<Field, Value>]) -> FieldBits {
  if conditions.is_empty() {
    @unconditional.push(slot)
    @counter.add(slot, 1)
    return 0
  }

  @draft(conditions)
  var bits: FieldBits = 0
  for number in @drafted {
    edit named = @named[number]
    match named.draft {
      :lone(at) => named.index.add_condition(slot, conditions[at])
      :merged(merged) => named.index.add(slot, merged)
      :unnamed => never
    }

    named.draft = :unnamed
    named.rule_count += 1
    if number < numbers_with_bits {
      bits |= u32(1) << number
    } else {
      bits |= has_more
      @more_numbers.get_or_insert(slot, []).push(number)
    }
  }

  @counter.add(slot, @drafted.size)
  @conditional_count += 1
  bits
}

// Gathers a rule's conditions by field.
inline fn Fields.draft(edit self, conditions: [Condition<Field, Value>]) {
  @drafted.clear()
  for at, condition in conditions {
    number = @numbers.get(condition.field()) else @add_field(condition.field())
    edit draft = @named[number].draft
    match edit draft {
      :unnamed => {
        draft = :lone(at)
        @drafted.push(number)
      }
      :lone(first) => {
        var merged = constraint.of(conditions[first])
        merged.narrow(constraint.of(condition))
        draft = :merged(merged)
      }
      :merged(merged) => merged.narrow(constraint.of(condition))
    }
  }
}

fn Fields.add_field(edit self, field: Field) -> u32 {
  number = @vacant_numbers.pop() else {
    @named.push(Named<Field, Value> { field })
    u32(@named.size - 1)
  }

  @named[number].field = field
  @numbers[field] = number
  number
}

// Stops a rule from matching. It stays in its posting lists until they're renumbered.
pub fn Fields.remove(edit self, slot: Slot, bits: FieldBits) {
  @counter.remove(slot)
  if bits == 0 { return }

  @conditional_count -= 1
  bitmap.each_in_word(bits & ~has_more, 0, number => @release(number))
  if (bits & has_more) != 0 {
    numbers = @more_numbers.swap_remove(slot) else panic("a rule's other fields were lost")
    for number in numbers { @release(number) }
  }
}

// A field that no other rule names is dropped, so that queries stop reading it.
inline fn Fields.release(edit self, number: u32) {
  edit named = @named[number]
  named.rule_count -= 1
  if named.rule_count > 0 { return }

  named.index = FieldIndex.new()
  @numbers.swap_remove(named.field)
  @vacant_numbers.push(number)
}

// Takes the removed rules out of every posting list, and moves the others down into their slots.
pub fn Fields.renumber(edit self) -> Renumbering {
  moves = Renumbering.new(@counter.used_slots())
  @counter.renumber(moves)
  @unconditional.renumber(moves)
  for _, number in @numbers { @named[number].index.renumber(moves) }

  var more_numbers = Map<Slot, List<u32>>()
  for (slot, numbers) in take replace(edit @more_numbers, Map()).into_list() {
    more_numbers[moves.get(slot) else never] = numbers
  }

  @more_numbers = more_numbers
  moves
}

// Returns the slots of the rules that an item satisfies, in no particular order.
pub fn Fields.matching_slots(self, value_of: fn(Field) -> Value?) -> List<Slot> {
  var query = Query<Value> { hits: Hits.new(), near_misses: [] }, needs_listed_hit = false
  for field, number in @numbers {
    found = value_of(field)

    // A missing field only matters if every rule names it, and then it's nearly always one of the
    // first. Checking all the others would cost a cache miss for each.
    if found is none and number >= numbers_with_bits { continue }

    named = @named[number]
    bitmap_count = query.hits.bitmaps.size
    if found is some(value) { query.look_up(named.index, value) }

    // Every rule needs a hit on this field, and none can get it from a bitmap.
    if named.rule_count == @conditional_count and query.hits.bitmaps.size == bitmap_count {
      needs_listed_hit = true
    }
  }

  query.hits.add(@unconditional)
  var slots =
    @counter.complete_slots(query.hits, needs_listed_hit and @unconditional.form is :sorted(_))
  query.drop_near_misses(edit slots)
  slots
}
