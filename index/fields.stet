// Keeps an index for each field that a rule names, and matches an item by counting its hits in
// them.
import ./condition { Condition }
import ./counter { Counter }
import ./field_sets { FieldBits, FieldSets, numbers_with_bits }
import ./field_table { FieldTable }
import ./hits { Hits }
import ./postings { Postings }
import ./query { Query }
import ./renumbering { Renumbering }
import ./slot { Slot }

pub type Fields<Field: Key + Copy + Owned, Value: Key + Ordered + Copy + Owned> {
  table: FieldTable<Field, Value>,
  sets: FieldSets,
  // The rules that have no conditions. Each needs one hit, and every item hits this list.
  unconditional: Postings,
  conditional_count: Size,
  counter: Counter,
  // The numbers of the fields of the rule that's being added or removed.
  scratch: List<u32>,
}

pub fn Fields.new() -> Fields<Field, Value> {
  Fields {
    table: FieldTable.new(),
    sets: FieldSets.new(),
    unconditional: Postings.of([]),
    conditional_count: 0,
    counter: Counter.new(),
    scratch: [],
  }
}

// Adds a rule in the next slot. Returns its fields, which `remove` needs.
pub fn Fields.add(edit self, slot: Slot, conditions: [Condition<Field, Value>]) -> FieldBits {
  @table.add(slot, conditions, edit @scratch)
  bits = @sets.add(slot, @scratch)
  @counter.add(slot, max(@scratch.size, 1))
  if conditions.is_empty() { @unconditional.push(slot) } else { @conditional_count += 1 }
  bits
}

// Stops a rule from matching. It stays in its posting lists until they're renumbered.
pub fn Fields.remove(edit self, slot: Slot, bits: FieldBits) {
  @counter.remove(slot)
  @sets.remove(slot, bits, edit @scratch)
  @table.release_all(@scratch)
  if not @scratch.is_empty() { @conditional_count -= 1 }
}

// Takes the removed rules out of every posting list, and moves the others down into their slots.
pub fn Fields.renumber(edit self) -> Renumbering {
  moves = Renumbering.new(@counter.used_slots())
  @counter.renumber(moves)
  @unconditional.renumber(moves)
  @table.renumber(moves)
  @sets.renumber(moves)
  moves
}

// Returns the slots of the rules that an item satisfies, in no particular order.
pub fn Fields.matching_slots(self, value_of: fn(Field) -> Value?) -> List<Slot> {
  var query = Query<Value> { hits: Hits.new(), near_misses: [] }, needs_listed_hit = false
  for field, number in @table.numbers {
    found = value_of(field)

    // A missing field only matters if every rule names it, and then it's nearly always one of the
    // first. Checking all the others would cost a cache miss for each.
    if found is none and number >= numbers_with_bits { continue }

    named = @table.named[number]
    bitmap_count = query.hits.bitmaps.size
    if found is some(value) { query.look_up(named.index, value) }

    // Every rule needs a hit on this field, and none can get it from a bitmap.
    if named.rule_count == @conditional_count and query.hits.bitmaps.size == bitmap_count {
      needs_listed_hit = true
    }
  }

  query.hits.add(@unconditional)
  var slots =
    @counter.complete_slots(query.hits, needs_listed_hit and @unconditional.form is :sorted(_))
  query.drop_near_misses(edit slots)
  slots
}
