// Indexes the constraints that rules put on one field, to find those that allow a value.
import ./condition { Condition }
import ./constraint { Constraint }
import ./postings { Postings }
import ./range { Range }
import ./renumbering { Renumbering }
import ./slot { Slot }
import ./window { Window }
import ./windows { Windows }

// A rule is added once at most, and after all those with lower slots.
pub type FieldIndex<Value: Key + Ordered + Copy + Owned> {
  posting_lists: Map<Value, Postings>,
  ranges: Windows<Value>?,
}

pub fn FieldIndex.new() -> FieldIndex<Value> { FieldIndex { posting_lists: Map(), ranges: none } }

pub fn FieldIndex.add(edit self, slot: Slot, constraint: Constraint<Value>) {
  match constraint {
    :values(values) => for value in values { @post(slot, value) }
    :range(range) => @add_range(slot, range)
  }
}

// Does what `add` does with the constraint of a lone condition, but builds no Set.
pub inline fn FieldIndex.add_condition<Value: Key + Ordered + Copy + Owned, Field: Key + Copy + Owned>(
  edit self,
  slot: Slot,
  condition: Condition<Field, Value>,
) {
  match condition {
    :equals(_, value) => @post(slot, value)
    :one_of(_, values) => for value in values { @post(slot, value) }
    else => @add(slot, constraint.of(condition))
  }
}

inline fn FieldIndex.post(edit self, slot: Slot, value: Value) {
  @posting_lists.get_or_insert_by(value, () => Postings.of([])).push_unique(slot)
}

fn FieldIndex.add_range(edit self, slot: Slot, range: Range<Value>) {
  if @ranges is none { @ranges = Windows.new() }
  edit windows = @ranges else never
  windows.add(slot, range)
}

// The rules that list a value.
pub inline fn FieldIndex.posting_list(self, value: Value) -> read Postings? {
  from self

  @posting_lists.get(value)
}

// The rules whose ranges contain a value, or come close.
pub inline fn FieldIndex.window(self, value: Value) -> read Window<Value>? {
  from self

  if @ranges is some(windows) { windows.around(value) } else { none }
}

// A posting list that this empties is removed too.
pub fn FieldIndex.renumber(edit self, moves: Renumbering) {
  for _, edit postings in @posting_lists { postings.renumber(moves) }
  @posting_lists.retain((_, postings) => postings.size > 0)
  @posting_lists.shrink_to_fit()
  if edit @ranges is some(windows) { windows.renumber(moves) }
}
