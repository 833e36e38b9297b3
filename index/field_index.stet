// Indexes the constraints that rules put on one field, to find those that allow a value.
import ./constraint { Constraint }
import ./range_tree { Entry, RangeTree }
import ./slot { Slot }

// A posting list holds the rules that list a value. It's a Set so that a rule can leave a long one
// in constant time.
pub type FieldIndex<Value: Key + Ordered + Copy + Owned> {
  constraints: Map<Slot, Constraint<Value>>,
  posting_lists: Map<Value, Set<Slot>>,
  ranges: RangeTree<Value>,
}

pub fn FieldIndex.new() -> FieldIndex<Value> {
  FieldIndex { constraints: Map(), posting_lists: Map(), ranges: RangeTree.new() }
}

pub fn FieldIndex.is_empty(self) -> Bool { @constraints.is_empty() }

// Adds the constraint of a rule that has none on this field yet.
pub fn FieldIndex.add(edit self, slot: Slot, take constraint: Constraint<Value>) {
  match constraint {
    :values(values) => for value in values { @posting_lists.get_or_insert(value, Set()).add(slot) }
    :range(range) => @ranges.insert(Entry { range, slot })
  }

  @constraints[slot] = constraint
}

// Removes a rule's constraint, if it has one, and any posting list that this empties.
pub fn FieldIndex.remove(edit self, slot: Slot) {
  constraint = @constraints.swap_remove(slot) else return
  match take constraint {
    :values(values) => for value in values {
      edit slots = @posting_lists[value]
      slots.swap_remove(slot)
      if slots.is_empty() { @posting_lists.swap_remove(value) }
    }
    :range(range) => @ranges.remove(Entry { range, slot })
  }
}

// Appends the slot of each rule whose constraint allows the value.
pub fn FieldIndex.collect(self, value: Value, edit hits: List<Slot>) {
  if @posting_lists.get(value) is some(slots) {
    for slot in slots { hits.push(slot) }
  }

  @ranges.collect(value, edit hits)
}
