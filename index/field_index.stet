// Indexes the constraints that rules put on one field, to find those that allow a value.
import ./constraint { Constraint }
import ./range_tree { Entry, RangeTree }
import ./slot { Slot, push_all }

// A posting list holds the rules that list a value. It's a Set so that a rule can leave a long one
// in constant time.
pub type FieldIndex<Value: Key + Ordered + Copy + Owned> {
  constraints: Map<Slot, Constraint<Value>>,
  posting_lists: Map<Value, Set<Slot>>,
  ranges: RangeTree<Value>,
}
  claim @ranges.is_ordered()
  // The posting lists and the ranges hold just what the constraints say.
  claim every slot: Slot {
    every value: Value {
      is_posted(@posting_lists, value, slot)
        == (@constraints.get(slot) is some(:values(values)) and values.has(value))
    }
  }
  claim every entry: Entry<Value> {
    @ranges.has(entry)
      == (@constraints.get(entry.slot) is some(:range(range)) and range == entry.range)
  }

pub fn FieldIndex.new() -> FieldIndex<Value> {
  claim result.is_empty()

  FieldIndex { constraints: Map(), posting_lists: Map(), ranges: RangeTree.new() }
}

pub fn FieldIndex.is_empty(self) -> Bool { @constraints.is_empty() }

// Adds the constraint of a rule that has none on this field yet.
pub fn FieldIndex.add(edit self, slot: Slot, take constraint: Constraint<Value>) {
  require not @constraints.has(slot)
  claim @has(slot) and @agrees_except_on(slot, old self)
  claim every value: Value { @allows(slot, value) == (old constraint).allows(value) }

  match constraint {
    :values(values) => post(edit @posting_lists, values, slot)
    :range(range) => @ranges.insert(Entry { range, slot })
  }

  @constraints[slot] = constraint
}

// Removes a rule's constraint, if it has one.
pub fn FieldIndex.remove(edit self, slot: Slot) {
  claim not @has(slot) and @agrees_except_on(slot, old self)

  constraint = @constraints.swap_remove(slot) else return
  match take constraint {
    :values(values) => unpost(edit @posting_lists, values, slot)
    :range(range) => @ranges.remove(Entry { range, slot })
  }
}

// Appends the slot of each rule whose constraint allows the value.
pub fn FieldIndex.collect(self, value: Value, edit hits: List<Slot>) {
  claim every slot: Slot {
    hits.count_of(slot) == (old hits).count_of(slot) + Int(@allows(slot, value))
  } by {
    counts_range_hit(self, value, slot)
  }

  if @posting_lists.get(value) is some(slots) { push_all(edit hits, slots) }
  @ranges.collect(value, edit hits)
}

fn post<Value: Key + Copy + Owned>(
  edit lists: Map<Value, Set<Slot>>,
  values: Set<Value>,
  slot: Slot,
) {
  claim every key: Value {
    is_posted(lists, key, slot) == (is_posted(old lists, key, slot) or values.has(key))
  }

  claim differ_only_on(slot, lists, old lists)

  for value in values {
    invariant every key: Value {
      is_posted(lists, key, slot)
        == (is_posted(old lists, key, slot) or (values.has(key) and not _rest.has(key)))
    }

    invariant differ_only_on(slot, lists, old lists)

    lists.get_or_insert(value, Set()).add(slot)
  }
}

// A posting list that this empties is removed too.
fn unpost<Value: Key + Copy + Owned>(
  edit lists: Map<Value, Set<Slot>>,
  values: Set<Value>,
  slot: Slot,
) {
  claim every key: Value {
    is_posted(lists, key, slot) == (is_posted(old lists, key, slot) and not values.has(key))
  }

  claim differ_only_on(slot, lists, old lists)

  for value in values {
    invariant every key: Value {
      is_posted(lists, key, slot)
        == (is_posted(old lists, key, slot) and (_rest.has(key) or not values.has(key)))
    }

    invariant differ_only_on(slot, lists, old lists)

    edit slots = lists[value]
    slots.swap_remove(slot)
    if slots.is_empty() { lists.swap_remove(value) }
  }
}

// The claims above are written in terms of these definitions.

pub spec fn FieldIndex.has(self, slot: Slot) -> Bool { @constraints.has(slot) }

pub spec fn FieldIndex.allows(self, slot: Slot, value: Value) -> Bool {
  @constraints.get(slot) is some(constraint) and constraint.allows(value)
}

pub spec fn FieldIndex.agrees_except_on(self, changed: Slot, other: FieldIndex<Value>) -> Bool {
  every slot: Slot {
    slot == changed or identical(@constraints.get(slot), other.constraints.get(slot))
  }
}

spec fn is_posted<Value: Key + Copy + Owned>(
  lists: Map<Value, Set<Slot>>,
  value: Value,
  slot: Slot,
) -> Bool {
  lists.get(value) is some(slots) and slots.has(slot)
}

spec fn differ_only_on<Value: Key + Copy + Owned>(
  changed: Slot,
  a: Map<Value, Set<Slot>>,
  b: Map<Value, Set<Slot>>,
) -> Bool {
  every value: Value {
    every slot: Slot {
      slot == changed or is_posted(a, value, slot) == is_posted(b, value, slot)
    }
  }
}

proof fn counts_range_hit<Value: Key + Ordered + Copy + Owned>(
  index: FieldIndex<Value>,
  value: Value,
  slot: Slot,
) {
  claim index.ranges.hit_count(value, slot)
    == Int(index.constraints.get(slot) is some(:range(range)) and range.contains(value))

  if index.constraints.get(slot) is some(:range(range)) and range.contains(value) {
    range_tree.counts_one_hit(index.ranges, value, Entry { range, slot })
  } else {
    range_tree.counts_no_hit(index.ranges, value, slot)
  }
}
