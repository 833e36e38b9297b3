// Keeps an index for each field that a rule names.
import ./constraint { Constraint }
import ./field_index { FieldIndex }
import ./slot { Slot }

pub type Fields<Field: Key + Copy + Owned, Value: Key + Ordered + Copy + Owned> {
  indexes: Map<Field, FieldIndex<Value>>,
}

pub fn Fields.new() -> Fields<Field, Value> { Fields { indexes: Map() } }

// Adds the constraints of a rule that has none yet. Returns their fields, which `remove` needs.
pub fn Fields.add(
  edit self,
  slot: Slot,
  take constraints: Map<Field, Constraint<Value>>,
) -> List<Field> {
  spec given = old constraints
  spec was_free = (old self).are_listed(slot, [])

  claim if was_free {
    every field: Field { @has(slot, field) == given.has(field) }
  }

  claim if was_free { @follows(slot, given) }
  claim if was_free {
    @are_listed(slot, result) and @field_count(slot) == result.size
  }

  claim @agrees_except_on(slot, old self)

  var fields = List<Field>()
  for at, (field, constraint) in take constraints.into_list() {
    invariant if was_free {
      every other: Field {
        @has(slot, other) == (given.position(other) is some(position) and position < at)
      }
    }

    invariant if was_free { @follows(slot, given) }
    invariant if was_free {
      @are_listed(slot, fields) and @field_count(slot) == fields.size
    }

    invariant @agrees_except_on(slot, old self)

    @add_to_field(slot, field, constraint)
    fields.push(field)
  }

  fields
}

fn Fields.add_to_field(edit self, slot: Slot, field: Field, take constraint: Constraint<Value>) {
  claim every other: Field {
    @has(slot, other) == (other == field or (old self).has(slot, other))
  }

  claim every other: Field {
    every value: Value {
      @allows(slot, other, value)
        == if other == field {
          (old constraint).allows(value)
        } else {
          (old self).allows(slot, other, value)
        }
    }
  }

  claim @field_count(slot) == (old self).field_count(slot) + 1
  claim @agrees_except_on(slot, old self)

  @indexes.get_or_insert_by(field, FieldIndex.new).add(slot, constraint)
}

// Removes a rule's constraints, which are on these fields. A field that no other rule names is
// dropped, so that queries stop reading it.
pub fn Fields.remove(edit self, slot: Slot, fields: [Field]) {
  claim if (old self).are_listed(slot, fields) { @are_listed(slot, []) }
  claim @agrees_except_on(slot, old self)

  for at, field in fields {
    invariant if (old self).are_listed(slot, fields) { @are_listed(slot, fields[at..]) }

    @remove_from_field(slot, field)
  }
}

fn Fields.remove_from_field(edit self, slot: Slot, field: Field) {
  claim every other: Field {
    @has(slot, other) == (other != field and (old self).has(slot, other))
  }

  claim @agrees_except_on(slot, old self)

  edit index = @indexes[field]
  index.remove(slot)
  if index.is_empty() { @indexes.swap_remove(field) }
}

// Returns a rule's slot once for each of its constraints that the item meets.
pub fn Fields.hits(self, value_of: fn(Field) -> Value?) -> List<Slot> {
  claim every slot: Slot { result.count_of(slot) <= @field_count(slot) }
  claim every slot: Slot {
    (result.count_of(slot) == @field_count(slot)) == every field: Field {
      if @has(slot, field) {
        value_of(field) is some(value) and @allows(slot, field, value)
      }
    }
  }

  var hits = List<Slot>()
  for at in 0..@indexes.size {
    spec done = @indexes.entry_list()[..at]

    invariant every slot: Slot {
      hits.count_of(slot) <= done.count(entry => entry.value.has(slot))
    }

    invariant every slot: Slot {
      (hits.count_of(slot) == done.count(entry => entry.value.has(slot))) == every entry in done {
        if entry.value.has(slot) {
          value_of(entry.key) is some(value) and entry.value.allows(slot, value)
        }
      }
    }

    if value_of(@indexes.key_at(at)) is some(value) {
      @indexes.value_at(at).collect(value, edit hits)
    }
  }

  hits
}

// The claims above are written in terms of these definitions.

// Whether a rule has a constraint on the field.
pub spec fn Fields.has(self, slot: Slot, field: Field) -> Bool {
  @indexes.get(field) is some(index) and index.has(slot)
}

pub spec fn Fields.allows(self, slot: Slot, field: Field, value: Value) -> Bool {
  @indexes.get(field) is some(index) and index.allows(slot, value)
}

// How many fields a rule has constraints on.
pub spec fn Fields.field_count(self, slot: Slot) -> Int {
  @indexes.entry_list().count(entry => entry.value.has(slot))
}

// The list has each field that the rule has a constraint on, once, and no other.
pub spec fn Fields.are_listed(self, slot: Slot, fields: [Field]) -> Bool {
  every field: Field { fields.count_of(field) == Int(@has(slot, field)) }
}

// Wherever a rule has a constraint, it allows the same values as the one that's given here.
pub spec fn Fields.follows(self, slot: Slot, constraints: Map<Field, Constraint<Value>>) -> Bool {
  every field: Field {
    every value: Value {
      if @has(slot, field) {
        constraints.get(field) is some(constraint)
          and @allows(slot, field, value) == constraint.allows(value)
      }
    }
  }
}

pub spec fn Fields.agrees_except_on(self, changed: Slot, other: Fields<Field, Value>) -> Bool {
  every slot: Slot {
    if slot != changed {
      @field_count(slot) == other.field_count(slot) and every field: Field {
        @has(slot, field) == other.has(slot, field) and every value: Value {
          @allows(slot, field, value) == other.allows(slot, field, value)
        }
      }
    }
  }
}
