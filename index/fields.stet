// Keeps an index for each field that a rule names.
import ./constraint { Constraint }
import ./field_index { FieldIndex }
import ./slot { Slot }

pub type Fields<Field: Key + Copy + Owned, Value: Key + Ordered + Copy + Owned> {
  indexes: Map<Field, FieldIndex<Value>>,
}

pub fn Fields.new() -> Fields<Field, Value> { Fields { indexes: Map() } }

// Adds the constraints of a rule that has none yet.
pub fn Fields.add(edit self, slot: Slot, take constraints: Map<Field, Constraint<Value>>) {
  for (field, constraint) in take constraints.into_list() {
    @indexes.get_or_insert_by(field, FieldIndex.new).add(slot, constraint)
  }
}

// Removes a rule's constraints, which are on these fields. A field that no other rule names is
// dropped, so that queries stop reading it.
pub fn Fields.remove(edit self, slot: Slot, fields: [Field]) {
  for field in fields {
    edit index = @indexes[field]
    index.remove(slot)
    if index.is_empty() { @indexes.swap_remove(field) }
  }
}

// Returns a rule's slot once for each of its constraints that the item meets.
pub fn Fields.hits(self, value_of: fn(Field) -> Value?) -> List<Slot> {
  var hits = List<Slot>()
  for field, index in @indexes {
    if value_of(field) is some(value) { index.collect(value, edit hits) }
  }

  hits
}
