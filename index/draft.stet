// Gathers the conditions that one alternative has on one field.
import ./condition { Condition, all_accept, names }
import ./constraint { Constraint }
import ./kinds { KindsOf }

// The condition at some position in the alternative, or what several have been merged into.
pub type Draft<Value: Key + Ordered + Copy + Owned, Kinds: KindsOf<Value>> =
  | unnamed
  | lone(Size)
  | merged(Constraint<Value, Kinds>)

// Takes in the condition at this position, after all the earlier ones on its field.
internal inline fn Draft.add<Value: Key + Ordered + Copy + Owned, Kinds: KindsOf<Value>, Field: Key + Copy + Owned>(
  edit self,
  conditions: [Condition<Field, Value>],
  at: Size,
) {
  proved require at < conditions.size and @stands_for(conditions, at, conditions[at].field())
  claim @stands_for(conditions, at + 1, conditions[at].field())

  match edit self {
    :unnamed => self = :lone(at)
    :lone(first) => {
      var merged = constraint.of<Field, Value, Kinds>(conditions[first])
      merged.narrow(constraint.of(conditions[at]))
      self = :merged(merged)
    }
    :merged(merged) => merged.narrow(constraint.of(conditions[at]))
  }
}

// Whether the draft allows just the values that the first few conditions accept for a field.
internal spec fn Draft.stands_for<Value: Key + Ordered + Copy + Owned, Kinds: KindsOf<Value>, Field: Key + Copy + Owned>(
  self,
  conditions: [Condition<Field, Value>],
  count: Int,
  field: Field,
) -> Bool {
  0 <= count <= conditions.size
    and (self is not :unnamed) == names(conditions[..count], field)
    and match self {
      :unnamed => true
      :lone(at) => at < count and every value: Value {
        conditions[at].accepts_by_kind<Kinds>(value)
          == all_accept<Field, Value, Kinds>(conditions[..count], field, value)
      }
      :merged(merged) => every value: Value {
        merged.allows(value) == all_accept<Field, Value, Kinds>(conditions[..count], field, value)
      }
    }
}

// A condition changes nothing for the other fields.
internal proof fn ignores_other_fields<Value: Key + Ordered + Copy + Owned, Kinds: KindsOf<Value>, Field: Key + Copy + Owned>(
  draft: Draft<Value, Kinds>,
  conditions: [Condition<Field, Value>],
  at: Int,
  field: Field,
) {
  require 0 <= at < conditions.size
  claim if draft.stands_for(conditions, at, field) and conditions[at].field() != field {
    draft.stands_for(conditions, at + 1, field)
  }
}
