// The terms that the laws are written in, and the comparison of answers that they share.
part of proved

// What the README says a rule means. It shares no code with the index, and so no mistake.
pub spec fn is_met(item: Item, rule: Rule<Text, Scalar>) -> Bool {
  (any clause in rule.alternatives { passes(item, clause) })
    and not any clause in rule.exceptions { passes(item, clause) }
}

pub spec fn passes(item: Item, conditions: [Condition<Text, Scalar>]) -> Bool {
  passes_in_plain_order(item, conditions) and every condition in conditions {
    match condition {
      :equals(_, _) | :one_of(_, _) | :present(_) => true
      :at_least(field, low) | :greater_than(field, low) => has_kind_of(item, field, low)
      :at_most(field, high) | :less_than(field, high) => has_kind_of(item, field, high)
      :between(field, low, high) => has_kind_of(item, field, low) and has_kind_of(item, field, high)
    }
  }
}

pub spec fn passes_in_plain_order(item: Item, conditions: [Condition<Text, Scalar>]) -> Bool {
  every condition in conditions {
    match condition {
      :equals(field, wanted) => item.get(field) == wanted
      :one_of(field, choices) => item.get(field) is some(value) and choices.has(value)
      :at_least(field, low) => item.get(field) is some(value) and value >= low
      :at_most(field, high) => item.get(field) is some(value) and value <= high
      :greater_than(field, low) => item.get(field) is some(value) and value > low
      :less_than(field, high) => item.get(field) is some(value) and value < high
      :between(field, low, high) => item.get(field) is some(value) and low <= value <= high
      :present(field) => item.get(field) is not none
    }
  }
}

spec fn has_kind_of(item: Item, field: Text, end: Scalar) -> Bool {
  item.get(field) is some(value) and is_text(value) == is_text(end)
}

const least_text = Scalar.of_text("")

spec fn is_text(value: Scalar) -> Bool { value >= least_text }

spec fn ends_at(condition: Condition<Text, Scalar>, field: Text, end: Scalar) -> Bool {
  condition.field() == field and match condition {
    :equals(_, _) | :one_of(_, _) | :present(_) => false
    :at_least(_, x) | :at_most(_, x) | :greater_than(_, x) | :less_than(_, x) => end == x
    :between(_, low, high) => end == low or end == high
  }
}

spec fn have_same_members(a: [Clause<Text, Scalar>], b: [Clause<Text, Scalar>]) -> Bool {
  (every clause in a { b.has(clause) }) and every clause in b { a.has(clause) }
}

// A set of ids has only one ascending order.
fn are_same(a: [Text], b: [Text]) -> Bool {
  proved require a.strictly_sorted((x, y) => x < y) and b.strictly_sorted((x, y) => x < y)
  claim result == (a == b)
  claim if (every id: Text { a.has(id) == b.has(id) }) { result }

  proof if (every id: Text { a.has(id) == b.has(id) }) {
    same_members_sorted(a, b, (x, y) => x < y)
  }

  a == b
}
