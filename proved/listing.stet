// The laws of NOTES.md's rule 8, about a query that lists its fields.
part of proved

pub fn listed_answer(index: Index, fields: [Text], item: Item) -> List<Text> {
  claim every id: Text {
    result.has(id) == (index.rule_of(id) is some(rule) and is_met_if_listed(fields, item, rule))
  }

  claim result.strictly_sorted((a, b) => a < b)
  claim before read_field(_, field) { fields.has(field) }
  claim never panics
  claim terminates

  prove every clause: Clause<Text, Scalar> {
    passes_if_listed(fields, item, clause) == satisfies_if_listed<Text, Scalar, NumberOrText>(
      fields,
      field => read_field(item, field),
      clause,
    )
  }

  index.matches_listed(fields, field => read_field(item, field))
}

// This has a name so that a claim can say when it's called.
fn read_field(item: Item, field: Text) -> Scalar? { item.get(field) }

// Listing fields gives the answer of `matches` for an item that has only those, whatever values the
// others have.
pub fn unlisted_fields_are_missing(index: Index, fields: [Text], item: Item, part: Item) -> Bool {
  claim if is_listed_part(part, fields, item) { result }

  listed = listed_answer(index, fields, item)
  plain = answer(index, part)
  prove if is_listed_part(part, fields, item) {
    every id: Text { listed.has(id) == plain.has(id) }
  } by {
    prove every id: Text { listed.has(id) == plain.has(id) } by {
      if index.rule_of(id) is some(rule) { is_met_by_part(part, fields, item, rule) }
    }
  }

  are_same(listed, plain)
}

// Nobody misses a match, or gets a false one, because a tag was listed twice or out of order, or
// because a field that the item lacks was listed too.
pub fn any_full_list_will_do(index: Index, fields: [Text], item: Item) -> Bool {
  claim if (every field, _ in item { fields.has(field) }) { result }

  unlisted_fields_are_missing(index, fields, item, item)
}

// The claims above are written in terms of these definitions, and need this lemma.

pub spec fn is_met_if_listed(fields: [Text], item: Item, rule: Rule<Text, Scalar>) -> Bool {
  (any clause in rule.alternatives { passes_if_listed(fields, item, clause) })
    and not any clause in rule.exceptions { passes_if_listed(fields, item, clause) }
}

spec fn passes_if_listed(
  fields: [Text],
  item: Item,
  conditions: [Condition<Text, Scalar>],
) -> Bool {
  passes(item, conditions) and every each in conditions { fields.has(each.field()) }
}

spec fn is_listed_part(part: Item, fields: [Text], item: Item) -> Bool {
  every field: Text {
    part.get(field) == if fields.has(field) { item.get(field) } else { none }
  }
}

proof fn is_met_by_part(part: Item, fields: [Text], item: Item, rule: Rule<Text, Scalar>) {
  require is_listed_part(part, fields, item)
  claim is_met(part, rule) == is_met_if_listed(fields, item, rule)

  // The two agree on each clause, of either sort.
  prove every clause in rule.alternatives {
    passes(part, clause) == passes_if_listed(fields, item, clause)
  }

  prove every clause in rule.exceptions {
    passes(part, clause) == passes_if_listed(fields, item, clause)
  }
}
