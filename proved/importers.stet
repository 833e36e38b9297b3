// An importer that relies on a claim proves the package again, for its own values and its own
// value_of. These aren't laws. They have the gate try the hardest of those, so that such a release
// doesn't fail.
part of proved

// The prover knows less about the order of lists than that of numbers or texts.
pub fn lists_can_be_values(
  edit index: RuleIndex<Int, Text, List<Int>>,
  id: Int,
  conditions: [Condition<Text, List<Int>>],
  item: Map<Text, List<Int>>,
) -> Bool {
  claim succeeds and index.has(id)
  claim succeeds and result == satisfies<Text, List<Int>>(field => item.get(field), conditions)

  index.remove(id)
  index.add(id, conditions)
  index.matches(field => item.get(field)).has(id)
}

// A value_of may change things, use a port and never give the same value twice. No claim can then
// say what matches, but all the others have to hold.
pub fn value_of_can_do_anything(
  index: Index,
  fields: [Text],
  edit item: Item,
) -> (List<Text>, List<Text>) {
  claim result.0.strictly_sorted((a, b) => a < b) and result.1.strictly_sorted((a, b) => a < b)

  found = index.matches(field => take_or_ask(edit item, field))
  (found, index.matches_listed(fields, field => take_or_ask(edit item, field)))
}

port Outside {
  value_of(field: Str) -> Scalar?
}

fn take_or_ask(edit item: Item, field: Text) -> Scalar? {
  item.swap_remove(field) else Outside.value_of(field)
}
