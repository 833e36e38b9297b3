// A rule matches if any of its alternatives holds.
import ruleindex { DuplicateId, Scalar, ScalarIndex }

type Index = ScalarIndex<Text, Text>

fn text(word: Str) -> Scalar { Scalar.of_text(word) }

fn int(number: Int) -> Scalar { Scalar.of_int(number) }

fn answer(index: Index, item: [(Text, Scalar)]) -> List<Text> {
  values = Map.of_pairs(item)
  index.matches(field => values.get(field))
}

test "conditions in different alternatives never combine, even on one field" {
  var index = Index.new()
  index.add_any("homes", [
    [:equals("town", text("York")), :at_least("beds", int(3))],
    [:equals("town", text("Leeds")), :at_most("price", int(200))],
  ])

  expect answer(index, [("town", text("York")), ("beds", int(2)), ("price", int(150))]) == []
  expect answer(index, [("town", text("Leeds")), ("beds", int(4)), ("price", int(250))]) == []
  expect answer(index, [("town", text("Leeds")), ("price", int(200))]) == ["homes"]

  index.add_any("split", [[:at_least("x", int(10))], [:less_than("x", text("m"))]])
  for x in [int(10), text("a")] { expect answer(index, [("x", x)]) == ["split"] }
  for x in [int(9), text("m")] { expect answer(index, [("x", x)]) == [] }
}

test "a rule with no alternatives never matches, and one with two that hold comes back once" {
  var index = Index.new()
  index.add_any("none", [])
  index.add_any("twice", [[], []])
  expect index.size() == 2
  expect answer(index, []) == ["twice"] and answer(index, [("x", int(1))]) == ["twice"]
  expect index.add("none", []) fails DuplicateId {}
  for id in ["none", "twice"] { expect index.remove(id) }
  expect index.size() == 0 and answer(index, []) == []
}
