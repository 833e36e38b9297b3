// In a ScalarIndex, a range only holds for values of its own kind.
import ruleindex { Condition, RuleIndex, Scalar, ScalarIndex }

type Index = ScalarIndex<Text, Text>
type Rule = List<Condition<Text, Scalar>>

fn text(word: Str) -> Scalar { Scalar.of_text(word) }

fn int(number: Int) -> Scalar { Scalar.of_int(number) }

fn float(number: F64) -> Scalar { Scalar.of_float(number) else panic("not a number") }

// The answer for an item that has this value in every field.
fn answer(index: Index, value: Scalar) -> List<Text> { index.matches(_ => value) }

fn alerts_for(index: Index, status: Scalar, seconds: Scalar) -> List<Text> {
  index.matches(field => if field == "status" { status } else { seconds })
}

test "a text sets off no alert on numbers, even if it looks like one" {
  var index = Index.new()
  index.add("all", [])
  index.add("down", [:at_least("status", int(500))])
  index.add("slow", [:greater_than("seconds", int(2))])
  expect alerts_for(index, text("-"), text("-")) == ["all"]
  expect alerts_for(index, text("200"), float(0.1)) == ["all"]
  expect alerts_for(index, int(503), float(2.5)) == ["all", "down", "slow"]
}

test "a range of texts matches no number, and the empty text is text" {
  var index = Index.new()
  index.add("early", [:less_than("name", text("m"))])
  index.add("upto", [:at_most("name", text(""))])
  for name in [int(3), float(F64.infinity()), text("m")] { expect answer(index, name) == [] }
  expect answer(index, text("")) == ["early", "upto"]
  expect answer(index, text("a")) == ["early"]
}

test "Ints, floats and infinity are one kind" {
  var index = Index.new()
  infinity = float(F64.infinity())
  index.add("big", [:at_least("x", int(100))])
  index.add("over", [:greater_than("x", infinity)])
  index.add("top", [:at_least("x", infinity)])
  expect answer(index, infinity) == ["big", "top"]
  expect answer(index, float(100.0)) == ["big"]
  expect answer(index, text(each("", "POA"))) == []
}

test "a rule with ends of both kinds is accepted, counted and removable, and never matches" {
  var index = Index.new()
  index.add("span", [:between("x", int(1), text("m"))])
  index.add("pair", [:at_least("x", int(1)), :at_most("x", text("m"))])
  expect index.size() == 2
  for value in [int(1), int(5), text("a"), text("m")] { expect answer(index, value) == [] }
  expect index.remove("span") and index.remove("pair")
  expect index.size() == 0
}

test "a tighter end of the other kind doesn't replace a range's own" {
  var index = Index.new()
  lows: Rule = [:at_least("x", int(1)), :at_least("x", text("a"))]
  highs: Rule = [:at_most("x", int(9)), :at_most("x", text("z"))]
  for id, rule in [lows, lows.reversed(), highs, highs.reversed()] { index.add("{id}", rule) }
  expect answer(index, int(5)) == [] and answer(index, text("m")) == []
}

test "a list may mix kinds, and a range beside it keeps just its own" {
  var index = Index.new()
  mixed: Rule = [:one_of("price", [int(100), int(250), text("POA")])]
  dear: Rule = mixed + [:at_least("price", int(200))]
  index.add("mixed", mixed)
  index.add("dear", if each(false, true) { dear.reversed() } else { dear })
  expect answer(index, text("POA")) == ["mixed"] and answer(index, int(100)) == ["mixed"]
  expect answer(index, int(250)) == ["dear", "mixed"]
  expect answer(index, text("250")) == []
}

test "an index of plain Text has no kinds" {
  var index = RuleIndex<Text, Text, Text>.new()
  index.add("code", [:at_least("x", "100")])
  expect index.matches(_ => "POA") == ["code"] and index.matches(_ => "099") == []
}

test "a plain RuleIndex of Scalars keeps their plain order" {
  var index = RuleIndex<Text, Text, Scalar>.new()
  index.add("big", [:at_least("x", int(100))])
  index.add("early", [:less_than("x", text("m"))])
  index.add("span", [:between("x", int(1), text("m"))])
  expect index.matches(_ => text("POA")) == ["big", "early", "span"]
  expect index.matches(_ => int(3)) == ["early", "span"]
}
