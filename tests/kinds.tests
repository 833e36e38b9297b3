// In a ScalarIndex, a range only holds for values of its own kind.
import random
import ruleindex { Clause, Condition, RuleIndex, Scalar, ScalarIndex }
import /test/helpers/scalars { float, int, text }
import ./helpers { Index }

// The answer for an item that has this value in every field.
fn answer_for_value(index: Index, value: Scalar) -> List<Text> { index.matches(_ => value) }

fn alerts_for(index: Index, status: Scalar, seconds: Scalar) -> List<Text> {
  index.matches(field => if field == "status" { status } else { seconds })
}

test "a text sets off no alert on numbers, even if it looks like one" {
  var index = Index.new()
  index.add("all", [])
  index.add("down", [:at_least("status", int(500))])
  index.add("slow", [:greater_than("seconds", int(2))])
  expect alerts_for(index, text("-"), text("-")) == ["all"]
  expect alerts_for(index, text("200"), float(0.1)) == ["all"]
  expect alerts_for(index, int(503), float(2.5)) == ["all", "down", "slow"]
}

test "a range of texts matches no number, and the empty text is text" {
  var index = Index.new()
  index.add("early", [:less_than("name", text("m"))])
  index.add("upto", [:at_most("name", text(""))])
  for name in [int(3), float(F64.infinity()), text("m")] {
    expect answer_for_value(index, name) == []
  }

  expect answer_for_value(index, text("")) == ["early", "upto"]
  expect answer_for_value(index, text("a")) == ["early"]
}

test "Ints, floats and infinity are one kind" {
  var index = Index.new()
  infinity = float(F64.infinity())
  index.add("big", [:at_least("x", int(100))])
  index.add("over", [:greater_than("x", infinity)])
  index.add("top", [:at_least("x", infinity)])
  expect answer_for_value(index, infinity) == ["big", "top"]
  expect answer_for_value(index, float(100.0)) == ["big"]
  expect answer_for_value(index, text(each("", "POA"))) == []
}

test "a rule with ends of both kinds is accepted, counted and removable, and never matches" {
  var index = Index.new()
  index.add("span", [:between("x", int(1), text("m"))])
  index.add("pair", [:at_least("x", int(1)), :at_most("x", text("m"))])
  expect index.size() == 2
  for value in [int(1), int(5), text("a"), text("m")] {
    expect answer_for_value(index, value) == []
  }

  expect index.remove("span") and index.remove("pair")
  expect index.size() == 0
}

test "a tighter end of the other kind doesn't replace a range's own" {
  var index = Index.new()
  lows: Clause<Text, Scalar> = [:at_least("x", int(1)), :at_least("x", text("a"))]
  highs: Clause<Text, Scalar> = [:at_most("x", int(9)), :at_most("x", text("z"))]
  for id, clause in [lows, lows.reversed(), highs, highs.reversed()] { index.add("{id}", clause) }
  expect answer_for_value(index, int(5)) == [] and answer_for_value(index, text("m")) == []
}

test "a list may mix kinds, and a range beside it keeps just its own" {
  var index = Index.new()
  mixed: Clause<Text, Scalar> = [:one_of("price", [int(100), int(250), text("POA")])]
  dear: Clause<Text, Scalar> = mixed + [:at_least("price", int(200))]
  index.add("mixed", mixed)
  index.add("dear", if each(false, true) { dear.reversed() } else { dear })
  expect answer_for_value(index, text("POA")) == ["mixed"]
    and answer_for_value(index, int(100)) == ["mixed"]
  expect answer_for_value(index, int(250)) == ["dear", "mixed"]
  expect answer_for_value(index, text("250")) == []
}

test "a value of either kind is present, and a range beside that keeps to its own" {
  var index = Index.new()
  index.add("any", [:present("x")])
  index.add("big", [:present("x"), :at_least("x", int(5))])
  expect answer_for_value(index, int(5)) == ["any", "big"]
  expect answer_for_value(index, each(text(""), text("9"), float(-F64.infinity()))) == ["any"]
  expect index.matches(_ => none) == []
}

test "an index of plain Text has no kinds" {
  var index = RuleIndex<Text, Text, Text>.new()
  index.add("code", [:at_least("x", "100")])
  expect index.matches(_ => "POA") == ["code"] and index.matches(_ => "099") == []
}

test "a plain RuleIndex of Scalars keeps their plain order" {
  var index = RuleIndex<Text, Text, Scalar>.new()
  index.add("big", [:at_least("x", int(100))])
  index.add("early", [:less_than("x", text("m"))])
  index.add("span", [:between("x", int(1), text("m"))])
  expect index.matches(_ => text("POA")) == ["big", "early", "span"]
  expect index.matches(_ => int(3)) == ["early", "span"]
}

// The model knows a value's kind by its case, and never compares Scalars.
type Value = whole(i16) | halves(i16) | infinity(Bool) | word(Text)

fn Value.number(self) -> F64? {
  match self {
    :whole(n) => F64(n)
    :halves(n) => F64(n) / 2.0
    :infinity(is_positive) => if is_positive { F64.infinity() } else { -F64.infinity() }
    :word(_) => none
  }
}

fn Value.scalar(self) -> Scalar {
  match self {
    :whole(n) => int(n)
    :word(word) => text(word)
    :halves(_) | :infinity(_) => float(@number() else never)
  }
}

fn is_at_most(a: Value, b: Value) -> Bool {
  if a is :word(x) and b is :word(y) { return x <= y }
  a.number() is some(x) and b.number() is some(y) and x <= y
}

fn is_less(a: Value, b: Value) -> Bool { is_at_most(a, b) and not is_at_most(b, a) }

fn is_equal(a: Value, b: Value) -> Bool { is_at_most(a, b) and is_at_most(b, a) }

type Field = x | y
type Operator = equals | one_of | at_least | at_most | greater_than | less_than | between | present
type Check { field: Field, operator: Operator, first: Value, second: Value }

fn Check.holds(self, item: Map<Field, Value>) -> Bool {
  value = item.get(@field) else return false
  match @operator {
    :equals => is_equal(value, @first)
    :one_of => is_equal(value, @first) or is_equal(value, @second)
    :at_least => is_at_most(@first, value)
    :at_most => is_at_most(value, @first)
    :greater_than => is_less(@first, value)
    :less_than => is_less(value, @first)
    :between => is_at_most(@first, value) and is_at_most(value, @second)
    :present => true
  }
}

fn Check.condition(self) -> Condition<Field, Scalar> {
  (first, second) = (@first.scalar(), @second.scalar())
  match @operator {
    :equals => :equals(@field, first)
    :one_of => :one_of(@field, [first, second])
    :at_least => :at_least(@field, first)
    :at_most => :at_most(@field, first)
    :greater_than => :greater_than(@field, first)
    :less_than => :less_than(@field, first)
    :between => :between(@field, first, second)
    :present => :present(@field)
  }
}

// Some are at the edges of their kinds, and some texts are too long for a Scalar's key.
fn Value.random(edit rng: random.Rng, text_percent: Int) -> Value {
  is_edge = rng.below(20) == 0
  n = i16(rng.below(200) - 100)
  if rng.below(100) < text_percent {
    return :word(
      if is_edge { "\u{0}".repeat(rng.below(2)) } else { "{n}".repeat(1 + rng.below(8)) }
    )
  }

  if is_edge { :infinity(n >= 0) } else if rng.below(2) == 0 { :whole(n) } else { :halves(n) }
}

fn Check.random(edit rng: random.Rng, text_percent: Int) -> Check {
  Check {
    field: Field.all[rng.below(2)],
    operator: Operator.all[rng.below(8)],
    first: Value.random(edit rng, text_percent),
    second: Value.random(edit rng, text_percent),
  }
}

fn expect_same_as_scan(seed: Int, id_count: Int, text_percent: Int) {
  var rng = random.new(seed), index = ScalarIndex<Int, Field>.new(), model = Map<Int, List<Check>>()
  for _ in 0..4 * id_count {
    id = rng.below(id_count)
    if model.swap_remove(id) is not none {
      expect index.remove(id)
    } else {
      size = rng.below(4)
      model[id] = List.filled_by(size, _ => Check.random(edit rng, text_percent))
      index.add(id, model[id].map(check => check.condition()))
    }

    if rng.below(id_count) >= 20 { continue }

    var item = Map<Field, Value>()
    for field in Field.all {
      if rng.below(8) > 0 { item[field] = Value.random(edit rng, 50) }
    }

    expected = model.keys().filter(each => model[each].all(check => check.holds(item)))
    expect index.matches(field => item.get(field)?.scalar()) == expected.sorted()
    expect index.size() == model.size
  }
}

test "a condition means the same in an exception, whatever the kinds" (seed: u32) {
  var rng = random.new(seed), index = ScalarIndex<Int, Field>.new()
  checks = List.filled_by(50, _ => Check.random(edit rng, 50))
  for id, check in checks { index.add_any(id, [[]], exceptions: [[check.condition()]]) }
  for value in checks.flat_map(check => [check.first, check.second]) {
    item = Map.of(Field.all, field => (field, value))
    expect index.matches(_ => value.scalar())
      == List.filled_by(checks.size, id => id).filter(id => not checks[id].holds(item))
  }
}

test "a few rules of both kinds give the answers of testing each" (seed: u32) {
  expect_same_as_scan(seed, 20, 50)
}

// This many rules make bitmaps, split each kind's windows and get renumbered.
test "the answers stay right as thousands of rules of both kinds come and go" {
  set_time_limit(120s)
  expect_same_as_scan(each(0..3), 3000, each(0, 5, 50, 95, 100))
}
