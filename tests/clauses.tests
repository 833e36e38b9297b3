// A rule matches if any of its alternatives holds, and none of its exceptions does.
import ruleindex { DuplicateId, Scalar, ScalarIndex }
import /test/helpers/scalars { float, int, text }
import ./helpers { Index, answer }

test "an alert comes back once, unless it's from a canary or about a health check" {
  var index = Index.new()
  index.add_any(
    "page",
    [[:at_least("status", int(500))], [:greater_than("seconds", int(2))]],
    exceptions: [
      [:one_of("host", [text("c1"), text("c2"), text("c3")])],
      [:one_of("path", [text("/health"), text("/ready")])],
    ],
  )
  index.add("all", [])
  index.add("zed", [:equals("status", int(503))])
  expect index.size() == 3

  failing = ("status", int(503))
  slow = ("seconds", int(5))
  expect answer(index, [failing, slow, ("host", text("w1")), ("path", text("/cart"))])
    == ["all", "page", "zed"]
  expect answer(index, [failing]) == ["all", "page", "zed"]
  expect answer(index, [failing, ("host", text("c2"))]) == ["all", "zed"]
  expect answer(index, [slow, ("path", text("/ready"))]) == ["all"]
  expect answer(index, [("status", int(200)), ("seconds", int(2))]) == ["all"]
}

test "an exception only holds if all of its conditions do" {
  var index = Index.new()
  index.add_any("err", [[:at_least("level", int(3))]], exceptions: [
    [:equals("env", text("test")), :less_than("level", int(5))],
  ])
  expect answer(index, [("level", int(4)), ("env", text("test"))]) == []
  expect answer(index, [("level", int(5)), ("env", text("test"))]) == ["err"]
  expect answer(index, [("level", int(4)), ("env", text("prod"))]) == ["err"]
  expect answer(index, [("level", int(4))]) == ["err"]
}

test "an exception fails on a missing field, and its range on the other kind" {
  var index = Index.new()
  index.add_any("fair", [[]], exceptions: [[:greater_than("price", int(300))]])
  index.add_any("priced", [[:present("price")]], exceptions: [[:greater_than("price", int(300))]])
  index.add_any("unpriced", [[]], exceptions: [[:present("price")]])
  for price in [int(300), text("POA")] {
    expect answer(index, [("price", price)]) == ["fair", "priced"]
  }

  expect answer(index, [("price", Scalar.of_float(300.5) else never)]) == []
  expect answer(index, []) == ["fair", "unpriced"]
}

test "the README's ways to say is not, is none of and is absent" {
  var index = Index.new()
  index.add_any("not", [[]], exceptions: [[:equals("x", int(1))]])
  index.add_any("none of", [[]], exceptions: [[:one_of("x", [int(1), int(2)])]])
  index.add_any("absent", [[]], exceptions: [[:present("x")]])
  index.add_any("there, not", [[:present("x")]], exceptions: [[:equals("x", int(1))]])
  index.add_any("there, none of", [[:present("x")]], exceptions: [[:one_of("x", [int(1), int(2)])]])
  expect answer(index, []) == ["absent", "none of", "not"]
  expect answer(index, [("x", int(1))]) == []
  expect answer(index, [("x", int(2))]) == ["not", "there, not"]
  expect answer(index, [("x", text("1"))]) == ["none of", "not", "there, none of", "there, not"]
}

test "conditions in different alternatives never combine, even on one field" {
  var index = Index.new()
  index.add_any("homes", [
    [:equals("town", text("York")), :at_least("beds", int(3))],
    [:equals("town", text("Leeds")), :at_most("price", int(200))],
  ])

  expect answer(index, [("town", text("York")), ("beds", int(2)), ("price", int(150))]) == []
  expect answer(index, [("town", text("Leeds")), ("beds", int(4)), ("price", int(250))]) == []
  expect answer(index, [("town", text("Leeds")), ("price", int(200))]) == ["homes"]

  index.add_any("split", [[:at_least("x", int(10))], [:less_than("x", text("m"))]])
  for x in [int(10), text("a")] { expect answer(index, [("x", x)]) == ["split"] }
  for x in [int(9), text("m")] { expect answer(index, [("x", x)]) == [] }
}

test "a rule with no alternatives, or an empty exception, is counted but never matches" {
  var index = Index.new()
  index.add_any("none", [])
  index.add_any("mute", [[]], exceptions: [[]])
  index.add_any("twice", [[], []])
  expect index.size() == 3
  expect answer(index, []) == ["twice"] and answer(index, [("x", int(1))]) == ["twice"]
  expect index.add("none", []) fails DuplicateId {}
  for id in ["none", "mute", "twice"] { expect index.remove(id) }
  expect index.size() == 0 and answer(index, []) == []
}

test "a rule's exceptions silence no other, even one that takes over its id" {
  var index = Index.new()
  both = [("x", int(1)), ("y", int(1))]
  second = [("x", int(2))]
  index.add_any("a", [[:equals("x", int(1))], [:equals("x", int(2))]], exceptions: [
    [:equals("y", int(1))],
  ])
  index.add("b", [:equals("x", int(1))])
  expect index.add_any("b", [[]]) fails DuplicateId {}
  expect answer(index, both) == ["b"] and answer(index, second) == ["a"]

  index.remove("a")
  index.add("a", [:equals("x", int(1))])
  expect answer(index, both) == ["a", "b"] and answer(index, second) == []
}

test "no field is read twice, and one that only exceptions name waits for an alternative" {
  var index = Index.new()
  for id in ["a", "b"] {
    index.add_any(
      id,
      [[:equals("x", int(1))], [:at_most("x", int(1))], [:present("y")]],
      exceptions: [[:present("y")], [:present("z")], [:equals("x", int(0))]],
    )
  }

  for (x, expected) in [(1, "x y z"), (2, "x y")] {
    var asked = List<Text>()
    _ = index.matches(field => {
      asked.push(field)
      if field == "x" { int(x) } else { none }
    })

    expect asked.sorted().join(" ") == expected
  }
}

test "a long text in an exception's list silences just itself" {
  var index = Index.new()
  long = "x".repeat(1_000_000)
  choices = List.filled_by(8, n => text("noise{n}")) + [text(long)]
  index.add_any("long", [[:present("level")]], exceptions: [[:one_of("message", choices)]])
  level = ("level", int(1))
  expect answer(index, [level, ("message", text(long))]) == []
  for message in ["x".repeat(999_999), "x".repeat(999_999) + "y"] {
    expect answer(index, [level, ("message", text(message))]) == ["long"]
  }
}

test "an exception's list silences just its values, whatever its size, order and repeats" (
  choices: List<i8>,
) {
  var index = Index.new()
  numbers = choices.map(Int) + List.filled_by(each(0, 9, 40), n => n * 7 % 30)
  index.add_any("rest", [[]], exceptions: [[:one_of("x", numbers.map(int))]])
  for x in -129..=128 {
    expect answer(index, [("x", int(x))]).is_empty() == numbers.has(x)
  }
}

test "a NaN is absent, and an infinity is present" {
  var index = Index.new()
  index.add("there", [:present("x")])
  index.add_any("absent", [[]], exceptions: [[:present("x")]])
  expect index.matches(_ => Scalar.of_float(0.0 / 0.0)) == ["absent"]
  expect index.matches(_ => Scalar.of_float(F64.infinity())) == ["there"]
}

test "an exception's long list may mix kinds, and silences just its values" {
  choices: List<Scalar> = [
    text("z"),
    int(9_007_199_254_740_993),
    text("4"),
    float(3.0),
    text(""),
    float(-F64.infinity()),
    int(0),
    float(2.5),
    text("sixteen bytes..."),
  ]

  var index = Index.new()
  index.add_any("rest", [[]], exceptions: [[:one_of("x", copy choices)]])
  for x in choices + [int(3), float(-0.0)] { expect answer(index, [("x", x)]) == [] }

  others = [
    int(4),
    int(9_007_199_254_740_992),
    float(F64.infinity()),
    text("3"),
    text("sixteen bytes..!"),
  ]
  for x in others { expect answer(index, [("x", x)]) == ["rest"] }
}
