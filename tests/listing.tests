// A query that lists its fields answers for an item that has only those.
import ruleindex { RuleIndex, Scalar, ScalarIndex }
import /test/helpers/scalars { float, int, text }
import ./helpers { Index, item_of }

// The ids that a query finds, and the fields that it reads, in ascending order.
data Outcome { found: List<Text>, asked: List<Text> }

fn query(index: Index, fields: [Text], pairs: [(Str, Scalar)]) -> Outcome {
  item = item_of(pairs)
  var asked = List<Text>()
  found = index.matches_listed(fields, field => {
    asked.push(field)
    item.get(field)
  })

  Outcome { found, asked: asked.sorted() }
}

test "only the listed fields count, in whatever order" {
  var index = Index.new()
  index.add("all", [])
  index.add("eu", [:equals("region", text("eu"))])
  index.add("both", [:equals("region", text("eu")), :at_least("level", int(3))])
  item = [("region", text("eu")), ("level", int(4))]
  expect query(index, ["region", "level"], item).found == ["all", "both", "eu"]
  expect query(index, ["level", "region"], item).found == ["all", "both", "eu"]
  expect query(index, ["region"], item) == Outcome { found: ["all", "eu"], asked: ["region"] }
  expect query(index, ["level"], item) == Outcome { found: ["all"], asked: ["level"] }
  expect query(index, [], item) == Outcome { found: ["all"], asked: [] }
}

test "a field that isn't listed is missing in an exception too, and isn't read" {
  var index = Index.new()
  index.add_any(
    "page",
    [[:at_least("status", int(500))], [:greater_than("seconds", int(2))]],
    exceptions: [[:one_of("host", [text("c1"), text("c2")])]],
  )

  item = [("status", int(503)), ("seconds", int(5)), ("host", text("c1"))]
  expect query(index, ["status", "seconds", "host"], item).found == []
  expect query(index, ["status", "seconds"], item)
    == Outcome { found: ["page"], asked: ["seconds", "status"] }
  expect query(index, ["host"], item) == Outcome { found: [], asked: [] }
}

test "a field is only present if it's listed and has a value" {
  var index = Index.new()
  index.add_any("priced", [[:present("price")]])
  index.add_any("unpriced", [[]], exceptions: [[:present("price")]])
  expect query(index, ["price"], [("price", int(300))]).found == ["priced"]
  expect query(index, [], [("price", int(300))]) == Outcome { found: ["unpriced"], asked: [] }
  expect query(index, ["price"], []) == Outcome { found: ["unpriced"], asked: ["price"] }
}

test "a listed field's range keeps to its kind" {
  var index = Index.new()
  index.add("dear", [:at_least("price", int(100))])
  expect query(index, ["price"], [("price", float(100.0))]).found == ["dear"]
  expect query(index, ["price"], [("price", each(float(99.5), text("POA")))]).found == []
}

test "three fields are picked out of 100,000" {
  var index = RuleIndex<Int, Int, Int>.new()
  for n in 1..=100_000 { index.add(n, [:equals(n, 1)]) }
  expect index.matches_listed([70, 5, 31], _ => 1) == [5, 31, 70]
  expect index.matches(_ => 1) == List.filled_by(100_000, n => n + 1)
}

// A host and a service may well share a tag.
test "a field that's listed twice is read once, and doesn't stand in for another" {
  var index = Index.new()
  index.add("x", [:present("x")])
  index.add("x and y", [:present("x"), :present("y")])
  index.add_any("not z", [[]], exceptions: [[:equals("z", int(2))], [:equals("z", int(3))]])
  item = [("x", int(1)), ("y", int(1)), ("z", int(1))]
  expect query(index, ["x", "z", "x", "z"], item)
    == Outcome { found: ["not z", "x"], asked: ["x", "z"] }
}

test "a listed field isn't read unless a rule still names it" {
  var index = Index.new()
  for field in ["x", "y", "z"] { index.add(field, [:present(field)]) }
  index.remove("x")
  item = [("w", int(1)), ("x", int(1)), ("y", int(1)), ("z", int(1))]
  expect query(index, ["w", "x", "z"], item) == Outcome { found: ["z"], asked: ["z"] }
}
