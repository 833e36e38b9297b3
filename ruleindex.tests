import bytes
import random
import ./index/rules { min_removed_weight }

type Field = rooms | price | floor
type Index = RuleIndex<Text, Field, Int>

fn answer(index: Index, item: [(Field, Int)]) -> List<Text> {
  values = Map.of_pairs(item)
  index.matches(field => values.get(field))
}

test "an empty index matches nothing" { expect answer(Index.new(), [(:rooms, 1)]) == [] }

test "a rule matches only when all of its conditions hold" {
  var index = Index.new()
  index.add("flat", [:equals(:rooms, 2), :at_most(:price, 300), :one_of(:floor, [0, 1])])
  expect answer(index, [(:rooms, 2), (:price, 300), (:floor, 1)]) == ["flat"]
  expect answer(index, [(:rooms, 3), (:price, 300), (:floor, 1)]) == []
  expect answer(index, [(:rooms, 2), (:price, 301), (:floor, 1)]) == []
  expect answer(index, [(:rooms, 2), (:price, 300), (:floor, 2)]) == []
}

test "several hits on one field don't make up for a miss on another" {
  var index = Index.new()
  index.add("repeats", [:equals(:rooms, 2), :equals(:rooms, 2), :equals(:floor, 0)])
  index.add("chosen twice", [:one_of(:rooms, [2, 2]), :equals(:floor, 0)])
  expect answer(index, [(:rooms, 2), (:floor, 1)]) == []
  expect answer(index, [(:rooms, 2), (:floor, 0)]) == ["chosen twice", "repeats"]
}

test "a missing field fails even a condition that every value meets" {
  var index = Index.new()
  index.add("any price", [:at_least(:price, Int.min_value())])
  expect answer(index, [(:rooms, 2)]) == []
  expect answer(index, [(:price, Int.min_value())]) == ["any price"]
}

test "a field is present whatever its value is" {
  var index = Index.new()
  index.add("has", [:present(:price)])
  index.add("big", [:present(:price), :at_least(:price, 5)])
  expect answer(index, [(:price, Int.min_value())]) == ["has"]
  expect answer(index, [(:price, 5)]) == ["big", "has"]
  expect answer(index, [(:rooms, 5)]) == []
}

test "an empty rule matches everything, and an impossible one nothing" {
  var index = Index.new()
  index.add("all", [])
  index.add("no choices", [:one_of(:rooms, [])])
  index.add("backward", [:between(:rooms, 3, 1)])
  expect answer(index, []) == ["all"]
  expect answer(index, [(:rooms, 2)]) == ["all"]
  expect index.size() == 3
}

test "an id that's in use is refused, and its rule stays" {
  var index = Index.new()
  index.add("flat", [:equals(:rooms, 2)])
  before = copy index
  expect index.add("flat", [:equals(:rooms, 3)]) fails DuplicateId {}
  expect index.rules.ids == before.rules.ids
  expect answer(index, [(:rooms, 2)]) == ["flat"] and answer(index, [(:rooms, 3)]) == []
  expect index.has("flat") and not index.has("house")
}

test "each field that a rule names is read once, and no other" {
  var index = Index.new(), asked = List<Field>()
  index.add("a", [:at_least(:price, 1), :at_most(:price, 9)])
  index.add("b", [:equals(:price, 5)])
  _ = index.matches(field => {
    asked.push(field)
    5
  })

  expect asked == [:price]
}

test "a removed rule stops matching, and its id can be used again" {
  var index = Index.new()
  index.add("flat", [:equals(:rooms, 2)])
  index.add("twin", [:equals(:rooms, 2)])
  expect index.remove("flat")
  expect not index.remove("flat")
  expect answer(index, [(:rooms, 2)]) == ["twin"]

  index.add("flat", [:equals(:rooms, 3)])
  expect answer(index, [(:rooms, 2)]) == ["twin"] and answer(index, [(:rooms, 3)]) == ["flat"]
}

test "a rule that takes over an empty rule's slot doesn't match everything" {
  var index = Index.new()
  for _ in 0..each(1, min_removed_weight) {
    index.add("all", [])
    index.remove("all")
  }

  index.add("cheap", [:at_most(:price, 5)])
  expect answer(index, []) == []
}

test "a steady turnover of rules needs no more memory, and leaves no field to read" {
  var index = Index.new(), earlier = Index.new()
  for n in 0..3 * min_removed_weight {
    if n == min_removed_weight { earlier = index }
    index.add("rule {n}", [:equals(:rooms, n), :at_least(:price, n), :one_of(:floor, [])])
    index.remove("rule {n}")
    expect index.rules.ids.slot_count() < min_removed_weight
    expect index.matches(_ => panic("a field was read")) == []
  }

  expect index.rules.ids == Index.new().rules.ids
  expect bytes.memory_size(index.rules.alternatives)
    == bytes.memory_size(earlier.rules.alternatives)
}

test "conditions on different fields stay apart" {
  var index = Index.new()
  index.add("flat", [:equals(:rooms, 1), :equals(:floor, 2), :at_most(:rooms, 3)])
  expect answer(index, [(:rooms, 1), (:floor, 2)]) == ["flat"]
  expect answer(index, [(:rooms, 2), (:floor, 2)]) == []
}

test "the room that removed rules hold follows the number of rules that are left" {
  var index = Index.new()
  for n in 0..4000 {
    if n >= 1000 { index.remove("rule {n - 1000}") }
    index.add("rule {n}", [:equals(:rooms, n), :at_least(:price, n)])
    expect index.rules.ids.slot_count() <= 1500
  }

  for n in 3000..4000 {
    index.remove("rule {n}")
    expect index.rules.ids.slot_count() <= 8 * index.size() + min_removed_weight
  }
}

fn list_of(first: Int, size: Int) -> Condition<Field, Int> {
  :one_of(:rooms, List.filled_by(size, n => first + n))
}

fn memory_of(index: Index) -> Int { bytes.memory_size(index) else never }

test "replacing one long list again and again doesn't keep every old one" {
  var index = Index.new()
  for n in 0..each(0, 1000) { index.add("rule {n}", [:equals(:price, n)]) }
  index.add("long", [list_of(0, 2000)])
  index.add("short", [:equals(:rooms, -1)])
  first_memory = memory_of(index)
  for round in 1..50 {
    index.remove("long")
    index.add("long", [list_of(round * 2000, 2000)])
  }

  expect memory_of(index) <= 2 * first_memory
}

test "a short rule that comes and goes doesn't keep rebuilding a long one" {
  var index = Index.new(), rebuilds = 0
  index.add("long", [list_of(0, 10_000)])
  for n in 0..1000 {
    index.add("short", [:equals(:price, n)])
    index.remove("short")
    rebuilds += Int(index.rules.ids.slot_count() == index.size())
  }

  expect rebuilds <= 1
}

test "every clause counts towards compaction, and so does a rule that has none" {
  var index = Index.new()
  for n in 0..1000 { index.add("rule {n}", [:equals(:price, n)]) }
  clauses = List.filled(each(0, 1, 2000), each<Clause<Field, Int>>([], [:present(:rooms)]))
  (alternatives, exceptions) = if each(false, true) {
    (clauses[..], clauses[..0])
  } else {
    (clauses[..0], clauses[..])
  }

  index.add_any("first", alternatives, exceptions)
  first_memory = memory_of(index)
  for round in 0..10_000 / (1 + clauses.size / 20) {
    index.add_any("passing {round}", alternatives, exceptions)
    index.remove("passing {round}")
    if clauses.size == 2000 { expect index.rules.ids.slot_count() <= index.size() + 2 }
  }

  expect memory_of(index) <= 2 * first_memory
}

test "a rule's memory follows the sum of its clauses' sizes, and not their product" {
  memories = [100, 1000].map(size => {
    var index = Index.new()
    clauses: List<Clause<Field, Int>> =
      List.filled_by(size, n => [list_of(20 * n, 20), :present(:price)])
    index.add_any("wide", clauses, exceptions: clauses)
    memory_of(index)
  })

  expect memories[1] <= 20 * memories[0]
}

// The index should cost what its conditions and values do, however those are shared among rules.
test "memory and rebuilding follow the size of the rules, for any mix of long and short" (
  seed: u32,
) {
  set_time_limit(120s)
  var rng = random.new(seed), index = Index.new(), sizes = Map<Text, Int>()
  var added = 0, rebuilt = 0
  (id_count, long_count) = (1 << rng.below(9), rng.below(3))
  steps_per_long = 1 << rng.below(10)
  for _ in 0..600 {
    is_long = long_count > 0 and rng.below(steps_per_long) == 0
    id = if is_long { "long {rng.below(long_count)}" } else { "short {rng.below(id_count)}" }
    slot_count = index.rules.ids.slot_count()
    if index.remove(id) {
      sizes.swap_remove(id)
    } else {
      size = if is_long { 100 + rng.below(400) } else { 1 + rng.below(2) }
      index.add(id, match rng.below(3) {
        0 => [list_of(added, size)]
        1 => [:at_least(:price, added), list_of(added, size)]
        else => [list_of(added, size), list_of(added, size)]
      })

      sizes[id] = size
      added += size
    }

    if index.rules.ids.slot_count() < slot_count { rebuilt += sizes.values().sum() }
    if rng.below(50) == 0 {
      // A value takes about 80 bytes, and removed rules may hold several times what the rest do.
      expect memory_of(index) <= 20_000 + 1500 * sizes.values().sum()
    }
  }

  expect rebuilt <= 10 * added
}

test "a copy of an index and the original change apart" {
  var first = RuleIndex<Text, Text, Int>.new()
  first.add("a", [:equals("x", 1)])
  first.add_any("b", [[:present("x")]], exceptions: [[:equals("x", 2)]])
  var second = copy first
  first.remove("a")
  second.remove("b")
  second.add("b", [:at_least("x", 1)])
  expect first.matches(_ => 1) == ["b"] and second.matches(_ => 1) == ["a", "b"]
  expect first.matches(_ => 2) == [] and second.matches(_ => 2) == ["b"]
}

test "a value_of can query the index that called it" {
  var index = RuleIndex<Text, Text, Int>.new()
  index.add("one", [:equals("x", 1)])
  index.add("two", [:equals("x", 2)])
  expect index.matches(_ => index.matches(_ => 1).size + 1) == ["two"]
  expect index.matches_listed(["x"], _ => index.matches(_ => 1).size + 1) == ["two"]
}

test "text ids come back in the order of their bytes, and the empty one is like any other" {
  var index = RuleIndex<Text, Text, Int>.new()
  for id in ["é", "a", "9", "B", "", "10"] { index.add(id, []) }
  value = each<Int?>(none, 1)
  expect index.matches(_ => value) == ["", "10", "9", "B", "a", "é"]

  var message = ""
  index.add("", []) catch e { message = "{e}" }
  expect message == "the index already has a rule with that id"
}

test "Int ids come back in order, from the least to the greatest" {
  var index = RuleIndex<Int, Text, Int>.new()
  for id in [Int.max_value(), 0, Int.min_value(), -1] { index.add(id, []) }
  expect index.matches(_ => none) == [Int.min_value(), -1, 0, Int.max_value()]
}
