// Checks a large index against testing every rule in turn, and prints how long each takes. Its
// argument is the number of rules.
import random
import ruleindex { Clause, Condition, RuleIndex, Scalar, ScalarIndex }

const default_rule_count = 100_000
const item_count = 50
const value_count = 1_000_000

type Field = source | level | size
type Rule = List<Condition<Field, Int>>
type Item = [Int; 3]

// A rule picks one source, two levels, and a range of sizes up to this wide.
table Workload | sources: Int | levels: Int | widest: Int {
  narrow       | 100_000      | 100_000     | 20
  medium       | 100          | 100         | 20_000
  broad        | 4            | 8           | 1_000_000
}

fn Workload.rule(self, edit rng: random.Rng) -> Rule {
  low = rng.below(value_count)
  [
    :equals(:source, rng.below(@sources)),
    :one_of(:level, [rng.below(@levels), rng.below(@levels)]),
    :between(:size, low, low + rng.below(@widest)),
  ]
}

// A random item would seldom match a narrow rule, so each is made from one.
fn item_for(rule: Rule) -> Item {
  [:equals(_, source), :one_of(_, levels), :between(_, _, high)] = rule else never
  [source, levels[0], high]
}

fn holds(condition: Condition<Field, Int>, item: Item) -> Bool {
  match condition {
    :equals(field, value) => item[Int(field)] == value
    :one_of(field, values) => values.has(item[Int(field)])
    :between(field, low, high) => low <= item[Int(field)] <= high
    else => never
  }
}

fn scan(rules: [Rule], item: Item) -> List<Int> {
  var ids = List<Int>()
  for id, rule in rules {
    if rule.all(condition => holds(condition, item)) { ids.push(id) }
  }

  ids
}

// Runs a step for each number below count, and returns the mean time that one took.
fn mean_time<E>(count: Int, step: fn(Int) fails E) -> Duration fails E {
  start = Clock.monotonic()
  for n in 0..count { step(n) }
  (Clock.monotonic() - start) / count
}

fn Workload.run(self, rule_count: Int) {
  var rng = random.new(1), index = RuleIndex<Int, Field, Int>.new()
  rules = List.filled_by(rule_count, _ => @rule(edit rng))
  items = List.filled_by(item_count, _ => item_for(rules[rng.below(rule_count)]))

  var found = List<List<Int>>(), expected = List<List<Int>>()
  add_time = mean_time(rule_count, id => index.add(id, rules[id]))
  query_time = mean_time(item_count, n => found.push(index.matches(field => items[n][Int(field)])))
  scan_time = mean_time(item_count, n => expected.push(scan(rules, items[n])))
  remove_time = mean_time(rule_count, id => { index.remove(id) })
  Console.print(
    "{@name}: query {query_time}, scan {scan_time}, add {add_time}, remove {remove_time}"
  )

  if found != expected { panic("the index and the scan disagree") }
  if not index.matches(field => items[0][Int(field)]).is_empty() { panic("a removed rule matched") }

  // The real margin is a hundredfold or more, so a busy machine won't trip this.
  if self is :narrow and rule_count >= default_rule_count and query_time * 10 > scan_time {
    panic("a narrow query paid for rules that it missed")
  }
}

// A query that passed over its answer once for each field would take hundreds of times as long
// as the adds here, and not about a tenth as long.
fn check_many_fields(rule_count: Int) {
  var index = RuleIndex<Int, Int, Int>.new(), found = List<Int>()
  build_time = mean_time(1, _ => for id in 0..rule_count { index.add(id, [:at_least(id, 1)]) })
  query_time = mean_time(1, _ => { found = index.matches(field => field % 2) })
  if found.size != rule_count / 2 { panic("a rule with a field of its own was missed") }
  if query_time > build_time * 20 { panic("a query paid for each field and each match") }
}

// The least time that a query took, over enough tries that a busy machine won't show in it.
fn best_time(match_count: Int, query: fn() -> List<Int>) -> Duration {
  times = List.filled_by(
    50,
    _ => mean_time(
      1,
      _ => for _ in 0..100 {
        if query().size != match_count { panic("a query found too many rules or too few") }
      },
    ),
  )

  times.min() else never
}

// The rules that an item hits if it has 1 in every field. The oldest make a small bitmap in each of
// the first fields, and the newest make a list in one field.
data Hit { bitmap_count: Int, sparse_count: Int = 1, sparse_field: Int }

// Times that item as more and more rules miss it.
fn check_missed_rules(hit: Hit, missing: fn(Int) -> Condition<Int, Int>) {
  wanted = List.filled_by(hit.bitmap_count, field => Condition<Int, Int>.equals(field, 1))
  times = [1000, 1_000_000].map(missed_count => {
    var index = RuleIndex<Int, Int, Int>.new()
    for id in 0..16 { index.add(-1 - id, wanted) }
    for id in 0..missed_count { index.add(id, [missing(id + 2)]) }
    for n in 0..hit.sparse_count { index.add(missed_count + n, [:equals(hit.sparse_field, 1)]) }
    best_time(16 + hit.sparse_count, () => index.matches(_ => 1))
  })

  // The two are about the same. A pass over one bit for each rule, or over the list for each
  // bitmap, would make it 10 times or more.
  if times[1] > times[0] * 5 {
    Log.line("{hit} took {times}")
    panic("a query paid for missed rules")
  }
}

// Rules that a value only misses by being of the other kind.
type OtherKind = at_least | greater_than | at_most | less_than | between | pair

fn OtherKind.rule(self, n: Int) -> List<Condition<Text, Scalar>> {
  (number, text) = (Scalar.of_int(n), Scalar.of_text("{n}"))
  match self {
    :at_least => [:at_least("status", number)]
    :greater_than => [:greater_than("status", number)]
    :at_most => [:at_most("status", text)]
    :less_than => [:less_than("status", text)]
    :between => [:between("status", number, text)]
    :pair => [:at_least("status", number), :at_most("status", text)]
  }
}

fn check_other_kind(shape: OtherKind) {
  status = if shape is :at_most | :less_than { Scalar.of_int(503) } else { Scalar.of_text("-") }
  times = [1000, 1_000_000].map(missed_count => {
    var index = ScalarIndex<Int, Text>.new()
    for n in 1..=missed_count { index.add(n, shape.rule(n)) }
    best_time(0, () => index.matches(_ => status))
  })

  if times[1] > times[0] * 5 {
    Log.line("{shape} took {times}")
    panic("a query paid for ranges of the other kind")
  }
}

// The nth rule is for service n, outside tests. The seventh may also leave out some hosts.
fn services(rule_count: Int, host_count: Int) -> ScalarIndex<Int, Text> {
  var index = ScalarIndex<Int, Text>.new()
  for n in 1..=rule_count {
    var exceptions: List<Clause<Text, Scalar>> = [[:equals("env", Scalar.of_text("test"))]]
    if n == 7 and host_count > 0 {
      exceptions.push([:one_of("host", List.filled_by(host_count, at => Scalar.of_text("h{at}")))])
    }

    index.add_any(n, [[:equals("service", Scalar.of_int(n))]], exceptions)
  }

  index
}

// Times an event of service 7, from a host that no exception lists.
fn event_time(index: ScalarIndex<Int, Text>, env: Str, expected: [Int]) -> Duration {
  var item = Map<Text, Scalar>()
  item["service"] = Scalar.of_int(7)
  item["env"] = Scalar.of_text(env)
  item["host"] = Scalar.of_text("w1")
  if index.matches(field => item.get(field)) != expected { panic("an exception was misread") }
  best_time(expected.size, () => index.matches(field => item.get(field)))
}

fn check_missed_exceptions() {
  times = [(1000, 0), (1_000_000, 0), (1_000_000, 100_000)].map(((rule_count, host_count)) => {
    index = services(rule_count, host_count)
    [event_time(index, "test", []), event_time(index, "prod", [7])]
  })

  if times.any(each => each[0] > times[0][0] * 5 or each[1] > times[0][1] * 5) {
    Log.line("events took {times}")
    panic("a query paid for the exceptions of missed rules, or went through a long list")
  }
}

// A rule with 30 times as many of each sort of clause costs about 30 times as much, and not 900,
// both to add and to match when all of its alternatives hold.
fn check_many_clauses() {
  times = [200, 6000].map(size => {
    alternatives: List<Clause<Int, Int>> = List.filled_by(size, n => [:one_of(0, [0, n])])
    exceptions: List<Clause<Int, Int>> = List.filled_by(size, n => [:equals(1 + n, 1)])
    List
        .filled_by(10, _ => mean_time(1, _ => {
          var index = RuleIndex<Int, Int, Int>.new()
          index.add_any(0, alternatives, exceptions)
          if index.matches(_ => 0) != [0] { panic("a rule with many clauses was missed") }
        }))
        .min()
      else never
  })

  if times[1] > times[0] * 200 {
    Log.line("many clauses took {times}")
    panic("a rule's cost grew faster than the sum of its clauses")
  }
}

// The nth rule is for tag n, and may make an exception for a tag that no alternative names.
fn tags(rule_count: Int, has_exceptions: Bool = false) -> RuleIndex<Int, Int, Int> {
  var index = RuleIndex<Int, Int, Int>.new()
  for n in 1..=rule_count {
    index.add_any(n, [[:equals(n, 1)]], if has_exceptions { [[:present(-n)]] } else { [] })
  }

  index
}

fn check_unlisted_fields(has_exceptions: Bool) {
  times = [100, 100_000].map(rule_count => {
    index = tags(rule_count, has_exceptions)
    best_time(3, () => index.matches_listed([70, 5, 31], _ => 1))
  })

  // The two are about the same. A pass over one bit for each field would make it 10 times or more.
  if times[1] > times[0] * 5 {
    Log.line("three listed fields took {times}")
    panic("a query paid for fields that it didn't list")
  }
}

// A list that's 30 times as long costs about 30 times as much, and not 900, even if it's backward
// and each of its fields brings up an exception on one that isn't listed.
fn check_long_list() {
  index = tags(30_000, has_exceptions: true)
  times = [1000, 30_000].map(size => {
    fields = List.filled_by(size, n => size - n)
    tries = List.filled_by(10, _ => mean_time(1, _ => {
      if index.matches_listed(fields, _ => 1).size != size { panic("a listed field was missed") }
    }))

    tries.min() else never
  })

  if times[1] > times[0] * 200 {
    Log.line("long lists took {times}")
    panic("a query's cost grew faster than its list")
  }
}

// An item that lacks a field of every rule is quickly done with, however many rules its other
// fields hit. That holds for a field that isn't listed too.
fn check_unlisted_common_field() {
  times = [1000, 1_000_000].map(rule_count => {
    var index = RuleIndex<Int, Int, Int>.new()
    for id in 0..rule_count { index.add(id, [:equals(0, 1), :equals(1, 1)]) }
    best_time(0, () => index.matches_listed([0], _ => 1))
  })

  if times[1] > times[0] * 5 {
    Log.line("a list without a common field took {times}")
    panic("a query counted hits that could complete no rule")
  }
}

// A stretch of a long rule. All of its conditions are on one field, and allow 0.
type Stretch = long_list | short_lists | ranges

fn Stretch.conditions(self, size: Int) -> List<Condition<Int, Int>> {
  match self {
    :long_list => [:one_of(0, List.filled_by(size, n => n))]
    :short_lists => List.filled_by(size, n => :one_of(0, [0, n]))
    :ranges => List.filled_by(size, n => :between(0, -n, size + n))
  }
}

fn best_add_time(rule: [Condition<Int, Int>]) -> Duration {
  times = List.filled_by(10, _ => {
    var index = RuleIndex<Int, Int, Int>.new()
    mean_time(1, _ => index.add(0, rule))
  })

  times.min() else never
}

// A rule that's 30 times as long takes about 30 times as long to add, and not 900.
fn check_long_rule(stretches: [Stretch]) {
  times =
    [500, 15_000].map(size => best_add_time(stretches.flat_map(each => each.conditions(size))))
  if times[1] > times[0] * 200 {
    Log.line("{stretches} took {times}")
    panic("the time to add a rule grew faster than its size")
  }
}

fn main() {
  rule_count = if Env.args() is [count] {
    count.to_int() else panic("give a number of rules")
  } else {
    default_rule_count
  }

  for workload in Workload.all { workload.run(rule_count) }
  check_many_fields(default_rule_count)
  for first in Stretch.all {
    for second in Stretch.all {
      for third in Stretch.all { check_long_rule([first, second, third]) }
    }
  }

  // Up to seven bitmaps are counted in one way, and more in another. There's a third for when every
  // rule names the list's field, as they do field 0.
  for bitmap_count in [1, 7, 8, 20, 500] {
    for sparse_count in [1, 3000] {
      for sparse_field in [0, bitmap_count] {
        check_missed_rules(Hit { bitmap_count, sparse_count, sparse_field }, n => :equals(0, n))
      }
    }
  }

  check_missed_rules(Hit { bitmap_count: 8, sparse_field: 8 }, n => :between(0, n, n + 5))
  for shape in OtherKind.all { check_other_kind(shape) }
  check_missed_exceptions()
  check_many_clauses()
  for has_exceptions in [false, true] { check_unlisted_fields(has_exceptions) }
  check_long_list()
  check_unlisted_common_field()
}
