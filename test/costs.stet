// Checks what queries and adds cost, mostly by timing one job at two sizes. The checks are in the
// order of the rules of NOTES.md that they guard. Rule 11 has test/long_values.stet to itself.
import ruleindex { Clause, Condition, RuleIndex, Scalar, ScalarIndex }
import ./helpers/scalars { int, text }
import ./helpers/timing { best_of, check_within, time_of }

type IntIndex = RuleIndex<Int, Int, Int>

// How many times as long a job may take at the larger size.
//
// - A flat one takes about as long. A pass over one bit for each rule or field would make it 10
//   times or more.
// - A linear one is given 30 times as much, and so takes about 30 times as long, and not 900.
table Growth | max_factor: Int {
  flat       | 5
  linear     | 200
}

fn Growth.check<E>(self, sizes: (Int, Int), fault: Str, time_at: fn(Int) -> Duration fails E)
    fails E {
  limit = time_at(sizes.0) * @max_factor
  check_within(time_at(sizes.1), limit, fault)
}

// A query is too quick to time alone, so this is the time of a hundred.
fn query_time(match_count: Int, query: fn() -> List<Int>) -> Duration {
  best_of(50, () => time_of(() => {
    for _ in 0..100 {
      if query().size != match_count { panic("a query found too many rules or too few") }
    }
  }))
}

// Rule 9: a query doesn't pay for the rules that it misses.

// The rules that an item hits if it has 1 in every field. The oldest make a small bitmap in each of
// the first fields, and the newest make sparse hits in one field.
data Hit { bitmap_count: Int, sparse_count: Int = 1, sparse_field: Int }

fn check_missed_rules() {
  // Up to seven bitmaps are counted in one way, and more in another. There's a third for when every
  // rule names the sparse field, as they do field 0.
  for bitmap_count in [1, 7, 8, 20, 500] {
    for sparse_count in [1, 3000] {
      for sparse_field in [0, bitmap_count] {
        Hit { bitmap_count, sparse_count, sparse_field }.check_among(n => :equals(0, n))
      }
    }
  }

  Hit { bitmap_count: 8, sparse_field: 8 }.check_among(n => :between(0, n, n + 5))
}

// Times the item as more and more rules miss it. A pass over the sparse hits for each bitmap would
// show here too.
fn Hit.check_among(self, missing: fn(Int) -> Condition<Int, Int>) {
  wanted = List.filled_by(@bitmap_count, field => Condition<Int, Int>.equals(field, 1))
  fault = "a query paid for missed rules, with {self}"
  Growth.flat.check((1000, 1_000_000), fault, missed_count => {
    var index = IntIndex.new()
    for id in 0..16 { index.add(-1 - id, wanted) }
    for id in 0..missed_count { index.add(id, [missing(id + 2)]) }
    for n in 0..@sparse_count { index.add(missed_count + n, [:equals(@sparse_field, 1)]) }
    query_time(16 + @sparse_count, () => index.matches(_ => 1))
  })
}

// Clauses that a value only misses by being of the other kind.
type OtherKind = at_least | greater_than | at_most | less_than | between | pair

fn OtherKind.clause(self, n: Int) -> Clause<Text, Scalar> {
  (number, word) = (int(n), text("{n}"))
  match self {
    :at_least => [:at_least("status", number)]
    :greater_than => [:greater_than("status", number)]
    :at_most => [:at_most("status", word)]
    :less_than => [:less_than("status", word)]
    :between => [:between("status", number, word)]
    :pair => [:at_least("status", number), :at_most("status", word)]
  }
}

fn check_other_kind(shape: OtherKind) {
  status = if shape is :at_most | :less_than { int(503) } else { text("-") }
  fault = "a query paid for {shape} ranges of the other kind"
  Growth.flat.check((1000, 1_000_000), fault, missed_count => {
    var index = ScalarIndex<Int, Text>.new()
    for n in 1..=missed_count { index.add(n, shape.clause(n)) }
    query_time(0, () => index.matches(_ => status))
  })
}

// Rule 9: a query pays for one lookup in each field, or else for the length of its list.

// A query that passed over its answer once for each field would take hundreds of times as long
// as the adds here, and not about a tenth as long.
fn check_many_fields() {
  rule_count = 100_000
  var index = IntIndex.new(), found = List<Int>()
  build_time = time_of(() => for id in 0..rule_count { index.add(id, [:at_least(id, 1)]) })
  time = time_of(() => { found = index.matches(field => field % 2) })
  if found.size != rule_count / 2 { panic("a rule with a field of its own was missed") }
  check_within(time, build_time * 20, "a query paid for each field and each match")
}

// The nth rule is for tag n, and may make an exception for a tag that no alternative names.
fn tags(rule_count: Int, has_exceptions: Bool) -> IntIndex {
  var index = IntIndex.new()
  for n in 1..=rule_count {
    index.add_any(n, [[:equals(n, 1)]], if has_exceptions { [[:present(-n)]] } else { [] })
  }

  index
}

fn check_unlisted_fields(has_exceptions: Bool) {
  Growth.flat.check((100, 100_000), "a query paid for fields that it didn't list", rule_count => {
    index = tags(rule_count, has_exceptions)
    query_time(3, () => index.matches_listed([70, 5, 31], _ => 1))
  })
}

// The list is backward, and each of its fields brings up an exception on one that isn't listed.
fn check_long_field_list() {
  index = tags(30_000, has_exceptions: true)
  Growth.linear.check((1000, 30_000), "a query's cost grew faster than its list", size => {
    fields = List.filled_by(size, n => size - n)
    best_of(10, () => time_of(() => {
      if index.matches_listed(fields, _ => 1).size != size { panic("a listed field was missed") }
    }))
  })
}

// An item that lacks a field of every rule is quickly done with, however many rules its other
// fields hit. That holds for a field that isn't listed too.
fn check_unlisted_common_field() {
  fault = "a query counted hits that could complete no rule"
  Growth.flat.check((1000, 1_000_000), fault, rule_count => {
    var index = IntIndex.new()
    for id in 0..rule_count { index.add(id, [:equals(0, 1), :equals(1, 1)]) }
    query_time(0, () => index.matches_listed([0], _ => 1))
  })
}

// Rule 10: a query only tests the exceptions of the rules that it hits, and each once at most.

// The nth rule is for service n, outside tests. The seventh may also leave out some hosts.
fn services(rule_count: Int, host_count: Int) -> ScalarIndex<Int, Text> {
  var index = ScalarIndex<Int, Text>.new()
  for n in 1..=rule_count {
    var exceptions: List<Clause<Text, Scalar>> = [[:equals("env", text("test"))]]
    if n == 7 and host_count > 0 {
      exceptions.push([:one_of("host", List.filled_by(host_count, at => text("h{at}")))])
    }

    index.add_any(n, [[:equals("service", int(n))]], exceptions)
  }

  index
}

// Times an event of service 7, from a host that no exception lists.
fn event_time(index: ScalarIndex<Int, Text>, env: Str, expected: [Int]) -> Duration {
  var item = Map<Text, Scalar>()
  item["service"] = int(7)
  item["env"] = text(env)
  item["host"] = text("w1")
  if index.matches(field => item.get(field)) != expected { panic("an exception was misread") }
  query_time(expected.size, () => index.matches(field => item.get(field)))
}

fn check_missed_exceptions() {
  fault = "a query paid for the exceptions of missed rules, or went through a long list"
  few = services(1000, host_count: 0)
  (silenced, matched) = (event_time(few, "test", []), event_time(few, "prod", [7]))
  for host_count in [0, 100_000] {
    many = services(1_000_000, host_count)
    check_within(event_time(many, "test", []), silenced * Growth.flat.max_factor, fault)
    check_within(event_time(many, "prod", [7]), matched * Growth.flat.max_factor, fault)
  }
}

// All of the rule's alternatives hold. This times its add too.
fn check_many_clauses() {
  fault = "a rule's cost grew faster than the sum of its clauses"
  Growth.linear.check((200, 6000), fault, size => {
    alternatives: List<Clause<Int, Int>> = List.filled_by(size, n => [:one_of(0, [0, n])])
    exceptions: List<Clause<Int, Int>> = List.filled_by(size, n => [:equals(1 + n, 1)])
    best_of(10, () => time_of(() => {
      var index = IntIndex.new()
      index.add_any(0, alternatives, exceptions)
      if index.matches(_ => 0) != [0] { panic("a rule with many clauses was missed") }
    }))
  })
}

// This last check guards no rule. README.md says that an add's time follows its clauses' sizes.

// A stretch of a long clause. All of its conditions are on one field, and allow 0.
type Stretch = long_list | short_lists | ranges

fn Stretch.conditions(self, size: Int) -> List<Condition<Int, Int>> {
  match self {
    :long_list => [:one_of(0, List.filled_by(size, n => n))]
    :short_lists => List.filled_by(size, n => :one_of(0, [0, n]))
    :ranges => List.filled_by(size, n => :between(0, -n, size + n))
  }
}

fn check_long_clause(stretches: [Stretch]) {
  Growth.linear.check((500, 15_000), "adding {stretches} grew faster than its size", size => {
    clause = stretches.flat_map(each => each.conditions(size))
    best_of(10, () => {
      var index = IntIndex.new()
      time_of(() => index.add(0, clause))
    })
  })
}

fn main() {
  check_missed_rules()
  for shape in OtherKind.all { check_other_kind(shape) }
  check_many_fields()
  for has_exceptions in [false, true] { check_unlisted_fields(has_exceptions) }
  check_long_field_list()
  check_unlisted_common_field()

  check_missed_exceptions()
  check_many_clauses()

  for first in Stretch.all {
    for second in Stretch.all {
      for third in Stretch.all { check_long_clause([first, second, third]) }
    }
  }
}
