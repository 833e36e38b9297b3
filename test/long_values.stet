// Checks NOTES.md's rule 11: a query pays for a long value about once, and not again for each rule.
import ruleindex { Clause, Condition, RuleIndex, Scalar, ScalarIndex }
import ./helpers/timing { best_of, check_within, time_of }

fn best_time(query: fn() -> List<Int>) -> Duration {
  best_of(20, () => time_of(() => { _ = query() }))
}

// A router's rules all leave out the same noise. The query is given an event's message.
fn check_noise(rule_count: Int, query: fn(Str) -> List<Int>) {
  messages = ["x".repeat(10), "x".repeat(1_000_000)]
  if messages.any(message => query(message).size != rule_count) { panic("a rule was missed") }
  if query("noise8") != [] { panic("an exception was missed") }

  times = messages.map(message => best_time(() => query(message)))
  check_within(times[1], times[0] + 5ms, "a long message stalled the router")
}

fn check_router(noise_count: Int) {
  rule_count = 10_000
  noise: List<Text> = List.filled_by(noise_count, n => "noise{n}")
  var scalars = ScalarIndex<Int, Text>.new(), texts = RuleIndex<Int, Text, Text>.new()
  for id in 0..rule_count {
    scalars.add_any(id, [[:present("level")]], [[:one_of("message", noise.map(Scalar.of_text))]])
    texts.add_any(id, [[:present("level")]], [[:one_of("message", copy noise)]])
  }

  fields: List<Text> = ["level", "message"]
  check_noise(rule_count, message => scalars.matches(field => scalar_of(field, message)))
  check_noise(
    rule_count,
    message => scalars.matches_listed(fields, field => scalar_of(field, message)),
  )
  check_noise(rule_count, message => texts.matches(field => text_of(field, message)))
  check_noise(rule_count, message => texts.matches_listed(fields, field => text_of(field, message)))
}

fn scalar_of(field: Text, message: Str) -> Scalar {
  if field == "level" { Scalar.of_int(1) } else { Scalar.of_text(message) }
}

fn text_of(field: Text, message: Str) -> Text {
  if field == "level" { "1" } else { message }
}

// Every sort of condition, with lists of many sizes. Its values are made from short texts that
// start as the long one does, and sort on both sides of it.
fn conditions<Value: Key + Ordered + Copy + Owned>(
  make: fn(Str) -> Value,
) -> List<Condition<Int, Value>> {
  (low, high) = (make("x".repeat(20)), make("x".repeat(20) + "y"))
  lists: List<Condition<Int, Value>> = [1, 2, 8, 9, 17, 100, 300].map(size => {
    :one_of(1, List.filled_by(size, n => make("x".repeat(n % 24) + "{n}".pad_start(n % 4, 'y'))))
  })

  lists + [
    :equals(1, low),
    :at_least(1, low),
    :at_most(1, high),
    :greater_than(1, low),
    :less_than(1, high),
    :between(1, low, high),
    :present(1),
  ]
}

// Where a rule has its condition. A query gets the field's value in a different way for each.
type Place = alternative | exception | exception_on_indexed_field

fn Place.index_of<Value: Key + Ordered + Copy + Owned>(
  self,
  condition: Condition<Int, Value>,
  rule_count: Int,
) -> RuleIndex<Int, Int, Value> {
  clause: Clause<Int, Value> = [condition]
  var index = RuleIndex<Int, Int, Value>.new()
  for id in 0..rule_count {
    match self {
      :alternative => index.add(id, clause)
      :exception => index.add_any(id, [[]], [copy clause])
      :exception_on_indexed_field => index.add_any(id, [[:present(1)]], [copy clause])
    }
  }

  index
}

// Whatever short values the rules have, and wherever they have them, a long value costs many rules
// about what it costs one, on top of what those rules cost anyway.
fn check_every_condition<Value: Key + Ordered + Copy + Owned>(name: Str, make: fn(Str) -> Value) {
  (short, long) = (make("x".repeat(30)), make("x".repeat(100_000)))
  for at, condition in conditions(make) {
    for place in Place.all {
      (one, many) = (place.index_of(condition, 1), place.index_of(condition, 500))
      for is_listed in [false, true] {
        once = query_time(one, is_listed, long)
        usual = query_time(many, is_listed, short)
        time = query_time(many, is_listed, long)

        // Paying for each rule would make it 100 times or more.
        fault =
          "a query paid for long {name} again for each rule, with condition {at} as an {place}"
        check_within(time, (once + usual) * 10, fault)
      }
    }
  }
}

fn query_time<Value: Key + Ordered + Copy + Owned>(
  index: RuleIndex<Int, Int, Value>,
  is_listed: Bool,
  value: Value,
) -> Duration {
  best_time(() => {
    if is_listed { index.matches_listed([1], _ => value) } else { index.matches(_ => value) }
  })
}

fn main() {
  check_every_condition<Scalar>("Scalars", Scalar.of_text)
  check_every_condition<Text>("texts", text => text)
  check_every_condition<(Int, Text)>("tuples", text => (0, text))
  check_every_condition<List<Int>>("lists", text => text.bytes.map(Int))
  for noise_count in [9, 100] { check_router(noise_count) }
}
