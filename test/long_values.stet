// Checks that a query pays for a long value about once, and not again for each rule.
import ruleindex { RuleIndex, Scalar, ScalarIndex }

// The least time that a query took, over enough tries that a busy machine won't show in it.
fn best_time(query: fn() -> List<Int>) -> Duration {
  times = List.filled_by(20, _ => {
    start = Clock.monotonic()
    _ = query()
    Clock.monotonic() - start
  })

  times.min() else never
}

// A router's rules all leave out the same noise. The query is given an event's message.
fn check_noise(rule_count: Int, query: fn(Str) -> List<Int>) {
  messages = ["x".repeat(10), "x".repeat(1_000_000)]
  if messages.any(message => query(message).size != rule_count) { panic("a rule was missed") }
  if query("noise8") != [] { panic("an exception was missed") }

  times = messages.map(message => best_time(() => query(message)))
  if times[1] > times[0] + 5ms {
    Log.line("the messages took {times}")
    panic("a long message stalled the router")
  }
}

fn check_router(noise_count: Int) {
  rule_count = 10_000
  noise: List<Text> = List.filled_by(noise_count, n => "noise{n}")
  var scalars = ScalarIndex<Int, Text>.new(), texts = RuleIndex<Int, Text, Text>.new()
  for id in 0..rule_count {
    scalars.add_any(id, [[:present("level")]], [[:one_of("message", noise.map(Scalar.of_text))]])
    texts.add_any(id, [[:present("level")]], [[:one_of("message", copy noise)]])
  }

  fields: List<Text> = ["level", "message"]
  check_noise(rule_count, message => scalars.matches(field => scalar_of(field, message)))
  check_noise(
    rule_count,
    message => scalars.matches_listed(fields, field => scalar_of(field, message)),
  )
  check_noise(rule_count, message => texts.matches(field => text_of(field, message)))
  check_noise(rule_count, message => texts.matches_listed(fields, field => text_of(field, message)))
}

fn scalar_of(field: Text, message: Str) -> Scalar {
  if field == "level" { Scalar.of_int(1) } else { Scalar.of_text(message) }
}

fn text_of(field: Text, message: Str) -> Text {
  if field == "level" { "1" } else { message }
}

fn main() {
  for noise_count in [9, 100] { check_router(noise_count) }
}
