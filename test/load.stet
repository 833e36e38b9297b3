// Times three realistic loads, a property site's and two of a log router's, and checks some of
// their answers against testing every rule in turn.
//
// Each index is built, queried while its rules turn over, and then emptied in random order. Give
// "searches", "alerts" or "pages" to run just one, and "random-ids" for ids that don't count
// upward.
import random
import ruleindex { Condition, Scalar, ScalarIndex }
import ./helpers/scalars { float, int, text }

const queries_per_turnover = 10
const checked_queries = 20

// Rules and ids are made this many at a time while the clock is stopped, so that the times and the
// peak memory are mostly the index's.
const batch_size = 100

type Clause = List<Condition<Text, Scalar>>
type Rule { alternatives: List<Clause>, exceptions: List<Clause> = [] }
type Item = Map<Text, Scalar>
type Index = ScalarIndex<Text, Text>

table Load | rule_count: Int | query_count: Int | prefix: Str {
  searches | 500_000         | 5_000            | "search"
  alerts   | 100_000         | 50_000           | "alert"
  pages    | 100_000         | 50_000           | "page"
}

const kinds: List<Text> = ["flat", "terrace", "semi", "detached", "bungalow"]
const environments: List<Text> = ["staging", "test"]
const paths: List<Text> = ["/health", "/ready", "/", "/cart", "/search", "/login", "/item", "/pay"]
const statuses = [200, 200, 200, 201, 204, 301, 400, 404, 429, 500, 502, 503]

// One of 2,000 names. A higher skew makes the first few more popular.
fn popular(edit rng: random.Rng, prefix: Str, skew: Int) -> Scalar {
  text("{prefix}-{(rng.float().powi(skew) * 2000.0).to_int_clamped(0, 1999)}")
}

fn deal(edit rng: random.Rng) -> Scalar {
  text(if rng.below(10) < 7 { "buy" } else { "rent" })
}

fn environment(edit rng: random.Rng) -> Scalar {
  text(if rng.below(5) < 4 { "prod" } else { environments[rng.below(2)] })
}

fn saved_search(edit rng: random.Rng) -> Clause {
  town_count = 1 + rng.below(5)
  top_step = 4 + rng.below(57)
  var clause: Clause = [
    :one_of("town", List.filled_by(town_count, _ => popular(edit rng, "town", 3))),
    :equals("deal", deal(edit rng)),
    :at_most("price", int(top_step * 25_000)),
  ]

  if rng.below(2) == 0 {
    clause.push(:at_least("price", int(rng.below(top_step) * 25_000)))
  }

  if rng.below(5) < 4 { clause.push(:at_least("bedrooms", int(1 + rng.below(5)))) }
  if rng.below(2) == 0 {
    kind_count = 1 + rng.below(3)
    clause.push(:one_of("kind", List.filled_by(kind_count, _ => text(kinds[rng.below(5)]))))
  }

  if rng.below(5) == 0 {
    clause.push(:at_least("area", float(30.0 + rng.float() * 120.0)))
  }

  clause
}

fn listing(edit rng: random.Rng) -> Item {
  var item = Item()
  item["town"] = popular(edit rng, "town", 3)
  item["deal"] = deal(edit rng)
  item["price"] = int(80_000 + rng.below(1_200_000))
  item["bedrooms"] = int(1 + rng.below(5))
  item["kind"] = text(kinds[rng.below(5)])
  item["area"] = float(30.0 + rng.float() * 150.0)
  item
}

fn alert(edit rng: random.Rng) -> Clause {
  var clause: Clause = [
    :equals("service", popular(edit rng, "service", 2)),
    :equals("environment", environment(edit rng)),
    :at_least("level", int(rng.below(5))),
  ]

  if rng.below(3) == 0 {
    low = 200 + 100 * rng.below(4)
    clause.push(:between("status", int(low), int(low + 99 + 100 * rng.below(2))))
  }

  if rng.below(3) == 0 {
    clause.push(:greater_than("duration", float(rng.float() * 10.0)))
  }

  if rng.below(5) == 0 {
    clause.push(:equals("host", text("host-{rng.below(20_000)}")))
  }

  clause
}

fn event(edit rng: random.Rng) -> Item {
  var item = Item()
  item["service"] = popular(edit rng, "service", 2)
  item["environment"] = environment(edit rng)
  item["level"] = int(rng.below(5))
  if rng.below(5) > 0 { item["status"] = int(statuses[rng.below(statuses.size)]) }
  if rng.below(5) > 0 { item["duration"] = float(rng.float() * 10.0) }
  if rng.below(10) > 0 { item["host"] = text("host-{rng.below(20_000)}") }
  item
}

fn host(edit rng: random.Rng) -> Scalar { text("host-{rng.below(100)}") }

// An alert for a service that's failing or slow, except on three canary hosts or two health paths.
fn page(edit rng: random.Rng) -> Rule {
  service = popular(edit rng, "service", 2)
  seconds = float(1.0 + rng.float() * 19.0)
  Rule {
    alternatives: [
      [:equals("service", service), :at_least("status", int(500))],
      [:equals("service", service), :greater_than("duration", seconds)],
    ],
    exceptions: [
      [:one_of("host", List.filled_by(3, _ => host(edit rng)))],
      [:one_of("path", [text("/health"), text("/ready")])],
    ],
  }
}

fn request(edit rng: random.Rng) -> Item {
  var item = event(edit rng)
  if item.has("host") { item["host"] = host(edit rng) }
  if rng.below(10) > 0 { item["path"] = text(paths[rng.below(paths.size)]) }
  item
}

// A rule depends only on its number, so the check can make it again.
fn Load.rule(self, number: Int) -> Rule {
  var rng = random.stream(1, number)
  match self {
    :searches => Rule { alternatives: [saved_search(edit rng)] }
    :alerts => Rule { alternatives: [alert(edit rng)] }
    :pages => page(edit rng)
  }
}

fn Load.item(self, edit rng: random.Rng) -> Item {
  match self {
    :searches => listing(edit rng)
    :alerts => event(edit rng)
    :pages => request(edit rng)
  }
}

fn is_text(value: Scalar) -> Bool { value >= text("") }

// The item's value for a field, if it's of the same kind as a range's end.
fn value_like(item: Item, field: Text, end: Scalar) -> Scalar? {
  value = try item.get(field)
  if is_text(value) == is_text(end) { value } else { none }
}

fn holds(condition: Condition<Text, Scalar>, item: Item) -> Bool {
  match condition {
    :equals(field, wanted) => item.get(field) is some(value) and value == wanted
    :one_of(field, choices) => item.get(field) is some(value) and choices.has(value)
    :at_least(field, low) => value_like(item, field, low) is some(value) and value >= low
    :at_most(field, high) => value_like(item, field, high) is some(value) and value <= high
    :greater_than(field, low) => value_like(item, field, low) is some(value) and value > low
    :less_than(field, high) => value_like(item, field, high) is some(value) and value < high
    :between(field, low, high) => is_text(low) == is_text(high)
      and value_like(item, field, low) is some(value)
      and low <= value <= high
    :present(field) => item.has(field)
  }
}

fn any_holds(clauses: [Clause], item: Item) -> Bool {
  clauses.any(clause => clause.all(condition => holds(condition, item)))
}

fn time<E>(edit total: Duration, work: fn() fails E) fails E {
  start = Clock.monotonic()
  work()
  total += Clock.monotonic() - start
}

type Run {
  load: Load,
  has_random_ids: Bool,
  rng: random.Rng = random.new(2),
  index: Index = Index.new(),
  // The numbers of the rules that are in the index.
  numbers: List<u32> = [],
}

fn Run.id(self, number: Int) -> Text {
  if not @has_random_ids { return "{@load.prefix}-{number}" }
  "{@load.prefix}-{(u32(number) *% 0x9e37_79b1).hex(8)}"
}

fn Run.add(edit self, id: Text, rule: Rule) {
  if @load is :pages {
    @index.add_any(id, rule.alternatives, rule.exceptions)
  } else {
    @index.add(id, rule.alternatives[0])
  }
}

fn Run.build(edit self) -> Duration {
  var total = 0s
  for first in 0..@load.rule_count by batch_size {
    batch = List.filled_by(batch_size, n => (@id(first + n), @load.rule(first + n)))
    time(edit total, () => for (id, rule) in batch { @add(id, rule) })
  }

  @numbers = List.filled_by(@load.rule_count, number => u32(number))
  total
}

fn Run.query(edit self) -> (Duration, Int) {
  var total = 0s, match_count = 0
  for round in 0..@load.query_count / queries_per_turnover {
    items = List.filled_by(queries_per_turnover, _ => @load.item(edit @rng))
    place = @rng.below(@numbers.size)
    number = @load.rule_count + round
    (old_id, new_id, rule) = (@id(@numbers[place]), @id(number), @load.rule(number))
    @numbers[place] = u32(number)

    time(edit total, () => {
      for item in items { match_count += @index.matches(field => item.get(field)).size }
      if not @index.remove(old_id) { panic("a rule was lost") }
      @add(new_id, rule)
    })
  }

  (total, match_count)
}

fn Run.check(edit self) {
  items = List.filled_by(checked_queries, _ => @load.item(edit @rng))
  var expected = items.map(_ => List<Text>())
  for number in @numbers {
    rule = @load.rule(number)
    for at, item in items {
      if any_holds(rule.alternatives, item) and not any_holds(rule.exceptions, item) {
        expected[at].push(@id(number))
      }
    }
  }

  for at, item in items {
    if @index.matches(field => item.get(field)) != expected[at].sorted() {
      panic("the index and the scan disagree")
    }
  }
}

fn Run.empty(edit self) -> Duration {
  var total = 0s
  @rng.shuffle(edit @numbers)
  for numbers in @numbers.chunks(batch_size) {
    ids = numbers.map(number => @id(number))
    time(edit total, () => for id in ids { @index.remove(id) })
  }

  if @index.size() != 0 { panic("a rule wasn't removed") }
  total
}

fn main() {
  args = Env.args()
  named = Load.all.filter(load => args.any(arg => arg == load.name))
  for load in Load.all {
    if not named.is_empty() and not named.has(load) { continue }

    var run = Run { load, has_random_ids: args.any(arg => arg == "random-ids") }
    build_time = run.build()
    (query_time, match_count) = run.query()
    run.check()
    empty_time = run.empty()
    Console.print(
      "{load.name}: build {build_time.ms()} ms, query {query_time.ms()} ms, "
        + "empty {empty_time.ms()} ms, with {match_count} matches"
    )
  }
}
