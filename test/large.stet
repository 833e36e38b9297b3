// Checks a large index against testing every rule in turn, as NOTES.md's rule 1 asks, and prints
// how long each takes. For rule 9, a narrow query has to be far quicker. Its argument is the number
// of rules.
import random
import ruleindex { Clause, Condition, RuleIndex }
import ./helpers/timing { check_within, time_of }

const default_rule_count = 100_000
const item_count = 50
const value_count = 1_000_000

type Field = source | level | size
type Item = [Int; 3]

// A rule is one clause, which picks one source, two levels, and a range of sizes up to this wide.
table Workload | sources: Int | levels: Int | widest: Int {
  narrow       | 100_000      | 100_000     | 20
  medium       | 100          | 100         | 20_000
  broad        | 4            | 8           | 1_000_000
}

fn Workload.clause(self, edit rng: random.Rng) -> Clause<Field, Int> {
  low = rng.below(value_count)
  [
    :equals(:source, rng.below(@sources)),
    :one_of(:level, [rng.below(@levels), rng.below(@levels)]),
    :between(:size, low, low + rng.below(@widest)),
  ]
}

// A random item would seldom match a narrow rule, so each is made from one.
fn item_for(clause: Clause<Field, Int>) -> Item {
  [:equals(_, source), :one_of(_, levels), :between(_, _, high)] = clause else never
  [source, levels[0], high]
}

fn holds(condition: Condition<Field, Int>, item: Item) -> Bool {
  match condition {
    :equals(field, value) => item[Int(field)] == value
    :one_of(field, values) => values.has(item[Int(field)])
    :between(field, low, high) => low <= item[Int(field)] <= high
    else => never
  }
}

fn scan(clauses: [Clause<Field, Int>], item: Item) -> List<Int> {
  var ids = List<Int>()
  for id, clause in clauses {
    if clause.all(condition => holds(condition, item)) { ids.push(id) }
  }

  ids
}

// Runs a step for each number below count, and returns the mean time that one took.
fn mean_time<E>(count: Int, step: fn(Int) fails E) -> Duration fails E {
  time_of(() => for n in 0..count { step(n) }) / count
}

fn Workload.run(self, rule_count: Int) {
  var rng = random.new(1), index = RuleIndex<Int, Field, Int>.new()
  clauses = List.filled_by(rule_count, _ => @clause(edit rng))
  items = List.filled_by(item_count, _ => item_for(clauses[rng.below(rule_count)]))

  var found = List<List<Int>>(), expected = List<List<Int>>()
  add_time = mean_time(rule_count, id => index.add(id, clauses[id]))
  query_time = mean_time(item_count, n => found.push(index.matches(field => items[n][Int(field)])))
  scan_time = mean_time(item_count, n => expected.push(scan(clauses, items[n])))
  remove_time = mean_time(rule_count, id => { index.remove(id) })
  Console.print(
    "{@name}: query {query_time}, scan {scan_time}, add {add_time}, remove {remove_time}"
  )

  if found != expected { panic("the index and the scan disagree") }
  if not index.matches(field => items[0][Int(field)]).is_empty() { panic("a removed rule matched") }

  // The real margin is a hundredfold or more, so a busy machine won't trip this.
  if self is :narrow and rule_count >= default_rule_count {
    check_within(query_time, scan_time / 10, "a narrow query paid for rules that it missed")
  }
}

fn main() {
  rule_count = if Env.args() is [count] {
    count.to_int() else panic("give a number of rules")
  } else {
    default_rule_count
  }

  for workload in Workload.all { workload.run(rule_count) }
}
