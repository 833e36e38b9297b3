// Compares larger indexes with testing every rule in turn. Each has its own mix of fields, values
// and conditions, since those decide which forms the index takes and which ways it counts.
import random
import ruleindex { Clause, Condition, RuleIndex }

type Rule { alternatives: List<Clause<Int, Int>>, exceptions: List<Clause<Int, Int>> = [] }
type Item = List<Int?>
type Index = RuleIndex<Text, Int, Int>

type Mix {
  field_count: Int,
  value_count: Int,
  max_conditions: Int,
  max_width: Int,
  range_percent: Int,
  // Whether every clause that isn't empty has a condition on field 0.
  shares_a_field: Bool,
  clauses_per_empty_clause: Int,
  max_list_size: Int = 4,
  // The share of rules that have any number of alternatives and exceptions.
  compound_percent: Int = 0,
}

fn pick(edit rng: random.Rng, choices: [Int]) -> Int { choices[rng.below(choices.size)] }

fn Mix.random(edit rng: random.Rng) -> Mix {
  value_count = pick(edit rng, [2, 10, 300, 100_000])
  Mix {
    field_count: pick(edit rng, [1, 3, 12, 50, 600]),
    value_count,
    max_conditions: pick(edit rng, [1, 2, 4, 12]),
    max_width: pick(edit rng, [2, 1 + value_count / 100, value_count]),
    range_percent: pick(edit rng, [0, 50, 90, 100]),
    shares_a_field: rng.below(2) == 0,
    clauses_per_empty_clause: pick(edit rng, [20, 500, 1_000_000]),
  }
}

fn Mix.random_compound(edit rng: random.Rng) -> Mix {
  plain = Mix.random(edit rng)
  Mix {
    ..plain,
    max_list_size: pick(edit rng, [4, 20]),
    compound_percent: pick(edit rng, [1, 30, 100]),
  }
}

fn Mix.condition(self, edit rng: random.Rng, field: Int) -> Condition<Int, Int> {
  value = rng.below(@value_count)
  if rng.below(100) >= @range_percent {
    if rng.below(2) == 0 { return :equals(field, value) }
    size = rng.below(@max_list_size + 1)
    return :one_of(field, List.filled_by(size, _ => value + rng.below(@max_width)))
  }

  match rng.below(if @max_width == @value_count { 7 } else { 200 }) {
    0 => :at_least(field, value)
    1 => :at_most(field, value)
    2 => :greater_than(field, value)
    3 => :less_than(field, value)
    4 => :present(field)
    else => :between(field, value, value + rng.below(@max_width))
  }
}

fn Mix.clause(self, edit rng: random.Rng) -> Clause<Int, Int> {
  if rng.below(@clauses_per_empty_clause) == 0 { return [] }

  size = 1 + rng.below(@max_conditions)
  List.filled_by(size, at => {
    field = if at == 0 and @shares_a_field { 0 } else { rng.below(@field_count) }
    @condition(edit rng, field)
  })
}

fn Mix.rule(self, edit rng: random.Rng) -> Rule {
  if @compound_percent == 0 or rng.below(100) >= @compound_percent {
    return Rule { alternatives: [@clause(edit rng)] }
  }

  (alternative_count, exception_count) = (rng.below(4), rng.below(3))
  Rule {
    alternatives: List.filled_by(alternative_count, _ => @clause(edit rng)),
    exceptions: List.filled_by(exception_count, _ => @clause(edit rng)),
  }
}

// A random item would seldom meet a narrow clause, so it takes some of its values from one of a
// rule's alternatives, and often from an exception too.
fn Mix.item(self, edit rng: random.Rng, rule: Rule) -> Item {
  var item: Item = List.filled_by(@field_count, _ => {
    if rng.below(8) == 0 { none } else { rng.below(@value_count) }
  })

  var conditions: Clause<Int, Int> = rng.choice(rule.alternatives) else []
  if rng.choice(rule.exceptions) is some(exception) and rng.below(2) == 0 {
    conditions.extend(exception)
  }

  for condition in conditions {
    match condition {
      :equals(field, value) | :at_least(field, value) | :at_most(field, value) =>
        item[field] = value
      :one_of(field, values) => item[field] = values.last()
      :greater_than(field, value) => item[field] = value + rng.below(2)
      :less_than(field, value) => item[field] = value - rng.below(2)
      :between(field, low, high) => item[field] = pick(edit rng, [low, high])
      :present(field) => item[field] = rng.below(@value_count)
    }
  }

  item
}

fn holds(condition: Condition<Int, Int>, item: Item) -> Bool {
  value = item[condition.field()] else return false
  match condition {
    :equals(_, wanted) => value == wanted
    :one_of(_, choices) => choices.has(value)
    :at_least(_, low) => value >= low
    :at_most(_, high) => value <= high
    :greater_than(_, low) => value > low
    :less_than(_, high) => value < high
    :between(_, low, high) => low <= value <= high
    :present(_) => true
  }
}

fn any_holds(clauses: [Clause<Int, Int>], item: Item) -> Bool {
  clauses.any(clause => clause.all(condition => holds(condition, item)))
}

fn fields_of(clauses: [Clause<Int, Int>]) -> List<Int> {
  clauses.flat_map(clause => clause.map(condition => condition.field()))
}

fn Mix.expect_same(self, edit rng: random.Rng, index: Index, model: Map<Text, Rule>) {
  expect index.size() == model.size
  var named = Set<Int>()
  for _, rule in model { named.extend(fields_of(rule.alternatives)) }

  for _ in 0..6 {
    rule = if model.is_empty() {
      Rule { alternatives: [] }
    } else {
      model.value_at(rng.below(model.size))
    }

    item = @item(edit rng, rule)
    var asked = List<Int>()
    found = index.matches(field => {
      asked.push(field)
      item[field]
    })

    (expected, allowed) = scan(model, item, named)
    expect found == expected

    // Each field that an alternative names is read once. Any other is read once at most, and only
    // for the exceptions of a rule that has an alternative that holds.
    distinct = Set.of(asked)
    expect distinct.size == asked.size and distinct.has_all(named) and allowed.has_all(distinct)

    expect_same_if_listed(index, model, item, named, @listed_fields(edit rng))
  }
}

// Returns the rules that an item satisfies, and the fields that a query may read to find them.
fn scan(model: Map<Text, Rule>, item: Item, named: Set<Int>) -> (List<Text>, Set<Int>) {
  var expected = List<Text>(), allowed = copy named
  for id, each in model {
    if not any_holds(each.alternatives, item) { continue }
    allowed.extend(fields_of(each.exceptions))
    if not any_holds(each.exceptions, item) { expected.push(id) }
  }

  (expected.sorted(), allowed)
}

// A few of the fields or most of them, in any order, with repeats and one that no rule names.
fn Mix.listed_fields(self, edit rng: random.Rng) -> List<Int> {
  size = rng.below(1 + pick(edit rng, [3, @field_count, 8 * @field_count]))
  List.filled_by(size, _ => rng.below(@field_count + 1))
}

// A query that lists fields answers and reads as if the item had no others.
fn expect_same_if_listed(
  index: Index,
  model: Map<Text, Rule>,
  item: Item,
  named: Set<Int>,
  fields: [Int],
) {
  var asked = List<Int>()
  found = index.matches_listed(fields, field => {
    asked.push(field)
    item[field]
  })

  listed = Set.of(fields)
  part: Item =
    List.filled_by(item.size, field => if listed.has(field) { item[field] } else { none })
  (expected, allowed) = scan(model, part, named)
  expect found == expected

  distinct = Set.of(asked)
  expect distinct.size == asked.size and listed.has_all(distinct)
  expect distinct.has_all(named.intersection(listed)) and allowed.has_all(distinct)
}

// Grows an index, turns its rules over until it's renumbered, and empties it.
fn expect_same_throughout(seed: Int, rule_count: Int, is_compound: Bool = false) {
  var rng = random.new(seed), index = Index.new(), model = Map<Text, Rule>()
  mix = if is_compound { Mix.random_compound(edit rng) } else { Mix.random(edit rng) }
  for step in 0..3 * rule_count {
    if step >= rule_count {
      id = copy model.key_at(rng.below(model.size))
      expect index.has(id) and index.remove(id) and not index.has(id)
      model.swap_remove(id)
    }

    if step < 2 * rule_count {
      // There are few enough ids that some come back after they're removed.
      var id = "{rng.below(3 * rule_count)}"
      while model.has(id) { id.add("+") }
      rule = mix.rule(edit rng)
      if rule.alternatives is [conditions] and rule.exceptions.is_empty() {
        index.add(id, conditions)
      } else {
        index.add_any(id, rule.alternatives, rule.exceptions)
      }

      model[id] = rule
    }

    if rng.below(rule_count / 3) == 0 { mix.expect_same(edit rng, index, model) }
  }

  mix.expect_same(edit rng, index, model)
}

test "the answers stay right for many mixes of thousands of rules" {
  set_time_limit(120s)
  expect_same_throughout(each(0..30), 2000)
}

test "the answers stay right for any mix of hundreds of rules" (seed: u32, size: u8) {
  set_time_limit(120s)
  expect_same_throughout(seed, 3 + 2 * Int(size))
}

test "the answers stay right for many mixes of thousands of rules with several clauses" {
  set_time_limit(120s)
  expect_same_throughout(each(0..30), 1500, is_compound: true)
}

test "the answers stay right for any mix of rules with several clauses" (seed: u32, size: u8) {
  set_time_limit(120s)
  expect_same_throughout(seed, 3 + Int(size), is_compound: true)
}

test "thousands of rules that each have a field of their own can all be hit at once" {
  var index = RuleIndex<Int, Int, Int>.new()
  for id in 0..3000 { index.add(id, [:at_least(id, 1)]) }
  expect index.matches(field => field % 3)
    == List.filled_by(3000, id => id).filter(id => id % 3 > 0)
}
