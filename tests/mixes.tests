// Compares larger indexes with testing every rule in turn. Each has its own mix of fields, values
// and conditions, since those decide which forms the index takes and which ways it counts.
import random
import ruleindex { Condition, RuleIndex }

type Rule = List<Condition<Int, Int>>
type Item = List<Int?>
type Index = RuleIndex<Text, Int, Int>

type Mix {
  field_count: Int,
  value_count: Int,
  max_conditions: Int,
  max_width: Int,
  range_percent: Int,
  // Whether every rule that isn't empty has a condition on field 0.
  shares_a_field: Bool,
  rules_per_empty_rule: Int,
}

fn pick(edit rng: random.Rng, choices: [Int]) -> Int { choices[rng.below(choices.size)] }

fn Mix.random(edit rng: random.Rng) -> Mix {
  value_count = pick(edit rng, [2, 10, 300, 100_000])
  Mix {
    field_count: pick(edit rng, [1, 3, 12, 50, 600]),
    value_count,
    max_conditions: pick(edit rng, [1, 2, 4, 12]),
    max_width: pick(edit rng, [2, 1 + value_count / 100, value_count]),
    range_percent: pick(edit rng, [0, 50, 90, 100]),
    shares_a_field: rng.below(2) == 0,
    rules_per_empty_rule: pick(edit rng, [20, 500, 1_000_000]),
  }
}

fn Mix.condition(self, edit rng: random.Rng, field: Int) -> Condition<Int, Int> {
  value = rng.below(@value_count)
  if rng.below(100) >= @range_percent {
    if rng.below(2) == 0 { return :equals(field, value) }
    size = rng.below(5)
    return :one_of(field, List.filled_by(size, _ => value + rng.below(@max_width)))
  }

  match rng.below(if @max_width == @value_count { 7 } else { 200 }) {
    0 => :at_least(field, value)
    1 => :at_most(field, value)
    2 => :greater_than(field, value)
    3 => :less_than(field, value)
    4 => :present(field)
    else => :between(field, value, value + rng.below(@max_width))
  }
}

fn Mix.rule(self, edit rng: random.Rng) -> Rule {
  if rng.below(@rules_per_empty_rule) == 0 { return [] }

  size = 1 + rng.below(@max_conditions)
  List.filled_by(size, at => {
    field = if at == 0 and @shares_a_field { 0 } else { rng.below(@field_count) }
    @condition(edit rng, field)
  })
}

// A random item would seldom match a narrow rule, so it takes some of its values from one.
fn Mix.item(self, edit rng: random.Rng, rule: Rule) -> Item {
  var item: Item = List.filled_by(@field_count, _ => {
    if rng.below(8) == 0 { none } else { rng.below(@value_count) }
  })

  for condition in rule {
    match condition {
      :equals(field, value) | :at_least(field, value) | :at_most(field, value) =>
        item[field] = value
      :one_of(field, values) => item[field] = values.last()
      :greater_than(field, value) => item[field] = value + rng.below(2)
      :less_than(field, value) => item[field] = value - rng.below(2)
      :between(field, low, high) => item[field] = pick(edit rng, [low, high])
      :present(field) => item[field] = rng.below(@value_count)
    }
  }

  item
}

fn holds(condition: Condition<Int, Int>, item: Item) -> Bool {
  value = item[condition.field()] else return false
  match condition {
    :equals(_, wanted) => value == wanted
    :one_of(_, choices) => choices.has(value)
    :at_least(_, low) => value >= low
    :at_most(_, high) => value <= high
    :greater_than(_, low) => value > low
    :less_than(_, high) => value < high
    :between(_, low, high) => low <= value <= high
    :present(_) => true
  }
}

fn Mix.expect_same(self, edit rng: random.Rng, index: Index, model: Map<Text, Rule>) {
  expect index.size() == model.size
  var named = Set<Int>()
  for _, rule in model {
    for condition in rule { named.add(condition.field()) }
  }

  for _ in 0..6 {
    rule: Rule = if model.is_empty() { [] } else { model.value_at(rng.below(model.size)) }
    item = @item(edit rng, rule)
    expected = model.filter_map((id, conditions) => {
      if conditions.all(condition => holds(condition, item)) { copy id } else { none }
    })

    var asked = List<Int>()
    found = index.matches(field => {
      asked.push(field)
      item[field]
    })

    expect found == expected.sorted()
    expect asked.sorted() == named.keys().sorted()
  }
}

// Grows an index, turns its rules over until it's renumbered, and empties it.
fn expect_same_throughout(seed: Int, rule_count: Int) {
  var rng = random.new(seed), index = Index.new(), model = Map<Text, Rule>()
  mix = Mix.random(edit rng)
  for step in 0..3 * rule_count {
    if step >= rule_count {
      id = copy model.key_at(rng.below(model.size))
      expect index.has(id) and index.remove(id) and not index.has(id)
      model.swap_remove(id)
    }

    if step < 2 * rule_count {
      // There are few enough ids that some come back after they're removed.
      var id = "{rng.below(3 * rule_count)}"
      while model.has(id) { id.add("+") }
      model[id] = mix.rule(edit rng)
      index.add(id, model[id])
    }

    if rng.below(rule_count / 3) == 0 { mix.expect_same(edit rng, index, model) }
  }

  mix.expect_same(edit rng, index, model)
}

test "the answers stay right for many mixes of thousands of rules" {
  set_time_limit(120s)
  expect_same_throughout(each(0..30), 2000)
}

test "the answers stay right for any mix of hundreds of rules" (seed: u32, size: u8) {
  set_time_limit(120s)
  expect_same_throughout(seed, 3 + 2 * Int(size))
}

test "thousands of rules that each have a field of their own can all be hit at once" {
  var index = RuleIndex<Int, Int, Int>.new()
  for id in 0..3000 { index.add(id, [:at_least(id, 1)]) }
  expect index.matches(field => field % 3)
    == List.filled_by(3000, id => id).filter(id => id % 3 > 0)
}
