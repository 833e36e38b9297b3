// Compares the index, as a user sees it, with testing every rule in turn.
import random
import ruleindex { Clause, Condition, RuleIndex }

// With so few fields and values, conditions often share them.
type Field = a | b | c
type Small = Int where 0 <= it <= 4

type Rule { alternatives: List<Clause<Field, Small>>, exceptions: List<Clause<Field, Small>> = [] }
type Item = Map<Field, Small>
type Index = RuleIndex<Int, Field, Small>

fn holds(condition: Condition<Field, Small>, item: Item) -> Bool {
  match condition {
    :equals(field, wanted) => item.has(field) and item[field] == wanted
    :one_of(field, choices) => item.has(field) and choices.has(item[field])
    :at_least(field, low) => item.has(field) and item[field] >= low
    :at_most(field, high) => item.has(field) and item[field] <= high
    :greater_than(field, low) => item.has(field) and item[field] > low
    :less_than(field, high) => item.has(field) and item[field] < high
    :between(field, low, high) => item.has(field) and low <= item[field] <= high
    :present(field) => item.has(field)
  }
}

fn any_holds(clauses: [Clause<Field, Small>], item: Item) -> Bool {
  clauses.any(clause => clause.all(condition => holds(condition, item)))
}

fn Rule.holds_for(self, item: Item) -> Bool {
  any_holds(@alternatives, item) and not any_holds(@exceptions, item)
}

// Every item there is, including those that lack fields.
fn all_items() -> List<Item> {
  var items: List<Item> = [Map()]
  for field in Field.all {
    for item in copy items {
      for value in 0..=4 {
        var longer = copy item
        longer[field] = value
        items.push(longer)
      }
    }
  }

  items
}

fn model_answers(rules: Map<Int, Rule>) -> List<List<Int>> {
  ids = rules.keys().sorted()
  all_items().map(item => ids.filter(id => rules[id].holds_for(item)))
}

fn answers(index: Index) -> List<List<Int>> {
  all_items().map(item => index.matches(field => item.get(field)))
}

// An index with a rule for each clause.
fn index_of(clauses: [Clause<Field, Small>]) -> Index {
  var index = Index.new()
  for id, clause in clauses { index.add(id, clause) }
  index
}

type Step = add(Small, Clause<Field, Small>) | add_any(Small, Rule) | remove(Small)

test "the answers are those of testing every rule, as rules of both sorts come and go" (
  steps: List<Step>,
) {
  set_time_limit(120s)
  var index = Index.new(), model = Map<Int, Rule>()
  for step in steps {
    match step {
      :add(id, clause) if model.has(id) => expect index.add(
        id, clause,
      ) fails ruleindex.DuplicateId {}
      :add(id, clause) => {
        index.add(id, clause)
        model[id] = Rule { alternatives: [clause] }
      }
      :add_any(id, rule) if model.has(id) => expect index.add_any(
        id, rule.alternatives, rule.exceptions,
      ) fails ruleindex.DuplicateId {}
      :add_any(id, rule) => {
        index.add_any(id, rule.alternatives, rule.exceptions)
        model[id] = rule
      }
      :remove(id) => {
        expect index.remove(id) == (model.swap_remove(id) is not none)
      }
    }

    expect index.size() == model.size
  }

  expect answers(index) == model_answers(model)
}

test "insertion order never matters" (clauses: List<Clause<Field, Small>>, seed: u64) {
  var ids = List.filled_by(clauses.size, id => id), rng = random.new(seed), shuffled = Index.new()
  rng.shuffle(edit ids)
  for id in ids { shuffled.add(id, clauses[id]) }
  expect answers(shuffled) == answers(index_of(clauses))
}

test "adding a new rule and removing it restores every answer" (
  clauses: List<Clause<Field, Small>>,
  extra: Clause<Field, Small>,
) {
  var index = index_of(clauses)
  before = answers(index)
  index.add(-1, extra)
  index.remove(-1)
  expect answers(index) == before
}

test "a missing field fails its conditions, and an empty rule matches everything" (
  clauses: List<Clause<Field, Small>>,
) {
  index = index_of(clauses + [[]])
  for item in all_items() {
    found = index.matches(field => item.get(field))
    expect found.has(clauses.size)
    for id, clause in clauses {
      if clause.any(condition => not item.has(condition.field())) { expect not found.has(id) }
    }
  }
}

fn random_condition(edit rng: random.Rng) -> Condition<Field, Small> {
  field = Field.all[rng.below(3)]
  value: Small = rng.below(5)
  other: Small = rng.below(5)
  match rng.below(8) {
    0 => :equals(field, value)
    1 => :one_of(field, [value, other])
    2 => :at_least(field, value)
    3 => :at_most(field, value)
    4 => :greater_than(field, value)
    5 => :less_than(field, value)
    6 => :present(field)
    else => :between(field, value, other)
  }
}

// Generated lists are too short to make bitmaps, split windows or renumber the index.
test "the answers stay right as a thousand rules come and go" {
  var rng = random.new(1), index = Index.new(), model = Map<Int, Rule>()
  for step in 1..=6000 {
    id = rng.below(2000)
    if model.swap_remove(id) is not none {
      expect index.remove(id)
    } else {
      size = rng.below(5)
      clause = List.filled_by(size, _ => random_condition(edit rng))
      index.add(id, clause)
      model[id] = Rule { alternatives: [clause] }
    }

    if step % 2000 == 0 { expect answers(index) == model_answers(model) }
  }
}

test "listing fields gives the answers of testing every rule on an item that has only those" (
  rules: List<Rule>,
  fields: List<Field>,
) {
  set_time_limit(120s)
  var index = Index.new()
  for id, rule in rules { index.add_any(id, rule.alternatives, rule.exceptions) }
  for item in all_items() {
    part = item.filter((field, _) => fields.has(field))
    expect index.matches_listed(fields, field => item.get(field))
      == List.filled_by(rules.size, id => id).filter(id => rules[id].holds_for(part))
  }
}

test "the order of a rule's clauses never matters, and nor do repeats" (rule: Rule, seed: u64) {
  var rng = random.new(seed), index = Index.new()
  var alternatives = rule.alternatives + rule.alternatives
  var exceptions = rule.exceptions + rule.exceptions
  rng.shuffle(edit alternatives)
  rng.shuffle(edit exceptions)
  index.add_any(0, rule.alternatives, rule.exceptions)
  index.add_any(1, alternatives, exceptions)
  for found in answers(index) { expect found == [] or found == [0, 1] }
}
