// Compares the index, as a user sees it, with testing every rule in turn.
import random
import ruleindex { Condition, RuleIndex }

// With so few fields and values, conditions often share them.
type Field = a | b | c
type Small = Int where 0 <= it <= 4

type Rule = List<Condition<Field, Small>>
type Item = Map<Field, Small>
type Index = RuleIndex<Int, Field, Small>

fn holds(condition: Condition<Field, Small>, item: Item) -> Bool {
  match condition {
    :equals(field, wanted) => item.has(field) and item[field] == wanted
    :one_of(field, choices) => item.has(field) and choices.has(item[field])
    :at_least(field, low) => item.has(field) and item[field] >= low
    :at_most(field, high) => item.has(field) and item[field] <= high
    :greater_than(field, low) => item.has(field) and item[field] > low
    :less_than(field, high) => item.has(field) and item[field] < high
    :between(field, low, high) => item.has(field) and low <= item[field] <= high
    :present(field) => item.has(field)
  }
}

// Every item there is, including those that lack fields.
fn all_items() -> List<Item> {
  var items: List<Item> = [Map()]
  for field in Field.all {
    for item in copy items {
      for value in 0..=4 {
        var longer = copy item
        longer[field] = value
        items.push(longer)
      }
    }
  }

  items
}

fn model_answers(rules: Map<Int, Rule>) -> List<List<Int>> {
  ids = rules.keys().sorted()
  all_items().map(item => ids.filter(id => rules[id].all(condition => holds(condition, item))))
}

fn answers(index: Index) -> List<List<Int>> {
  all_items().map(item => index.matches(field => item.get(field)))
}

fn index_of(rules: [Rule]) -> Index {
  var index = Index.new()
  for id, rule in rules { index.add(id, rule) }
  index
}

type Step = add(Small, Rule) | remove(Small)

test "after any adds and removals, the answers are those of testing every rule" (
  steps: List<Step>,
) {
  var index = Index.new(), model = Map<Int, Rule>()
  for step in steps {
    match step {
      :add(id, rule) => if model.has(id) {
        expect index.add(id, rule) fails ruleindex.DuplicateId {}
      } else {
        index.add(id, rule)
        model[id] = rule
      }
      :remove(id) => {
        expect index.remove(id) == (model.swap_remove(id) is not none)
      }
    }

    expect index.size() == model.size
  }

  expect answers(index) == model_answers(model)
}

test "insertion order never matters" (rules: List<Rule>, seed: u64) {
  var ids = List.filled_by(rules.size, id => id), rng = random.new(seed), shuffled = Index.new()
  rng.shuffle(edit ids)
  for id in ids { shuffled.add(id, rules[id]) }
  expect answers(shuffled) == answers(index_of(rules))
}

test "adding a new rule and removing it restores every answer" (rules: List<Rule>, extra: Rule) {
  var index = index_of(rules)
  before = answers(index)
  index.add(-1, extra)
  index.remove(-1)
  expect answers(index) == before
}

test "a missing field fails its conditions, and an empty rule matches everything" (
  rules: List<Rule>,
) {
  index = index_of(rules + [[]])
  for item in all_items() {
    found = index.matches(field => item.get(field))
    expect found.has(rules.size)
    for id, rule in rules {
      if rule.any(condition => not item.has(condition.field())) { expect not found.has(id) }
    }
  }
}

fn random_condition(edit rng: random.Rng) -> Condition<Field, Small> {
  field = Field.all[rng.below(3)]
  value: Small = rng.below(5)
  other: Small = rng.below(5)
  match rng.below(8) {
    0 => :equals(field, value)
    1 => :one_of(field, [value, other])
    2 => :at_least(field, value)
    3 => :at_most(field, value)
    4 => :greater_than(field, value)
    5 => :less_than(field, value)
    6 => :present(field)
    else => :between(field, value, other)
  }
}

// Generated lists are too short to make bitmaps, split windows or renumber the index.
test "the answers stay right as a thousand rules come and go" {
  var rng = random.new(1), index = Index.new(), model = Map<Int, Rule>()
  for step in 1..=6000 {
    id = rng.below(2000)
    if model.swap_remove(id) is not none {
      expect index.remove(id)
    } else {
      size = rng.below(5)
      model[id] = List.filled_by(size, _ => random_condition(edit rng))
      index.add(id, model[id])
    }

    if step % 2000 == 0 { expect answers(index) == model_answers(model) }
  }
}

type Clauses { alternatives: List<Rule>, exceptions: List<Rule> }

fn any_holds(clauses: [Rule], item: Item) -> Bool {
  clauses.any(clause => clause.all(condition => holds(condition, item)))
}

fn Clauses.holds_for(self, item: Item) -> Bool {
  any_holds(@alternatives, item) and not any_holds(@exceptions, item)
}

type ClauseStep = add(Small, Rule) | add_any(Small, Clauses) | remove(Small)

test "the answers are those of testing every rule, as rules of both sorts come and go" (
  steps: List<ClauseStep>,
) {
  set_time_limit(120s)
  var index = Index.new(), model = Map<Int, Clauses>()
  for step in steps {
    match step {
      :add(id, rule) if model.has(id) => expect index.add(id, rule) fails ruleindex.DuplicateId {}
      :add(id, rule) => {
        index.add(id, rule)
        model[id] = Clauses { alternatives: [rule], exceptions: [] }
      }
      :add_any(id, rule) if model.has(id) => expect index.add_any(
        id, rule.alternatives, rule.exceptions,
      ) fails ruleindex.DuplicateId {}
      :add_any(id, rule) => {
        index.add_any(id, rule.alternatives, rule.exceptions)
        model[id] = rule
      }
      :remove(id) => {
        expect index.remove(id) == (model.swap_remove(id) is not none)
      }
    }

    expect index.size() == model.size
  }

  ids = model.keys().sorted()
  expect answers(index) == all_items().map(item => ids.filter(id => model[id].holds_for(item)))
}

test "listing fields gives the answers of testing every rule on an item that has only those" (
  rules: List<Clauses>,
  fields: List<Field>,
) {
  set_time_limit(120s)
  var index = Index.new()
  for id, rule in rules { index.add_any(id, rule.alternatives, rule.exceptions) }
  for item in all_items() {
    part = item.filter((field, _) => fields.has(field))
    expect index.matches_listed(fields, field => item.get(field))
      == List.filled_by(rules.size, id => id).filter(id => rules[id].holds_for(part))
  }
}

test "the order of a rule's clauses never matters, and nor do repeats" (rule: Clauses, seed: u64) {
  var rng = random.new(seed), index = Index.new()
  var alternatives = rule.alternatives + rule.alternatives
  var exceptions = rule.exceptions + rule.exceptions
  rng.shuffle(edit alternatives)
  rng.shuffle(edit exceptions)
  index.add_any(0, rule.alternatives, rule.exceptions)
  index.add_any(1, alternatives, exceptions)
  for found in answers(index) { expect found == [] or found == [0, 1] }
}
