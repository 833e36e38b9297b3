// Keeps the table of ids and the rules' clauses in step.
//
// The modules below this one state their preconditions as `proved require`s, and their functions
// are `internal` so that importers don't have to prove those again. The `pub` ones here have none.
//
// No `proved require` may mention value_of, or need a fact that does. The prover can't read one
// that changes things or uses a port, and though it then skips a claim, it can't skip those.
import ./alternatives { Alternatives }
import ./condition { Clause, Condition, satisfies_any_by_kind }
import ./exceptions { Exceptions }
import ./ids { Ids }
import ./kinds { KindsOf }
import ./renumbering { Renumbering }
import ./slot { Slot, index_is_full }
import ./values { Values }
import ./weights { Weights, weight_of }

// Removed rules keep their slots until the index is renumbered, which waits until they weigh this
// much.
pub const min_removed_weight = 64

// An add also waits until they weigh half as much as the rest, which bounds the memory that
// turnover takes. A removal waits longer, as the index is then no larger or slower than it just
// was.
const live_weight_per_removed = 2
const removed_weight_per_live = 7

pub type Rules<Id: Key + Ordered + Copy + Owned, Field: Key + Copy + Owned, Value: Key + Ordered + Copy + Owned, Kinds: KindsOf<Value>> {
  pub readonly ids: Ids<Id>,
  pub readonly alternatives: Alternatives<Field, Value, Kinds>,
  exceptions: Exceptions<Field, Value, Kinds>,
  weights: Weights,
}
  claim @ids.slot_count() == @alternatives.rule_count()
    and @ids.slot_count() == @weights.slot_count()
  claim every slot: Slot { @ids.holds(slot) == (@alternatives.of(slot) is not none) }
  claim every slot: Slot { @ids.holds(slot) or @exceptions.of(slot).size == 0 }
  claim every id: Id {
    if @ids.entry_of(id) is some(entry) { @alternatives.of(entry.slot)?.bits == entry.tag }
  }

// What a rule was added with, for claims.
pub spec data Rule<Field: Key + Copy + Owned, Value: Key + Ordered + Copy + Owned> {
  alternatives: List<Clause<Field, Value>>,
  exceptions: List<Clause<Field, Value>>,
}

pub fn Rules.new() -> Rules<Id, Field, Value, Kinds> {
  claim result.size() == 0 and every id: Id { result.rule_of(id) is none }

  Rules {
    ids: Ids.new(),
    alternatives: Alternatives.new(),
    exceptions: Exceptions.new(),
    weights: Weights.new(),
  }
}

pub inline fn Rules.size(self) -> Size { @ids.size }

pub inline fn Rules.has(self, id: Id) -> Bool {
  claim result == (@rule_of(id) is not none)

  @ids.has(id)
}

// Returns false if the id is in use.
pub inline fn Rules.add(
  edit self,
  id: Id,
  alternatives: [[Condition<Field, Value>]],
  exceptions: [Clause<Field, Value>],
) -> Bool {
  claim never panics except [index_is_full]
  claim terminates
  claim result != (old self).has(id) and @size() == (old self).size() + Int(result)
  claim if result {
    @rule_of(id) is some(rule)
      and rule.alternatives == alternatives
      and rule.exceptions == exceptions
  } else {
    identical(self, old self)
  }

  claim every other: Id { other == id or @rule_of(other) == (old self).rule_of(other) }

  slot = @ids.add(id) else return false
  @ids.set_tag(slot, @alternatives.add(slot, alternatives))
  @exceptions.add(slot, exceptions)
  @weights.push(weight_of(alternatives, exceptions))
  @renumber_at(@weights.live / live_weight_per_removed)
  true
}

pub inline fn Rules.remove(edit self, id: Id) -> Bool {
  claim never panics
  claim terminates
  claim result == (old self).has(id) and @size() == (old self).size() - Int(result)
  claim every other: Id {
    @rule_of(other) == if other == id { none } else { (old self).rule_of(other) }
  }

  entry = @ids.remove(id) else return false
  @alternatives.remove(entry.slot, entry.tag)
  @exceptions.remove(entry.slot)
  @weights.remove(entry.slot)
  @renumber_at(i128(@weights.live) * removed_weight_per_live)
  true
}

// Frees the removed rules' slots, if they weigh at least this much.
inline fn Rules.renumber_at(edit self, limit: i128) {
  claim never panics
  claim terminates
  claim @size() == (old self).size()
  claim every id: Id { @rule_of(id) == (old self).rule_of(id) }

  if @weights.removed() >= max(min_removed_weight, limit) {
    rule_moves = Renumbering.new(@ids.used_slots())
    @alternatives.renumber(rule_moves, @ids.slot_count())
    @exceptions.renumber(rule_moves)
    @ids.renumber(rule_moves)
    @weights.renumber(rule_moves)
  }
}

pub inline fn Rules.matches(self, value_of: fn(Field) -> Value?) -> List<Id> {
  @matches_at(@alternatives.fields.numbers().size, step => step, value_of)
}

// The places keep the query from going through the other fields that alternatives name. They don't
// cover the fields that only exceptions name, which have no place and are read when they're needed.
// So value_of is wrapped too, to give none for those unless they're listed.
pub inline fn Rules.matches_listed(
  self,
  fields: [Field],
  value_of: fn(Field) -> Value?,
) -> List<Id> {
  listed = Set.of(fields)
  places = @alternatives.fields.places_of(listed)
  @matches_at(
    places.size,
    step => places[step],
    field => if listed.has(field) { value_of(field) } else { none },
  )
}

// Of the fields that alternatives name, this only reads those at the given places.
inline fn Rules.matches_at(
  self,
  place_count: Size,
  place_at: fn(Size) -> Size,
  value_of: fn(Field) -> Value?,
) -> List<Id> {
  proved require @alternatives.fields.are_rising_places(place_count, place_at)
  claim if @alternatives.fields.only_skips_missing(place_count, place_at, value_of) {
    every id: Id {
      result.has(id)
        == (@rule_of(id) is some(rule)
          and satisfies_any_by_kind<Field, Value, Kinds>(value_of, rule.alternatives)
          and not satisfies_any_by_kind<Field, Value, Kinds>(value_of, rule.exceptions))
    }
  }

  claim result.strictly_sorted((a, b) => a < b)

  var values: Values<Value>? = if @exceptions.is_empty() { none } else { Values.new() }
  var slots = @alternatives.matching_rules(place_count, place_at, value_of, edit values)
  if values is some(kept) {
    slots = @exceptions.unsilenced(slots, @alternatives.fields.numbers(), kept, value_of)
  }

  @ids.in_order(slots)
}

pub spec fn Rules.rule_of(self, id: Id) -> Rule<Field, Value>? {
  if @ids.entry_of(id) is some(entry) and @alternatives.of(entry.slot) is some(added) {
    Rule { alternatives: added.clauses, exceptions: @exceptions.of(entry.slot) }
  } else {
    none
  }
}
