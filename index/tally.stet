// Counts hits, to find the rules that got all that they need.
import ./slot { Slot }

// A list with a counter for every rule is much faster than a Map, but takes time to set up. It's
// only used if there's a hit for this many rules, so a query's time still follows its hits.
const max_rules_per_hit = 64

// Returns each slot that's in hits as many times as needed says. None may be there more often.
pub fn complete_slots(hits: [Slot], needed: [u32]) -> List<Slot> {
  claim if is_within(hits, needed) { lists_complete(result, hits, needed) }

  if needed.size / max_rules_per_hit < hits.size {
    count_in_list(hits, needed)
  } else {
    count_in_map(hits, needed)
  }
}

fn count_in_list(hits: [Slot], needed: [u32]) -> List<Slot> {
  claim if is_within(hits, needed) { lists_complete(result, hits, needed) }

  var remaining = copy needed, complete = List<Slot>()
  for at, slot in hits {
    invariant every other: Slot {
      other >= needed.size or remaining[other] == needed[other] - hits[..at].count_of(other)
    }

    // The answer is already right for the hits so far.
    invariant lists_complete(complete, hits[..at], needed)

    remaining[slot] -= 1
    if remaining[slot] == 0 { complete.push(slot) }
  }

  complete
}

fn count_in_map(hits: [Slot], needed: [u32]) -> List<Slot> {
  claim if is_within(hits, needed) { lists_complete(result, hits, needed) }

  var counts = Map<Slot, u32>(), complete = List<Slot>()
  for at, slot in hits {
    invariant every other: Slot { (counts.get(other) else 0) == hits[..at].count_of(other) }
    invariant lists_complete(complete, hits[..at], needed)

    edit count = counts.get_or_insert(slot, 0)
    count += 1
    if count == needed[slot] { complete.push(slot) }
  }

  complete
}

// No slot has more hits than it needs.
pub spec fn is_within(hits: [Slot], needed: [u32]) -> Bool {
  every slot: Slot { hits.count_of(slot) <= (needed.get(slot) else 0) }
}

// The list has each slot that got the hits it needs, once, and no other.
pub spec fn lists_complete(complete: [Slot], hits: [Slot], needed: [u32]) -> Bool {
  every slot: Slot {
    complete.count_of(slot) == Int(0 < (needed.get(slot) else 0) <= hits.count_of(slot))
  }
}
