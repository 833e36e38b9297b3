// Counts hits, to find the rules that got all that they need.
import ./slot { Slot }

// A list with a counter for every rule is much faster than a Map, but takes time to set up. It's
// only used if there's a hit for this many rules, so a query's time still follows its hits.
const max_rules_per_hit = 64

// Returns each slot that's in hits as many times as needed says. None may be there more often.
pub fn complete_slots(hits: [Slot], needed: [u32]) -> List<Slot> {
  if needed.size / max_rules_per_hit < hits.size {
    count_in_list(hits, needed)
  } else {
    count_in_map(hits, needed)
  }
}

fn count_in_list(hits: [Slot], needed: [u32]) -> List<Slot> {
  var remaining = copy needed, complete = List<Slot>()
  for slot in hits {
    remaining[slot] -= 1
    if remaining[slot] == 0 { complete.push(slot) }
  }

  complete
}

fn count_in_map(hits: [Slot], needed: [u32]) -> List<Slot> {
  var counts = Map<Slot, u32>(), complete = List<Slot>()
  for slot in hits {
    edit count = counts.get_or_insert(slot, 0)
    count += 1
    if count == needed[slot] { complete.push(slot) }
  }

  complete
}
