// Says where each slot moves to when the gaps that removals left are closed. The slots are either
// those of rules or those of alternatives.
import ./bitmap
import ./slot { Slot, rises, rises_from_zero }

// The slots keep their order, so a sorted list of them stays sorted.
pub type Renumbering {
  pub readonly kept: List<u64>,
  new_slots: List<Slot>,
  pub readonly size: Size,
  // The slot that each new one was moved from.
  pub readonly sources: ProofOnly<List<Slot>>,
}
  claim @kept.size <= bitmap.max_words and @new_slots.size == @kept.size * 64
  claim @size == @sources.size and @size <= @new_slots.size and rises(@sources)
  claim every moved, slot in @sources { moved <= slot and @keeps(slot) and @target(slot) == moved }
  claim every slot: Slot {
    if @keeps(slot) { @target(slot) < @size and @sources[@target(slot)] == slot }
  }

// kept is a bitmap of the slots that are still in use.
internal fn Renumbering.new(take kept: List<u64>) -> Renumbering {
  proved require kept.size <= bitmap.max_words
  claim result.kept == old kept

  sources = bitmap.list(kept)
  proof rises_from_zero(sources)
  var new_slots = List.filled(kept.size * 64, u32(0))
  for moved, slot in sources {
    invariant every earlier in 0..moved { new_slots[sources[earlier]] == earlier }

    new_slots[slot] = u32(moved)
  }

  Renumbering { kept, new_slots, size: sources.size, sources: proof_only(sources) }
}

// Returns none if the slot isn't kept.
internal inline fn Renumbering.get(self, slot: Slot) -> Slot? {
  claim (result is not none) == @keeps(slot)
  claim if result is some(moved) { moved == @target(slot) }

  if bitmap.has(@kept, slot) { @new_slots[slot] } else { none }
}

internal fn Renumbering.kept_slots(self) -> List<Slot> {
  claim result == @sources

  slots = bitmap.list(@kept)
  proof same_members_sorted(slots, @sources, (a, b) => a < b)
  slots
}

// Puts each of a map's values under the slot that its key moves to.
internal fn Renumbering.moved_keys<T: Owned>(self, take by_slot: Map<Slot, T>) -> Map<Slot, T> {
  proved require every slot, _ in by_slot { @keeps(slot) }
  claim never panics
  claim terminates
  claim every slot: Slot {
    if slot < @size {
      identical(result.get(slot), (old by_slot).get(@sources[slot]))
    } else {
      not result.has(slot)
    }
  }

  var moved = Map<Slot, T>()
  for at, (slot, value) in take by_slot.into_list() {
    invariant every each: Slot {
      if each < @size
          and (old by_slot).position(@sources[each]) is some(position)
          and position < at {
        identical(moved.get(each), (old by_slot).get(@sources[each]))
      } else {
        not moved.has(each)
      }
    }

    moved[@get(slot) else never] = value
  }

  moved
}

internal spec fn Renumbering.keeps(self, slot: Slot) -> Bool { bitmap.holds(@kept, slot) }

// Where a slot that's kept moves to.
internal spec fn Renumbering.target(self, slot: Slot) -> Slot {
  if slot < @new_slots.size { @new_slots[slot] } else { 0 }
}
