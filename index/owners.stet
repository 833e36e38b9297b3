// Says which rule each alternative belongs to.
import ./counting { counts_once }
import ./renumbering { Renumbering }
import ./slot { Slot, never_falls, no_slot, rises, sort }

// A rule's alternatives are next to each other, and in the same order as the rules.
pub type Owners {
  // This many alternatives have the same slots as their rules. So while every rule has just one,
  // nothing is stored or looked up.
  aligned_count: Size,
  // The rule of each of the others.
  later: List<Slot>,
}
  claim @aligned_count + @later.size <= no_slot
  claim never_falls(@later) and every rule in @later { rule + 1 >= @aligned_count }

internal fn Owners.new() -> Owners {
  claim result.size() == 0

  Owners { aligned_count: 0, later: [] }
}

// The number of alternatives, including those of removed rules.
internal inline fn Owners.size(self) -> Size { @aligned_count + @later.size }

// Whether there are this many rules, and each has one alternative.
internal inline fn Owners.are_aligned(self, rule_count: Size) -> Bool {
  @aligned_count == rule_count and @later.is_empty()
}

internal inline fn Owners.of(self, slot: Slot) -> Slot {
  proved require slot < @size()
  claim result == @owner(slot)

  if slot < @aligned_count { slot } else { @later[slot - @aligned_count] }
}

// Gives the next alternative to a rule.
internal inline fn Owners.push(edit self, rule: Slot) {
  proved require @size() < no_slot and @is_below(rule + 1)
  claim @size() == (old self).size() + 1
  claim every slot: Slot {
    if slot < @size() {
      @owner(slot) == if slot == (old self).size() { rule } else { (old self).owner(slot) }
    }
  }

  // This keeps the rules in order. An importer's proof doesn't find it without the step.
  prove if @aligned_count > 0 { @owner(u32(@aligned_count - 1)) <= rule }
  if rule == @aligned_count and @later.is_empty() { @aligned_count += 1 } else { @later.push(rule) }
}

// The number of alternatives that belong to earlier rules, which is where this one's start.
internal inline fn Owners.count_before(self, rule: Size) -> Size {
  claim result <= @size()
  claim every slot: Slot {
    if slot < @size() { (slot < result) == (@owner(slot) < rule) }
  }

  if rule < @aligned_count {
    rule
  } else {
    @aligned_count + @later.partition_point(each => each < rule)
  }
}

// Returns the rules that some alternatives belong to, each once.
internal inline fn Owners.rules_of(self, take slots: List<Slot>) -> List<Slot> {
  proved require every slot: Slot { slots.count_of(slot) <= Int(slot < @size()) }
  claim every rule: Slot {
    result.count_of(rule) == Int(any slot in old slots { @owner(slot) == rule })
  }

  if @later.is_empty() { return slots }

  var rules = slots.map(slot => @of(slot))
  spec unsorted = rules
  prove every rule: Slot {
    unsorted.has(rule) == any slot in slots { @owner(slot) == rule }
  }

  sort(edit rules)
  rules.dedup()
  prove every rule: Slot { rules.has(rule) == unsorted.has(rule) }
  proof counts_once(rules)
  rules
}

internal fn Owners.renumber(edit self, alternative_moves: Renumbering, rule_moves: Renumbering) {
  proved require alternative_moves.size <= no_slot
  proved require every slot in alternative_moves.sources {
    slot < @size() and rule_moves.keeps(@owner(slot))
  }

  claim never panics
  claim terminates
  claim @size() == alternative_moves.size
  claim every slot: Slot {
    if slot < alternative_moves.size {
      @owner(slot) == rule_moves.target((old self).owner(alternative_moves.sources[slot]))
    }
  }

  var moved = Owners.new()
  for new_slot, slot in alternative_moves.kept_slots() {
    invariant moved.size() == new_slot
    invariant every done: Slot {
      if done < new_slot {
        moved.owner(done) == rule_moves.target(@owner(alternative_moves.sources[done]))
      }
    }

    moved.push(rule_moves.get(@of(slot)) else never)
  }

  self = moved
}

// The claims above are written in terms of these definitions.

internal spec fn Owners.owner(self, slot: Slot) -> Slot {
  if @aligned_count <= slot < @size() { @later[slot - @aligned_count] } else { slot }
}

// Whether every alternative's rule is below a limit.
internal spec fn Owners.is_below(self, limit: Int) -> Bool {
  every slot: Slot {
    if slot < @size() { @owner(slot) < limit }
  }
}
