// Gives each of the users' ids a slot, and turns a query's slots back into ids in ascending order.
//
// Sorting an answer's ids would cost more than finding them. So the ids are sorted ahead of time, a
// batch at a time, and a query sorts their ranks, which are small integers.
import ./bitmap
import ./renumbering { Renumbering }
import ./slot { Slot, no_slot, sort }

// The newest ids have no rank until they're this share of the rest, or this many in a small index.
const ranked_per_unranked = 8
const min_batch_size = 32

// The tag is the owner's to use. It's here since it fills what would otherwise be padding.
pub data Entry { slot: Slot, tag: u32 }

type Count = Int where 0 <= it <= no_slot

pub type Ids<Id: Key + Ordered + Copy + Owned> {
  // A removed id stays here with no_slot until the next renumbering, so that the others keep their
  // positions.
  entries: Map<Id, Entry>,
  // The rank of each slot, and the position in entries of each rank.
  ranks: List<u32>,
  positions: List<u32>,
  // The ranks below this are in order of id. Each of the rest is the same as its slot.
  ranked_count: Size,
  pub readonly size: Count,
}

pub fn Ids.new() -> Ids<Id> {
  claim result.size == 0 and every id: Id { not result.has(id) }

  Ids { entries: Map(), ranks: [], positions: [], ranked_count: 0, size: 0 }
}

pub fn Ids.has(self, id: Id) -> Bool { @entries.get(id) is some(entry) and entry.slot != no_slot }

// How many slots have been given out, including those of removed ids.
pub fn Ids.slot_count(self) -> Size { @ranks.size }

// Gives an id the next slot, and the tag that tag_for returns. Returns false if it has one already.
pub inline fn Ids.add(edit self, id: Id, tag_for: fn(Slot) -> u32) -> Bool {
  claim result != (old self).has(id) and @size == old @size + Int(result)
  claim every other: Id { @has(other) == (other == id or (old self).has(other)) }
  claim result or identical(self, old self)

  position = @entries.position_or_insert(id, Entry { slot: no_slot, tag: 0 })
  edit entry = @entries.value_at(position)
  if entry.slot != no_slot { return false }

  if @ranks.size >= no_slot { panic("the Map of ids fills up before the slots run out") }
  slot = u32(@ranks.size)
  entry = Entry { slot, tag: tag_for(slot) }
  @ranks.push(slot)
  @positions.push(u32(position))
  @size += 1

  batch_size = max(min_batch_size, @ranked_count / ranked_per_unranked)
  if @ranks.size - @ranked_count >= batch_size { @rank_newest() }
  true
}

pub inline fn Ids.remove(edit self, id: Id) -> Entry? {
  claim (result is not none) == (old self).has(id) and @size == old @size - Int(result is not none)
  claim every other: Id { @has(other) == (other != id and (old self).has(other)) }

  edit entry = try @entries.get(id)
  if entry.slot == no_slot { return none }

  @size -= 1
  Entry { slot: replace(edit entry.slot, no_slot), tag: entry.tag }
}

type Newcomer<Id> { id: Id, slot: Slot }

fn Ids.rank_newest(edit self) {
  claim identical(@entries, old @entries) and @size == old @size

  // Sorting copies is several times faster than sorting slots by the ids that they lead to.
  var batch = List.filled_by(@ranks.size - @ranked_count, n => {
    slot = u32(@ranked_count + n)
    Newcomer<Id> { id: @entries.key_at(@positions[slot]), slot }
  })

  batch.sort_by(newcomer => newcomer.id)
  places = merge_places(@ranked_count, batch.size, (rank, n) => {
    @entries.key_at(@positions[rank]) < batch[n].id
  })

  // An old rank goes up by the number of newcomers that go before it.
  var new_ranks = List.filled(@ranked_count + 1, u32(0)), passed: u32 = 0
  for place in places { new_ranks[place] += 1 }
  var positions = List.filled(@positions.size, u32(0))
  for rank, edit new_rank in new_ranks[..@ranked_count] {
    passed += new_rank
    new_rank = u32(rank) + passed
    positions[new_rank] = @positions[rank]
  }

  for edit rank in @ranks[..@ranked_count] { rank = new_ranks[rank] }
  for n, newcomer in batch {
    rank = places[n] + u32(n)
    @ranks[newcomer.slot] = rank
    positions[rank] = @positions[newcomer.slot]
  }

  @positions = positions
  @ranked_count = @ranks.size
}

// For each item of a new sorted list, returns how many items of an old one precede it.
//
// It strides through the old list, and then halves the stride for all of the items in turn. Those
// comparisons don't wait for each other, so their cache misses overlap.
inline fn merge_places(
  old_count: Size,
  new_count: Size,
  precedes: fn(Int, Int) -> Bool,
) -> List<u32> {
  var stride = 1 << (old_count / new_count / 2).bit_width(), passed = 0
  var places = List.filled_by(new_count, n => {
    while passed + stride <= old_count and precedes(passed + stride - 1, n) { passed += stride }
    u32(passed)
  })

  while stride > 1 {
    stride /= 2
    for n, edit place in places {
      if place + stride <= old_count { place += u32(stride * Int(precedes(place + stride - 1, n))) }
    }
  }

  places
}

// Returns the ids of these slots, in ascending order.
pub fn Ids.in_order(self, take slots: List<Slot>) -> List<Id> {
  var order = slots
  for edit slot in order { slot = @ranks[slot] }
  sort(edit order)
  ranked_count = order.partition_point(rank => rank < @ranked_count)
  for edit rank in order { rank = @positions[rank] }

  // This check is here for speed. Its loop is so short that its cache misses overlap, and the
  // copies below then find the ids in the cache.
  for at in 1..order.size by 2 {
    if @entries.key_at(order[at - 1]) == @entries.key_at(order[at]) {
      panic("a rule matched twice")
    }
  }

  ranked: List<Id> = order[..ranked_count].map(position => copy @entries.key_at(position))
  if ranked_count == order.size { return ranked }

  var newest: List<Id> = order[ranked_count..].map(position => copy @entries.key_at(position))
  newest.sort()
  merged(ranked, newest)
}

fn merged<Id: Ordered + Owned>(take many: List<Id>, take few: List<Id>) -> List<Id> {
  places = merge_places(many.size, few.size, (at, n) => many[at] < few[n])
  var all = List<Id>(), waiting = few, next = 0
  all.reserve(many.size + waiting.size)
  waiting.reverse()
  for at, id in take many {
    while places.get(next) == u32(at) {
      all.push(waiting.pop() else never)
      next += 1
    }

    all.push(id)
  }

  while waiting.pop() is some(id) { all.push(id) }
  all
}

// Forgets the removed ids, and moves the rest to their new slots.
pub fn Ids.renumber(edit self, moves: Renumbering) {
  claim @size == old @size and every id: Id { @has(id) == (old self).has(id) }

  @entries.retain((_, entry) => entry.slot != no_slot)
  @entries.shrink_to_fit()

  var kept_ranks = List.filled(moves.kept.size, u64(0)), ranked_count: Size = 0
  for _, entry in @entries {
    rank = @ranks[entry.slot]
    kept_ranks[bitmap.word_of(rank)] |= bitmap.bit_of(rank)
    ranked_count += Int(rank < @ranked_count)
  }

  rank_moves = Renumbering.new(kept_ranks)
  var ranks = List.filled(@size, u32(0)), positions = List.filled(@size, u32(0))
  spec kept = @entries

  for position in 0..@entries.size {
    invariant every id: Id { @entries.has(id) == kept.has(id) }
    invariant every _, entry in @entries { entry.slot != no_slot }

    edit entry = @entries.value_at(position)
    rank = rank_moves.get(@ranks[entry.slot]) else never
    entry.slot = moves.get(entry.slot) else panic("a rule that has an id was removed")
    ranks[entry.slot] = rank
    positions[rank] = u32(position)
  }

  (@ranks, @positions, @ranked_count) = (ranks, positions, ranked_count)
}
