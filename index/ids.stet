// Gives each of the users' ids a slot, and turns a query's slots back into ids in ascending order.
//
// Sorting an answer's ids would cost more than finding them. So the ids are sorted ahead of time, a
// batch at a time, and a query sorts their ranks, which are small integers.
import ./bitmap
import ./counting { counts_once, has_no_repeats }
import ./merge { ascends, merge_places, merged }
import ./renumbering { Renumbering }
import ./slot { Slot, index_is_full, never_falls, no_slot, rises_from_zero, sort }

// The newest ids have no rank until they're this share of the rest, or this many in a small index.
const ranked_per_unranked = 8
const min_batch_size = 32

// The tag is the owner's to use. It's here since it fills what would otherwise be padding.
pub data Entry { slot: Slot, tag: u32 }

type Count = Int where 0 <= it <= no_slot

pub type Ids<Id: Key + Ordered + Copy + Owned> {
  // A removed id stays here with no_slot until the next renumbering, so that the others keep their
  // positions.
  entries: Map<Id, Entry>,
  // The rank of each slot, and the position in entries of each rank.
  ranks: List<u32>,
  positions: List<u32>,
  // The ranks below this are in order of id. Each of the rest is the same as its slot.
  ranked_count: Size,
  pub readonly size: Count,
}
  claim @ranked_count <= @ranks.size <= no_slot and @positions.size == @ranks.size
  claim every slot, rank in @ranks {
    if slot < @ranked_count { rank < @ranked_count } else { rank == slot }
  }
  claim every position in @positions { position < @entries.size }
  claim are_in_order(@entries, @positions[..@ranked_count])
  claim every position in 0..@entries.size {
    @entries.value_at(position).slot == no_slot
      or (@entries.value_at(position).slot < @ranks.size
        and @positions[@ranks[@entries.value_at(position).slot]] == position)
  }
  claim @size == @entries.entry_list().count(entry => entry.value.slot != no_slot)

internal fn Ids.new() -> Ids<Id> {
  claim result.size == 0
    and result.slot_count() == 0
    and every id: Id { result.entry_of(id) is none }

  Ids { entries: Map(), ranks: [], positions: [], ranked_count: 0, size: 0 }
}

internal fn Ids.has(self, id: Id) -> Bool {
  @entries.get(id) is some(entry) and entry.slot != no_slot
}

// How many slots have been given out, including those of removed ids.
pub fn Ids.slot_count(self) -> Size { @ranks.size }

// Gives an id the next slot, and a tag of 0. Returns none if it has a slot already.
internal inline fn Ids.add(edit self, id: Id) -> Slot? {
  claim never panics except [index_is_full]
  claim terminates
  claim (result is none) == (old self).has(id)
  claim if result is none { identical(self, old self) }
  claim if result is some(slot) {
    slot == (old self).slot_count()
      and slot != no_slot
      and @slot_count() == slot + 1
      and @size == old @size + 1
      and @entry_of(id) == Entry { slot, tag: 0 }
      and every other: Slot { @holds(other) == (other == slot or (old self).holds(other)) }
  }

  claim every other: Id {
    other == id or @entry_of(other) == (old self).entry_of(other)
  }

  position = @entries.position_or_insert(id, Entry { slot: no_slot, tag: 0 })
  edit entry = @entries.value_at(position)
  if entry.slot != no_slot { return none }

  if @ranks.size >= no_slot { index_is_full(@ranks.size) }
  slot = u32(@ranks.size)
  entry = Entry { slot, tag: 0 }
  @ranks.push(slot)
  @positions.push(u32(position))
  @size += 1

  batch_size = max(min_batch_size, @ranked_count / ranked_per_unranked)
  if @ranks.size - @ranked_count >= batch_size { @rank_newest() }
  slot
}

internal inline fn Ids.set_tag(edit self, slot: Slot, tag: u32) {
  proved require @holds(slot)
  claim never panics
  claim terminates
  claim @size == old @size and @slot_count() == (old self).slot_count()
  claim every other: Slot { @holds(other) == (old self).holds(other) }
  claim every id: Id {
    @entry_of(id)
      == if (old self).entry_of(id) is some(entry) and entry.slot == slot {
        Entry { slot, tag }
      } else {
        (old self).entry_of(id)
      }
  }

  @entries.value_at(@positions[@ranks[slot]]).tag = tag
}

internal inline fn Ids.remove(edit self, id: Id) -> Entry? {
  claim never panics
  claim terminates
  claim result == (old self).entry_of(id) and @size == old @size - Int(result is not none)
  claim @slot_count() == (old self).slot_count()
  claim every other: Id {
    @entry_of(other) == if other == id { none } else { (old self).entry_of(other) }
  }

  claim every slot: Slot {
    @holds(slot) == ((old self).holds(slot) and result?.slot != slot)
  }

  edit entry = try @entries.get(id)
  if entry.slot == no_slot { return none }

  @size -= 1
  Entry { slot: replace(edit entry.slot, no_slot), tag: entry.tag }
}

type Newcomer<Id> { id: Id, slot: Slot }

fn Ids.rank_newest(edit self) {
  proved require @ranked_count < @ranks.size
  claim never panics
  claim terminates
  claim identical(@entries, old @entries) and @size == old @size and @ranks.size == old @ranks.size
  claim every slot in 0..@ranks.size {
    @positions[@ranks[slot]] == (old @positions)[(old @ranks)[slot]]
  }

  batch = @newest()
  places = merge_places(@ranked_count, batch.size, (rank, n) => {
    @entries.key_at(@positions[rank]) < batch[n].id
  })

  (positions, new_ranks) = @merged_ranks(batch, places)
  for slot, edit rank in @ranks {
    invariant every each in 0..@ranks.size {
      @ranks[each] == if each < slot { new_ranks[(old @ranks)[each]] } else { (old @ranks)[each] }
    }

    rank = new_ranks[rank]
  }

  @positions = positions
  @ranked_count = @ranks.size
}

// The ids that have no rank yet, in order.
fn Ids.newest(self) -> List<Newcomer<Id>> {
  claim @is_batch(result)

  // Sorting copies is several times faster than sorting slots by the ids that they lead to.
  var batch = List.filled_by(@ranks.size - @ranked_count, n => {
    slot = u32(@ranked_count + n)
    Newcomer<Id> { id: @entries.key_at(@positions[slot]), slot }
  })

  batch.sort_by(newcomer => newcomer.id)
  batch
}

// Puts newcomers in their places. Returns the position of each new rank, and what each old one
// becomes.
fn Ids.merged_ranks(self, batch: [Newcomer<Id>], places: [u32]) -> (List<u32>, List<u32>) {
  proved require @is_batch(batch) and places.size == batch.size
  proved require every n, place in places {
    place <= @ranked_count
      and every rank in 0..@ranked_count { (@id_of_rank(rank) < batch[n].id) == (rank < place) }
  }

  claim result.0.size == @ranks.size and result.1.size == @ranks.size
  claim (every position in result.0 { position < @entries.size })
    and are_in_order(@entries, result.0)
  claim every rank in 0..@ranks.size { @moves_rank(result.0, result.1, rank) }

  var positions = List.filled(@ranks.size, u32(0)), new_ranks = List.filled(@ranks.size, u32(0))
  var passed = 0, n = 0
  for new_rank in 0..@ranks.size {
    invariant 0 <= passed <= @ranked_count and 0 <= n <= batch.size and passed + n == new_rank
    invariant n == batch.size or places[n] >= passed
    invariant every done in 1..new_rank {
      @entries.key_at(positions[done - 1]) <= @entries.key_at(positions[done])
    }

    invariant if new_rank > 0 and n < batch.size {
      @entries.key_at(positions[new_rank - 1]) <= batch[n].id
    }

    invariant if new_rank > 0 and passed < @ranked_count {
      @entries.key_at(positions[new_rank - 1]) <= @id_of_rank(passed)
    }

    invariant every rank in 0..passed { @moves_rank(positions[..new_rank], new_ranks, rank) }
    invariant every done in 0..n {
      @moves_rank(positions[..new_rank], new_ranks, batch[done].slot)
    }

    var rank = passed
    if n < places.size and places[n] == passed {
      rank = batch[n].slot
      n += 1
    } else {
      passed += 1
    }

    positions[new_rank] = @positions[rank]
    new_ranks[rank] = u32(new_rank)
  }

  proof neighbors_suffice(@entries, positions)
  (positions, new_ranks)
}

// Returns the ids of these slots, in ascending order.
internal fn Ids.in_order(self, take slots: List<Slot>) -> List<Id> {
  proved require every slot: Slot { slots.count_of(slot) <= Int(@holds(slot)) }
  claim never panics
  claim terminates
  claim every id: Id {
    result.has(id) == (@entry_of(id) is some(entry) and (old slots).has(entry.slot))
  }

  claim result.strictly_sorted((a, b) => a < b)

  spec given = slots
  proof has_no_repeats(given)
  var order = slots
  for at, edit slot in order {
    invariant every each in 0..order.size {
      order[each] == if each < at { @ranks[given[each]] } else { given[each] }
    }

    slot = @ranks[slot]
  }

  spec unsorted = order
  sort(edit order)
  proof {
    permutation_has_same_items(order, unsorted)
    permutation_distinct(order, unsorted, rank => rank)
  }

  prove every rank in order { @is_used(rank) }
  @ids_of_ranks(order)
}

inline fn Ids.ids_of_ranks(self, take ranks: List<u32>) -> List<Id> {
  proved require never_falls(ranks)
    and ranks.all_distinct(rank => rank)
    and every rank in ranks { @is_used(rank) }
  claim every id: Id {
    result.has(id) == any rank in old ranks { @id_of_rank(rank) == id }
  }

  claim result.strictly_sorted((a, b) => a < b)

  spec given = ranks
  proof rises_from_zero(given)
  ranked_count = ranks.partition_point(rank => rank < @ranked_count)
  var order = ranks
  for at, edit rank in order {
    invariant order.size == given.size
    invariant every each in 0..order.size {
      order[each] == if each < at { @positions[given[each]] } else { given[each] }
    }

    rank = @positions[rank]
  }

  prove order.all_distinct(position => position)

  // This check is here for speed. Its loop is so short that its cache misses overlap, and the
  // copies below then find the ids in the cache.
  for at in 1..order.size by 2 {
    if @entries.key_at(order[at - 1]) == @entries.key_at(order[at]) {
      panic("a rule matched twice")
    }
  }

  spec all = given.map(rank => @id_of_rank(rank))
  prove all.all_distinct(id => id)
  ranked: List<Id> = order[..ranked_count].map(position => copy @entries.key_at(position))
  prove ranked == all[..ranked_count] and ascends(ranked)
  if ranked_count == order.size { return ranked }

  var newest: List<Id> = order[ranked_count..].map(position => copy @entries.key_at(position))
  prove newest == all[ranked_count..]
  newest.sort()
  ids = merged(ranked, newest)
  prove every id: Id { ids.count_of(id) == all.count_of(id) }
  proof {
    counts_once(all)
    has_no_repeats(ids)
  }

  ids
}

// A bitmap of the slots that have an id.
internal fn Ids.used_slots(self) -> List<u64> {
  claim never panics
  claim terminates
  claim result.size <= bitmap.max_words
    and every slot: Slot { bitmap.holds(result, slot) == @holds(slot) }

  var words = bitmap.empty(bitmap.size_for(u32(@ranks.size)))
  for position in 0..@entries.size {
    invariant every slot: Slot {
      bitmap.holds(words, slot) == (@holds(slot) and @positions[@ranks[slot]] < position)
    }

    slot = @entries.value_at(position).slot
    if slot != no_slot { bitmap.set(edit words, slot) }
  }

  words
}

// Forgets the removed ids, and moves the rest to their new slots.
internal fn Ids.renumber(edit self, moves: Renumbering) {
  proved require every slot: Slot { moves.keeps(slot) == @holds(slot) }
  claim never panics
  claim terminates
  claim @size == old @size and @slot_count() == moves.size
  claim every slot: Slot { @holds(slot) == (slot < moves.size) }
  claim every id: Id {
    @entry_of(id)
      == if (old self).entry_of(id) is some(entry) {
        Entry { ..entry, slot: moves.target(entry.slot) }
      } else {
        none
      }
  }

  (ranks, ranked_count) = @moved_ranks(moves)
  spec was = self
  @entries.retain((_, entry) => entry.slot != no_slot)
  @entries.shrink_to_fit()
  spec kept = @entries
  prove every id: Id { kept.get(id) == was.entry_of(id) }
  prove every position in 0..kept.size {
    was.holds(kept.value_at(position).slot)
      and was.id_of_slot(kept.value_at(position).slot) == kept.key_at(position)
  }

  positions = move_entries(edit @entries, moves, ranks)
  prove every slot in 0..moves.size {
    kept.position(was.id_of_slot(moves.sources[slot])) is some(position)
      and positions[ranks[slot]] == position
      and @entries.value_at(position).slot == slot
  }

  (@ranks, @positions, @ranked_count) = (ranks, positions, ranked_count)
}

// The rank of each new slot, and how many of those are in order of id.
fn Ids.moved_ranks(self, moves: Renumbering) -> (List<u32>, Size) {
  proved require every slot: Slot { moves.keeps(slot) == @holds(slot) }
  claim result.1 <= moves.size <= no_slot
    and result.0.size == moves.size
    and result.0.all_distinct(rank => rank)
  claim every slot, rank in result.0 {
    if slot < result.1 { rank < result.1 } else { rank == slot }
  }

  claim every rank in 0..result.1 {
    any slot in 0..result.1 { result.0[slot] == rank }
  }

  claim every a in 0..result.1 {
    every b in 0..result.1 {
      if result.0[a] < result.0[b] {
        @id_of_slot(moves.sources[a]) <= @id_of_slot(moves.sources[b])
      }
    }
  }

  var ranks = moves.kept_slots()
  ranked_count = ranks.partition_point(slot => slot < @ranked_count)
  for slot, edit rank in ranks {
    invariant every each in 0..ranks.size {
      ranks[each]
        == if each >= slot {
          Int(moves.sources[each])
        } else if each < ranked_count {
          Int(@ranks[moves.sources[each]])
        } else {
          each
        }
    }

    rank = if slot < ranked_count { @ranks[rank] } else { u32(slot) }
  }

  close_gaps(edit ranks[..ranked_count], u32(@ranked_count))
  (ranks, ranked_count)
}

// Lowers some different ranks, which are below a limit, until they count up from 0.
fn close_gaps(edit ranks: [u32], limit: u32) {
  proved require ranks.all_distinct(rank => rank) and every rank in ranks { rank < limit }
  claim every rank in ranks { rank < ranks.size }
  claim every rank in 0..ranks.size {
    any at in 0..ranks.size { ranks[at] == rank }
  }

  claim every a in 0..ranks.size {
    every b in 0..ranks.size { (ranks[a] < ranks[b]) == ((old ranks)[a] < (old ranks)[b]) }
  }

  rank_moves = Renumbering.new(bitmap.of(ranks, bitmap.size_for(limit)))
  proof {
    pigeonhole(ranks, rank => rank, rank_moves.sources)
    pigeonhole(rank_moves.sources, rank => rank, ranks)
  }

  for at, edit rank in ranks {
    invariant every each in 0..ranks.size {
      ranks[each]
        == if each < at { rank_moves.target((old ranks)[each]) } else { (old ranks)[each] }
    }

    rank = rank_moves.get(rank) else never
  }
}

// Gives each entry its new slot, and returns the position of each rank.
fn move_entries<Id: Key + Ordered + Copy + Owned>(
  edit entries: Map<Id, Entry>,
  moves: Renumbering,
  ranks: [u32],
) -> List<u32> {
  proved require ranks.size == moves.size
    and ranks.all_distinct(rank => rank)
    and every rank in ranks { rank < ranks.size }
  proved require entries.entry_list().all_distinct(entry => entry.value.slot)
    and every _, entry in entries { moves.keeps(entry.slot) }
  claim entries.size == old entries.size and result.size == ranks.size
  claim every position in result { position == 0 or position < entries.size }
  claim every position in 0..entries.size { is_moved(entries, old entries, position, moves) }
  claim every position in 0..entries.size {
    result[ranks[moves.target((old entries).value_at(position).slot)]] == position
  }

  var positions = List.filled(ranks.size, u32(0))
  for position in 0..entries.size {
    invariant entries.size == old entries.size and positions.size == ranks.size

    // The entries so far have their new slots.
    invariant every done in 0..position { is_moved(entries, old entries, done, moves) }

    // The rank of each entry that has moved leads back to it.
    invariant every done in 0..position {
      positions[ranks[moves.target((old entries).value_at(done).slot)]] == done
    }

    edit entry = entries.value_at(position)
    entry.slot = moves.get(entry.slot) else never
    positions[ranks[entry.slot]] = u32(position)
  }

  positions
}

// The claims above are written in terms of these definitions.

internal spec fn Ids.entry_of(self, id: Id) -> Entry? {
  claim if result is some(entry) { @holds(entry.slot) }

  if @entries.get(id) is some(entry) and entry.slot != no_slot { entry } else { none }
}

// Whether some id has this slot.
internal spec fn Ids.holds(self, slot: Slot) -> Bool {
  slot < @ranks.size and @entries.value_at(@positions[@ranks[slot]]).slot == slot
}

spec fn Ids.id_of_rank(self, rank: Int) -> Id {
  require 0 <= rank < @positions.size

  @entries.key_at(@positions[rank])
}

spec fn Ids.id_of_slot(self, slot: Slot) -> Id {
  require slot < @ranks.size

  @id_of_rank(@ranks[slot])
}

// Whether this is the rank of some id's slot.
spec fn Ids.is_used(self, rank: u32) -> Bool {
  rank < @positions.size and @ranks.get(@entries.value_at(@positions[rank]).slot) == rank
}

spec fn are_in_order<Id: Key + Ordered + Copy + Owned>(
  entries: Map<Id, Entry>,
  positions: [u32],
) -> Bool {
  (every position in positions { position < entries.size }) and every j in 0..positions.size {
    every i in 0..j { entries.key_at(positions[i]) <= entries.key_at(positions[j]) }
  }
}

// Whether these are the slots that have no rank, in order of id.
spec fn Ids.is_batch(self, batch: [Newcomer<Id>]) -> Bool {
  batch.size == @ranks.size - @ranked_count
    and batch.sorted((a, b) => a.id < b.id)
    and (every each in batch {
      @ranked_count <= each.slot < @ranks.size and each.id == @id_of_rank(each.slot)
    })
    and every slot in @ranked_count..@ranks.size {
      any each in batch { each.slot == slot }
    }
}

// Whether an old rank and its new one lead to the same position.
spec fn Ids.moves_rank(self, positions: [u32], new_ranks: [u32], rank: Int) -> Bool {
  0 <= rank < min(new_ranks.size, @positions.size)
    and positions.get(new_ranks[rank]) == @positions[rank]
}

spec fn is_moved<Id: Key + Ordered + Copy + Owned>(
  after: Map<Id, Entry>,
  before: Map<Id, Entry>,
  position: Int,
  moves: Renumbering,
) -> Bool {
  0 <= position < min(after.size, before.size)
    and after.key_at(position) == before.key_at(position)
    and after.value_at(position).tag == before.value_at(position).tag
    and after.value_at(position).slot == moves.target(before.value_at(position).slot)
}

proof fn neighbors_suffice<Id: Key + Ordered + Copy + Owned>(
  entries: Map<Id, Entry>,
  positions: [u32],
) {
  require every position in positions { position < entries.size }
  require every at in 1..positions.size {
    entries.key_at(positions[at - 1]) <= entries.key_at(positions[at])
  }

  claim are_in_order(entries, positions)
}
