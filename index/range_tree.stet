// An interval tree, which finds the ranges that contain a value.
//
// The ranges are sorted by their low ends, and kept in the leaves of an AVL tree, many to a leaf so
// that a broad query reads memory in order. Each subtree knows the hull of its ranges, and a query
// skips any subtree whose hull misses the value.
import ./range { Range }
import ./slot { Slot }

const leaf_capacity = 32

// A range, and the rule that it belongs to.
pub data Entry<Value: Ordered + Copy + Owned> { range: Range<Value>, slot: Slot }

pub type RangeTree<Value: Ordered + Copy + Owned> {
  node: Node<Value>,
  hull: Range<Value>,
  height: Size,
}
  claim @height == @node.height()
  claim @node.is_covered_by(@hull)

// A branch has a pivot in the middle. The entries that precede it are on the left, and the rest are
// on the right. The pivot itself may have been removed since it was chosen.
type Node<Value: Ordered + Copy + Owned> =
  | leaf(List<Entry<Value>>)
  | branch(RangeTree<Value>, Entry<Value>, RangeTree<Value>)

// The slot breaks ties, so that one of many equal ranges can be found without a scan.
fn Entry.precedes(self, other: Entry<Value>) -> Bool {
  if @range.low != other.range.low { return @range.starts_before(other.range) }
  if @range.high != other.range.high { return other.range.ends_after(@range) }
  @slot < other.slot
}

pub fn RangeTree.new() -> RangeTree<Value> {
  claim result.is_ordered() and every entry: Entry<Value> { not result.has(entry) }

  RangeTree.of(:leaf([]))
}

fn RangeTree.of(take node: Node<Value>) -> RangeTree<Value> {
  claim result.node == old node

  RangeTree { hull: node.hull(), height: node.height(), node }
}

// Appends the slot of each range that contains the value.
pub fn RangeTree.collect(self, value: Value, edit hits: List<Slot>) {
  claim every slot: Slot {
    hits.count_of(slot) == (old hits).count_of(slot) + @hit_count(value, slot)
  }

  if not @hull.contains(value) {
    prove every slot: Slot { @hit_count(value, slot) == 0 } by { counts_no_hit(self, value, slot) }
    return
  }

  match @node {
    :leaf(entries) => for at, entry in entries {
      invariant every slot: Slot {
        hits.count_of(slot)
          == (old hits).count_of(slot) + entries[..at].count(done => done.is_hit(value, slot))
      }

      if entry.range.contains(value) { hits.push(entry.slot) }
    }
    :branch(left, _, right) => {
      left.collect(value, edit hits)
      right.collect(value, edit hits)
    }
  }
}

// Adds an entry that the tree doesn't have.
pub fn RangeTree.insert(edit self, take entry: Entry<Value>) {
  claim if (old self).is_ordered() and not (old self).has(old entry) { @is_ordered() }
  claim not @is_empty()
  claim every other: Entry<Value> { @has(other) == (other == old entry or (old self).has(other)) }

  match edit @node {
    :leaf(entries) => {
      entries.insert(entries.partition_point(other => other.precedes(entry)), entry)
      if entries.size > leaf_capacity { @node = Node.split(entries) }
    }
    :branch(left, pivot, right) => {
      if entry.precedes(pivot) { left.insert(entry) } else { right.insert(entry) }
    }
  }

  self = RangeTree.balanced(replace(edit @node, :leaf([])))
}

// Removes an entry, if the tree has it. A leaf that this empties is removed too.
pub fn RangeTree.remove(edit self, entry: Entry<Value>) {
  claim if (old self).is_ordered() { @is_ordered() }
  claim if (old self).is_ordered() {
    every other: Entry<Value> { @has(other) == (other != entry and (old self).has(other)) }
  }

  match edit @node {
    :leaf(entries) => if entries.find(entry) is some(at) { _ = entries.remove(at) }
    :branch(left, pivot, right) => {
      if entry.precedes(pivot) { left.remove(entry) } else { right.remove(entry) }
    }
  }

  self = match take replace(edit @node, :leaf([])) {
    :branch(left, _, right) if left.is_empty() => right
    :branch(left, _, right) if right.is_empty() => left
    node => RangeTree.balanced(node)
  }
}

fn RangeTree.is_empty(self) -> Bool { @node is :leaf(entries) and entries.is_empty() }

fn Node.split(entries: [Entry<Value>]) -> Node<Value> {
  require entries.size >= 2
  claim if is_rising(entries) { result.is_ordered() }
  claim every entry: Entry<Value> { result.has(entry) == entries.has(entry) }

  middle = entries.size / 2
  left = RangeTree.of(:leaf(copy entries[..middle]))
  right = RangeTree.of(:leaf(copy entries[middle..]))
  :branch(left, entries[middle], right)
}

// Makes a tree of a node, by rotating it if one side has become two levels taller than the other.
fn RangeTree.balanced(take node: Node<Value>) -> RangeTree<Value> {
  claim if (old node).is_ordered() { result.is_ordered() }
  claim result.node.has_same_entries(old node)

  tilt = node.tilt()
  if -1 <= tilt <= 1 { return RangeTree.of(node) }
  :branch(left, pivot, right) = take node else never
  if tilt > 0 {
    taller = if right.node.tilt() < 0 { right.node.rotated_right() } else { right }
    Node.branch(left, pivot, taller).rotated_left()
  } else {
    taller = if left.node.tilt() > 0 { left.node.rotated_left() } else { left }
    Node.branch(taller, pivot, right).rotated_right()
  }
}

fn Node.rotated_left(take self) -> RangeTree<Value> {
  claim if (old self).is_ordered() { result.is_ordered() }
  claim result.node.has_same_entries(old self)

  :branch(first, low_pivot, rest) = take self else never
  :branch(second, high_pivot, third) = take rest.node else never
  prove if (old self).is_ordered() { low_pivot.precedes(high_pivot) } by { has_an_entry(second) }
  RangeTree.of(:branch(RangeTree.of(:branch(first, low_pivot, second)), high_pivot, third))
}

fn Node.rotated_right(take self) -> RangeTree<Value> {
  claim if (old self).is_ordered() { result.is_ordered() }
  claim result.node.has_same_entries(old self)

  :branch(rest, high_pivot, third) = take self else never
  :branch(first, low_pivot, second) = take rest.node else never
  prove if (old self).is_ordered() { low_pivot.precedes(high_pivot) } by { has_an_entry(second) }
  RangeTree.of(:branch(first, low_pivot, RangeTree.of(:branch(second, high_pivot, third))))
}

// How much taller the right side is than the left.
fn Node.tilt(self) -> Int {
  if self is :branch(left, _, right) { right.height - left.height } else { 0 }
}

fn Node.height(self) -> Size {
  :branch(left, _, right) = self else return 0
  Size.of(max(left.height, right.height) + 1) else panic("no tree in memory is that tall")
}

// The smallest range that covers all of the node's. An empty leaf has nothing to skip, so any range
// will do for it.
fn Node.hull(self) -> Range<Value> {
  claim @is_covered_by(result)

  match self {
    :leaf(entries) => {
      first = entries.first() else return Range {}
      var hull = first.range
      for entry in entries { hull.widen(entry.range) }
      hull
    }
    :branch(left, _, right) => {
      var hull = left.hull
      hull.widen(right.hull)
      hull
    }
  }
}

// The claims above are written in terms of these definitions.

pub spec fn RangeTree.has(self, entry: Entry<Value>) -> Bool { @node.has(entry) }

spec fn Node.has(self, entry: Entry<Value>) -> Bool {
  match self {
    :leaf(entries) => entries.has(entry)
    :branch(left, _, right) => left.node.has(entry) or right.node.has(entry)
  }
}

// How many of a slot's ranges contain the value.
pub spec fn RangeTree.hit_count(self, value: Value, slot: Slot) -> Int {
  match @node {
    :leaf(entries) => entries.count(entry => entry.is_hit(value, slot))
    :branch(left, _, right) => left.hit_count(value, slot) + right.hit_count(value, slot)
  }
}

pub spec fn Entry.is_hit(self, value: Value, slot: Slot) -> Bool {
  @slot == slot and @range.contains(value)
}

spec fn Node.has_same_entries(self, other: Node<Value>) -> Bool {
  every entry: Entry<Value> { @has(entry) == other.has(entry) }
}

spec fn Node.is_covered_by(self, hull: Range<Value>) -> Bool {
  every entry: Entry<Value> {
    every value: Value {
      if @has(entry) and entry.range.contains(value) { hull.contains(value) }
    }
  }
}

pub spec fn RangeTree.is_ordered(self) -> Bool { @node.is_ordered() }

spec fn Node.is_ordered(self) -> Bool {
  match self {
    :leaf(entries) => is_rising(entries)
    :branch(left, pivot, right) => left.node.is_ordered()
      and right.node.is_ordered()
      and not left.is_empty()
      and not right.is_empty()
      and every entry: Entry<Value> {
        if entry.precedes(pivot) { not right.has(entry) } else { not left.has(entry) }
      }
  }
}

spec fn is_rising<Value: Ordered + Copy + Owned>(entries: [Entry<Value>]) -> Bool {
  every j in 0..entries.size {
    every i in 0..j { entries[i].precedes(entries[j]) }
  }
}

proof fn has_an_entry<Value: Ordered + Copy + Owned>(tree: RangeTree<Value>) {
  require tree.is_ordered()
  claim tree.is_empty() or any entry: Entry<Value> { tree.has(entry) }

  if tree.node is :branch(left, _, _) { has_an_entry(left) }
  if tree.node is :leaf([first, ..]) { prove tree.has(first) }
}

pub proof fn counts_no_hit<Value: Ordered + Copy + Owned>(
  tree: RangeTree<Value>,
  value: Value,
  slot: Slot,
) {
  require every entry: Entry<Value> { not (tree.has(entry) and entry.is_hit(value, slot)) }
  claim tree.hit_count(value, slot) == 0

  if tree.node is :branch(left, _, right) {
    counts_no_hit(left, value, slot)
    counts_no_hit(right, value, slot)
  }
}

pub proof fn counts_one_hit<Value: Ordered + Copy + Owned>(
  tree: RangeTree<Value>,
  value: Value,
  hit: Entry<Value>,
) {
  require tree.is_ordered(), tree.has(hit), hit.range.contains(value)
  require every entry: Entry<Value> {
    entry == hit or not (tree.has(entry) and entry.slot == hit.slot)
  }

  claim tree.hit_count(value, hit.slot) == 1

  if tree.node is :leaf(entries) and entries.find(hit) is some(at) {
    count_differs_at(entries, at, entry => entry.is_hit(value, hit.slot), _ => false)
  }

  if tree.node is :branch(left, _, right) {
    if left.has(hit) {
      counts_one_hit(left, value, hit)
      counts_no_hit(right, value, hit.slot)
    } else {
      counts_no_hit(left, value, hit.slot)
      counts_one_hit(right, value, hit)
    }
  }
}
