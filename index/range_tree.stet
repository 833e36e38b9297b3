// An interval tree, which finds the ranges that contain a value.
//
// The ranges are sorted by their low ends, and kept in the leaves of an AVL tree, many to a leaf so
// that a broad query reads memory in order. Each subtree knows the hull of its ranges, and a query
// skips any subtree whose hull misses the value.
import ./range { Range }
import ./slot { Slot }

const leaf_capacity = 32

// A range, and the rule that it belongs to.
pub data Entry<Value: Ordered + Copy + Owned> { range: Range<Value>, slot: Slot }

pub type RangeTree<Value: Ordered + Copy + Owned> {
  node: Node<Value>,
  hull: Range<Value>,
  height: Size,
}

// A branch has a pivot in the middle. The entries that precede it are on the left, and the rest are
// on the right. The pivot itself may have been removed since it was chosen.
type Node<Value: Ordered + Copy + Owned> =
  | leaf(List<Entry<Value>>)
  | branch(RangeTree<Value>, Entry<Value>, RangeTree<Value>)

// The slot breaks ties, so that one of many equal ranges can be found without a scan.
fn Entry.precedes(self, other: Entry<Value>) -> Bool {
  if @range.low != other.range.low { return @range.starts_before(other.range) }
  if @range.high != other.range.high { return other.range.ends_after(@range) }
  @slot < other.slot
}

pub fn RangeTree.new() -> RangeTree<Value> { RangeTree.of(:leaf([])) }

fn RangeTree.of(take node: Node<Value>) -> RangeTree<Value> {
  RangeTree { hull: node.hull(), height: node.height(), node }
}

// Appends the slot of each range that contains the value.
pub fn RangeTree.collect(self, value: Value, edit hits: List<Slot>) {
  if not @hull.contains(value) { return }
  match @node {
    :leaf(entries) => for entry in entries {
      if entry.range.contains(value) { hits.push(entry.slot) }
    }
    :branch(left, _, right) => {
      left.collect(value, edit hits)
      right.collect(value, edit hits)
    }
  }
}

// Adds an entry that the tree doesn't have.
pub fn RangeTree.insert(edit self, take entry: Entry<Value>) {
  match edit @node {
    :leaf(entries) => {
      entries.insert(entries.partition_point(other => other.precedes(entry)), entry)
      if entries.size > leaf_capacity { @node = Node.split(entries) }
    }
    :branch(left, pivot, right) => {
      if entry.precedes(pivot) { left.insert(entry) } else { right.insert(entry) }
    }
  }

  self = RangeTree.balanced(replace(edit @node, :leaf([])))
}

// Removes an entry, if the tree has it. A leaf that this empties is removed too.
pub fn RangeTree.remove(edit self, entry: Entry<Value>) {
  match edit @node {
    :leaf(entries) => if entries.find(entry) is some(at) { _ = entries.remove(at) }
    :branch(left, pivot, right) => {
      if entry.precedes(pivot) { left.remove(entry) } else { right.remove(entry) }
    }
  }

  self = match take replace(edit @node, :leaf([])) {
    :branch(left, _, right) if left.is_empty() => right
    :branch(left, _, right) if right.is_empty() => left
    node => RangeTree.balanced(node)
  }
}

fn RangeTree.is_empty(self) -> Bool { @node is :leaf(entries) and entries.is_empty() }

fn Node.split(entries: [Entry<Value>]) -> Node<Value> {
  require entries.size >= 2

  middle = entries.size / 2
  left = RangeTree.of(:leaf(copy entries[..middle]))
  right = RangeTree.of(:leaf(copy entries[middle..]))
  :branch(left, entries[middle], right)
}

// Makes a tree of a node, by rotating it if one side has become two levels taller than the other.
fn RangeTree.balanced(take node: Node<Value>) -> RangeTree<Value> {
  tilt = node.tilt()
  if -1 <= tilt <= 1 { return RangeTree.of(node) }
  :branch(left, pivot, right) = take node else never
  if tilt > 0 {
    taller = if right.node.tilt() < 0 { right.node.rotated_right() } else { right }
    Node.branch(left, pivot, taller).rotated_left()
  } else {
    taller = if left.node.tilt() > 0 { left.node.rotated_left() } else { left }
    Node.branch(taller, pivot, right).rotated_right()
  }
}

fn Node.rotated_left(take self) -> RangeTree<Value> {
  :branch(first, low_pivot, rest) = take self else never
  :branch(second, high_pivot, third) = take rest.node else never
  RangeTree.of(:branch(RangeTree.of(:branch(first, low_pivot, second)), high_pivot, third))
}

fn Node.rotated_right(take self) -> RangeTree<Value> {
  :branch(rest, high_pivot, third) = take self else never
  :branch(first, low_pivot, second) = take rest.node else never
  RangeTree.of(:branch(first, low_pivot, RangeTree.of(:branch(second, high_pivot, third))))
}

// How much taller the right side is than the left.
fn Node.tilt(self) -> Int {
  if self is :branch(left, _, right) { right.height - left.height } else { 0 }
}

fn Node.height(self) -> Size {
  if self is :branch(left, _, right) { max(left.height, right.height) + 1 } else { 0 }
}

// The smallest range that covers all of the node's. An empty leaf has nothing to skip, so any range
// will do for it.
fn Node.hull(self) -> Range<Value> {
  match self {
    :leaf(entries) => {
      first = entries.first() else return Range {}
      var hull = first.range
      for entry in entries { hull.widen(entry.range) }
      hull
    }
    :branch(left, _, right) => {
      var hull = left.hull
      hull.widen(right.hull)
      hull
    }
  }
}
