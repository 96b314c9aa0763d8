// Trees of nested boxes, which find the sites that are near a given one at any scale.
//
// A tree is built once, from a leaf's worth of sites times a power of two. New sites are merged
// with the smaller trees, as a carry is in counting, so the trees are few and always balanced.

part of dcs

// That's a matter of speed, and not of answers.
const leaf_size = 16

// The trees are one after another, largest first, and each node comes just after those below it.
type Forest { nodes: List<Node> = [] }

// The nodes below this one begin at `start`. A leaf has none, and only a leaf has positions.
type Node { bounds: Bounds, start: Size, positions: List<Size> = [] }

type Entry { position: Size, bounds: Bounds }

// Removes the trees that a new leaf has to be merged with, and returns their positions.
fn Forest.take_small_trees(edit self) -> List<Size> {
  var positions = List<Size>(), start = @nodes.size, merged_size = 1
  while start > 0 and @tree_size(start) == merged_size {
    start = @nodes[start - 1].start
    merged_size = 2 * merged_size + 1
  }

  for node in @nodes[start..] { positions.extend(node.positions) }
  @nodes.truncate(start)
  positions
}

// Returns how many nodes are in the tree that stops at `end`.
fn Forest.tree_size(self, end: Size) -> Int { end - @nodes[end - 1].start }

fn Forest.add_tree(edit self, take entries: List<Entry>) {
  arrange(edit entries)
  for leaf in entries.chunks(leaf_size) {
    @add_leaf(leaf)
    while @join_last_two() {}
  }
}

fn Forest.add_leaf(edit self, entries: [Entry]) {
  var bounds = entries[0].bounds
  for entry in entries { bounds = bounds.joined(entry.bounds) }
  @nodes.push(Node { bounds, start: @nodes.size, positions: entries.map(entry => entry.position) })
}

// Puts the last two trees under a new node if they're of one size, and says whether they were.
fn Forest.join_last_two(edit self) -> Bool {
  right = @nodes.last() else return false
  if right.start == 0 or @tree_size(right.start) != @tree_size(@nodes.size) { return false }

  left = @nodes[right.start - 1]
  @nodes.push(Node { bounds: left.bounds.joined(right.bounds), start: left.start })
  true
}

// Orders the entries so that each half is close together, and each half of a half, down to a leaf.
// The answers are the same in any order.
fn arrange(edit entries: List<Entry>) {
  var size = entries.size
  while size > leaf_size {
    for start in 0..=entries.size - size by size { halve(edit entries[start..start + size]) }
    size /= 2
  }
}

fn halve(edit entries: [Entry]) {
  axis = Axis.all.max_by(axis => spread(entries, axis)) else return
  sorted.select_nth(edit entries, entries.size / 2, (a, b) => {
    a.bounds.along(axis).middle() < b.bounds.along(axis).middle()
  })
}

// Returns how far apart the entries are along an axis, for their size. That has no unit, so a
// distance can be compared with a difference in frequency.
fn spread(entries: [Entry], axis: Axis) -> F64 {
  var lowest = Int.max_value(), highest = Int.min_value(), total_size = 0.0
  for entry in entries {
    span = entry.bounds.along(axis)
    lowest = min(lowest, span.middle())
    highest = max(highest, span.middle())
    total_size += F64(span.high - span.low)
  }

  (F64(highest) - F64(lowest)) / total_size
}

// Returns the positions in the leaves whose boxes meet `bounds`. A search goes from the last node
// to the first, and skips all that's below a node whose box doesn't.
spec fn found_in(nodes: [Node], bounds: Bounds) -> [Size] {
  decreases nodes.size

  node = nodes.last() else return []
  if node.bounds.meets(bounds) {
    node.positions + found_in(nodes[..nodes.size - 1], bounds)
  } else {
    found_in(nodes[..node.start], bounds)
  }
}
