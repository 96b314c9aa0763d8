// Trees of nested boxes, which find the sites that are near a given one at any scale.
//
// A tree is built once, from a leaf's worth of sites times a power of two. New sites are merged
// with the smaller trees, as a carry is in counting, so the trees are few and always balanced.

part of dcs

// How many sites are in a leaf. That's a matter of speed, and not of answers.
const leaf_size = 16

// The trees are one after another, largest first, and each node comes just after those below it.
type Forest { nodes: List<Node> = [] }
  claim are_nested(@nodes)

// The nodes below this one begin at `start`. A leaf has none, and only a leaf has positions.
type Node { bounds: Bounds, start: Size, positions: List<Size> = [] }

type Entry { position: Size, bounds: Bounds }

// Removes the trees that a new leaf has to be merged with, and returns their positions.
fn Forest.take_small_trees(edit self) -> List<Size> {
  claim every position: Size {
    every bounds: Bounds {
      if covers(old @nodes, position, bounds) {
        covers(@nodes, position, bounds) or result.has(position)
      }
    }
  }

  claim every position: Size {
    if is_in_a_leaf(@nodes, position) or result.has(position) { is_in_a_leaf(old @nodes, position) }
  }

  // The new leaf is one node. Merging two trees of n nodes gives one of 2n + 1, counting its root,
  // so the trees to take have 1, 3, 7 and so on, up to the first of those sizes that's missing.
  var positions = List<Size>(), start = @nodes.size, merged_node_count = 1
  while start > 0 and @node_count(start) == merged_node_count {
    start = @nodes[start - 1].start
    merged_node_count = 2 * merged_node_count + 1
  }

  for node in @nodes[start..] { positions.extend(node.positions) }
  @nodes.truncate(start)
  positions
}

// Returns how many nodes are in the tree that stops at `end`.
fn Forest.node_count(self, end: Size) -> Int {
  require 0 < end <= @nodes.size

  end - @nodes[end - 1].start
}

fn Forest.add_tree(edit self, take entries: List<Entry>) {
  claim @has_added(old self, old entries)

  arrange(edit entries)
  var done = 0
  while done < entries.size {
    end = min(done + leaf_size, entries.size)
    @add_leaf(entries[done..end])
    @join_equal_trees()
    done = end
  }
}

fn Forest.add_leaf(edit self, entries: [Entry]) {
  require not entries.is_empty()

  claim @has_added(old self, entries)

  var bounds = entries[0].bounds
  for at, entry in entries {
    invariant every earlier in entries[..at] { bounds.contains(earlier.bounds) }

    bounds = bounds.joined(entry.bounds)
  }

  @nodes.push(Node { bounds, start: @nodes.size, positions: entries.map(entry => entry.position) })
}

// Puts the last two trees under a new node, for as long as they're of one size.
fn Forest.join_equal_trees(edit self) {
  require not @nodes.is_empty()

  claim @has_added(old self, [])

  loop {
    decreases @nodes[@nodes.size - 1].start

    right = @nodes[@nodes.size - 1]
    if right.start == 0 or @node_count(right.start) != @node_count(@nodes.size) { return }

    left = @nodes[right.start - 1]
    @nodes.push(Node { bounds: left.bounds.joined(right.bounds), start: left.start })
  }
}

// Orders the entries so that each half is close together, and each half of a half, down to a leaf.
// The answers are the same in any order.
fn arrange(edit entries: List<Entry>) {
  claim is_permutation(entries, old entries)

  var size = entries.size
  while size > leaf_size {
    for start in 0..=entries.size - size by size {
      sort_along_most_spread_axis(edit entries[start..start + size])
    }

    size /= 2
  }
}

fn sort_along_most_spread_axis(edit entries: [Entry]) {
  claim is_permutation(entries, old entries)

  if Axis.all.max_by(axis => spread(entries, axis)) is some(axis) {
    entries.sort_by_int(entry => entry.bounds.along(axis).middle())
  }
}

// Returns how far apart the entries are along an axis, for their size. That has no unit, so a
// distance can be compared with a difference in frequency.
fn spread(entries: [Entry], axis: Axis) -> F64 {
  var lowest = Int.max_value(), highest = Int.min_value(), total_size = 0.0
  for entry in entries {
    span = entry.bounds.along(axis)
    lowest = min(lowest, span.middle())
    highest = max(highest, span.middle())
    total_size += F64(span.high - span.low)
  }

  (F64(highest) - F64(lowest)) / total_size
}

// Returns the positions in the leaves whose boxes meet `bounds`. A search goes from the last node
// to the first, and skips all that's below a node whose box doesn't.
spec fn found_in(nodes: [Node], bounds: Bounds) -> [Size] {
  require are_nested(nodes)

  decreases nodes.size

  node = nodes.last() else return []
  if node.bounds.meets(bounds) {
    node.positions + found_in(nodes[..nodes.size - 1], bounds)
  } else {
    found_in(nodes[..node.start], bounds)
  }
}

// Says whether each node's box contains those of all the nodes below it.
spec fn are_nested(nodes: [Node]) -> Bool {
  every at, node in nodes {
    node.start <= at and every below in node.start..at { node.bounds.contains(nodes[below].bounds) }
  }
}

// A search can only find such a position, whatever the leaf's box.
spec fn is_in_a_leaf(nodes: [Node], position: Size) -> Bool {
  any node in nodes { node.positions.has(position) }
}

// Says whether the box of a leaf that has the position contains `bounds`. If so, no search that
// meets `bounds` can miss the position.
spec fn covers(nodes: [Node], position: Size, bounds: Bounds) -> Bool {
  any node in nodes {
    node.positions.has(position) and node.bounds.contains(bounds)
  }
}

// Says whether the forest covers these entries and all that it did before, and has no other
// position in a leaf.
spec fn Forest.has_added(self, before: Forest, entries: [Entry]) -> Bool {
  (every entry in entries { covers(@nodes, entry.position, entry.bounds) })
    and (every position: Size {
      every bounds: Bounds {
        if covers(before.nodes, position, bounds) { covers(@nodes, position, bounds) }
      }
    })
    and every position: Size {
      if is_in_a_leaf(@nodes, position) {
        is_in_a_leaf(before.nodes, position) or any entry in entries { entry.position == position }
      }
    }
}
