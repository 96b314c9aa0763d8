// Lemmas on what a search of the forest finds.

part of dcs

proof fn search_finds_only_what_is_in_a_leaf(nodes: [Node], query: Bounds, position: Size) {
  require are_nested(nodes)

  decreases nodes.size

  claim if found_in(nodes, query).has(position) { is_in_a_leaf(nodes, position) }

  node = nodes.last() else return
  search_finds_only_what_is_in_a_leaf(nodes[..nodes.size - 1], query, position)
  search_finds_only_what_is_in_a_leaf(nodes[..node.start], query, position)
}

proof fn search_misses_none(nodes: [Node], query: Bounds, position: Size, bounds: Bounds) {
  require are_nested(nodes)

  decreases nodes.size

  claim if covers(nodes, position, bounds) and bounds.meets(query) {
    found_in(nodes, query).has(position)
  }

  node = nodes.last() else return
  search_misses_none(nodes[..nodes.size - 1], query, position, bounds)
  search_misses_none(nodes[..node.start], query, position, bounds)
}
