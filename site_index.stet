// Keeps the channels' sites, and narrows down which can be a site's neighbors. It knows
// nothing of codes, so recoding never changes it.

part of dcs

type SiteIndex {
  // This ends at the last channel that has a site, so a directory with no sites pays nothing.
  sites: List<Site?> = [],
  // Each position below `filed_end` is in `siteless` or in the forest. The later ones wait until
  // their sites, which `waiting_count` counts, would fill a leaf.
  filed_end: Size = 0,
  waiting_count: Int = 0,
  siteless: List<Size> = [],
  forest: Forest = Forest {},
}
  claim @filed_end <= @sites.size and 0 <= @waiting_count <= @sites.size
  claim every position in @siteless { position < @sites.size }
  claim every position: Size {
    if is_in_a_leaf(@forest.nodes, position) { position < @sites.size }
  }
  claim every position, entry in @sites {
    position >= @filed_end
      or if entry is some(site) {
        covers(@forest.nodes, position, site.bounds())
      } else {
        @siteless.has(position)
      }
  }

fn SiteIndex.site_of(self, position: Size) -> Site? {
  if position < @sites.size { @sites[position] } else { none }
}

fn SiteIndex.add(edit self, position: Size, site: Site) {
  proved require position >= @sites.size

  claim @sites.size == position + 1
  claim every other: Size {
    @site_of(other) == if other == position { site } else { (old self).site_of(other) }
  }

  @sites.grow_to(position, none)
  @sites.push(site)
  @waiting_count += 1
  if @waiting_count == leaf_size { @file_waiting() }
}

fn SiteIndex.file_waiting(edit self) {
  claim identical(@sites, old @sites)

  var positions = @forest.take_small_trees()
  for position in @filed_end..@sites.size {
    invariant every other in old @siteless { @siteless.has(other) }
    invariant every other in @filed_end..position {
      if @sites[other] is none { @siteless.has(other) } else { positions.has(other) }
    }

    if @sites[position] is none { @siteless.push(position) } else { positions.push(position) }
  }

  @forest.add_tree(entries_of(@sites, positions))
  @filed_end = @sites.size
  @waiting_count = 0
}

fn entries_of(sites: [Site?], positions: [Size]) -> List<Entry> {
  proved require every position in positions { position < sites.size }

  claim every entry in result { entry.position < sites.size }
  claim every position in positions {
    if sites[position] is some(site) { result.has(Entry { position, bounds: site.bounds() }) }
  }

  var entries = List<Entry>()
  for position in positions {
    if sites[position] is some(site) { entries.push(Entry { position, bounds: site.bounds() }) }
  }

  entries
}

// Says whether the channel at this position is a neighbor of the site.
fn SiteIndex.is_neighbor(self, position: Size, site: Site) -> Bool {
  claim result == are_neighbors(site, @site_of(position))

  other = @site_of(position) else return true
  site.is_neighbor_of(other)
}

// Returns positions below `channel_count`, in no set order, that include all of the site's
// neighbors. Measuring a distance costs far more than comparing codes, so the caller should do that
// last.
fn SiteIndex.candidates(self, site: Site, channel_count: Size) -> Candidates {
  proved require channel_count >= @sites.size

  claim every position in result.remaining() { position < channel_count }
  claim every position in 0..channel_count {
    if are_neighbors(site, @site_of(position)) { result.remaining().has(position) }
  }

  prove every position: Size {
    if found_in(@forest.nodes, site.bounds()).has(position) { position < @sites.size }
  } by {
    search_finds_only_what_is_in_a_leaf(@forest.nodes, site.bounds(), position)
  }

  prove every position in 0..@filed_end {
    if @sites[position] is some(other) and are_neighbors(site, other) {
      found_in(@forest.nodes, site.bounds()).has(position)
    }
  } by {
    if @sites[position] is some(other) {
      search_misses_none(@forest.nodes, site.bounds(), position, other.bounds())
    }
  }

  prove every position in @filed_end..channel_count {
    range_list(@filed_end, channel_count)[position - @filed_end] == position
  }

  Candidates {
    batch: @siteless,
    nodes: @forest.nodes,
    bounds: site.bounds(),
    unfiled_start: @filed_end,
    unfiled_end: channel_count,
  }
}

// This searches only as far as it's read, since a repair can often stop early in a crowd. It gives
// positions in batches: first the channels with no site, and then each leaf whose box meets
// `bounds`. The unfiled positions come last.
type Candidates {
  // What's left of the current batch. Both kinds share this field, since a second one would need a
  // test for every candidate, and slow each search.
  batch: [Size],
  // The nodes that the search has yet to reach.
  nodes: [Node],
  bounds: Bounds,
  unfiled_start: Size,
  unfiled_end: Size,
}
  claim are_nested(@nodes)

Candidates is Iterator {
  fn next(edit self) -> Size? {
    claim if result is some(position) {
      (old self).remaining() == [position] + @remaining()
    } else {
      (old self).remaining().is_empty()
    }

    while @batch.is_empty() and @nodes.last() is some(node) {
      decreases @nodes.size

      if node.bounds.meets(@bounds) {
        @batch = node.positions
        @nodes = @nodes[..@nodes.size - 1]
      } else {
        @nodes = @nodes[..node.start]
      }
    }

    if @batch.first() is some(position) {
      @batch = @batch[1..]
      return position
    }

    if @unfiled_start >= @unfiled_end { return none }
    @unfiled_start += 1
    @unfiled_start - 1
  }
}

spec fn Candidates.remaining(self) -> [Size] {
  @batch + found_in(@nodes, @bounds) + range_list(@unfiled_start, @unfiled_end)
}
