// Keeps the channels' sites, and narrows down which can be a site's neighbors. It knows
// nothing of codes, so recoding never changes it.

part of dcs

type SiteIndex {
  // This ends at the last channel that has a site, so a directory with no sites pays nothing.
  sites: List<Site?> = [],
  // The positions of the gaps in `sites`.
  siteless: List<Size> = [],
  // Each site is in the region whose center is nearest.
  regions: Map<Point, Region> = Map(),
}
  claim every position in @siteless { position < @sites.size }
  claim every _, region in @regions {
    every position in region.positions { position < @sites.size }
  }
  claim every position, entry in @sites {
    if entry is some(site) { is_filed(@regions, position, site) } else { @siteless.has(position) }
  }

// The channels in one part of the globe, in order of frequency.
type Region {
  positions: List<Size> = [],
  frequencies: List<Frequency> = [],
  widest: Width = 1,
  // No channel reaches farther than this from the center, along any axis. It's in centimeters.
  extent: u32 = 0,
}
  claim @positions.size == @frequencies.size
  claim every j in 0..@frequencies.size {
    every i in 0..j { @frequencies[i] <= @frequencies[j] }
  }

// The regions' centers are on a grid, 490 km apart. That's a matter of speed, and not of answers.
const region_spacing = max_coordinate / 13

fn nearest_center(point: Point) -> Point {
  Point { x: snap(point.x), y: snap(point.y), z: snap(point.z) }
}

fn snap(along: Coordinate) -> Coordinate {
  (along + region_spacing / 2).floor_div(region_spacing) * region_spacing
}

fn SiteIndex.site_of(self, position: Size) -> Site? {
  if position < @sites.size { @sites[position] } else { none }
}

fn SiteIndex.add(edit self, position: Size, site: Site) {
  proved require position >= @sites.size

  claim @sites.size == position + 1
  claim every other: Size {
    @site_of(other) == if other == position { site } else { (old self).site_of(other) }
  }

  for gap in @sites.size..position {
    @siteless.push(gap)
    @sites.push(none)
  }

  @sites.push(site)
  center = nearest_center(site.point)
  @regions.get_or_insert(center, Region {}).add(center, position, site)
}

fn Region.add(edit self, center: Point, position: Size, site: Site) {
  claim @holds(center, position, site)
  claim every other: Size {
    every its_site: Site {
      if (old self).holds(center, other, its_site) { @holds(center, other, its_site) }
    }
  }

  claim every other in @positions { other == position or (old @positions).has(other) }

  at = @frequencies.partition_point(frequency => frequency <= site.frequency)
  @positions.insert(at, position)
  @frequencies.insert(at, site.frequency)
  @widest = max(@widest, site.width)
  @extent = max(@extent, u32(site.extent_from(center)))
}

fn Site.extent_from(self, center: Point) -> Int {
  @point.axis_distance(center) + @reach * centimeters_per_meter
}

// Says whether the channel at this position is a neighbor of the site.
fn SiteIndex.is_neighbor(self, position: Size, site: Site) -> Bool {
  claim result == are_neighbors(site, @site_of(position))

  other = @site_of(position) else return true
  site.is_neighbor_of(other)
}

// Returns positions below `channel_count`, in no set order, that include all of the site's
// neighbors. Measuring a distance costs far more than comparing codes, so the caller should do that
// last.
fn SiteIndex.candidates(self, site: Site, channel_count: Size) -> List<Size> {
  proved require channel_count >= @sites.size

  claim every position in result { position < channel_count }
  claim every position in 0..channel_count {
    if are_neighbors(site, @site_of(position)) { result.has(position) }
  }

  var found = copy @siteless
  for position in @sites.size..channel_count {
    invariant every other in 0..position {
      if @site_of(other) is none { found.has(other) }
    }

    found.push(position)
  }

  for center, region in @regions {
    invariant every position, entry in @sites {
      if entry is some(other) and are_neighbors(site, other) {
        found.has(position) or _rest.has(nearest_center(other.point))
      }
    }

    found.extend(region.candidates(center, site))
  }

  found
}

fn Region.candidates(self, center: Point, site: Site) -> [Size] {
  claim every position in result { @positions.has(position) }
  claim every position: Size {
    every other: Site {
      if @holds(center, position, other) and are_neighbors(site, other) { result.has(position) }
    }
  }

  if site.point.axis_distance(center) > Int(@extent) + site.reach * centimeters_per_meter {
    return []
  }

  margin = (site.width + @widest) / 2
  start = @frequencies.partition_point(frequency => frequency < site.frequency - margin)
  end = @frequencies.partition_point(frequency => frequency <= site.frequency + margin)
  @positions[start..end]
}

spec fn Region.holds(self, center: Point, position: Size, site: Site) -> Bool {
  site.width <= @widest
    and site.extent_from(center) <= @extent
    and any at, frequency in @frequencies {
      frequency == site.frequency and @positions.get(at) == position
    }
}

spec fn is_filed(regions: Map<Point, Region>, position: Size, site: Site) -> Bool {
  center = nearest_center(site.point)
  regions.get(center) is some(region) and region.holds(center, position, site)
}
