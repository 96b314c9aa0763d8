// Keeps the channels' sites, and narrows down which can be a site's neighbors. It knows
// nothing of codes, so recoding never changes it.

part of dcs

type SiteIndex {
  // This ends at the last channel that has a site, so a directory with no sites pays nothing.
  sites: List<Site?> = [],
  // The positions of the gaps in `sites`.
  siteless: List<Size> = [],
  // Each site is in the region whose center is nearest.
  regions: Map<Point, Region> = Map(),
}

// The channels in one part of the globe, in order of frequency.
type Region {
  positions: List<Size> = [],
  frequencies: List<Frequency> = [],
  widest: Width = 1,
  // No channel reaches farther than this from the center, along any axis. It's in centimeters.
  extent: Int = 0,
}

// The regions' centers are on a grid, 490 km apart. That's a matter of speed, and not of answers.
const region_spacing = max_coordinate / 13

fn nearest_center(point: Point) -> Point {
  Point { x: snap(point.x), y: snap(point.y), z: snap(point.z) }
}

fn snap(along: Coordinate) -> Coordinate {
  (along + region_spacing / 2).floor_div(region_spacing) * region_spacing
}

fn SiteIndex.site_of(self, position: Size) -> Site? {
  if position < @sites.size { @sites[position] } else { none }
}

fn SiteIndex.add(edit self, position: Size, site: Site) {
  require position >= @sites.size

  for gap in @sites.size..position {
    @siteless.push(gap)
    @sites.push(none)
  }

  @sites.push(site)
  center = nearest_center(site.point)
  @regions.get_or_insert(center, Region {}).add(center, position, site)
}

fn Region.add(edit self, center: Point, position: Size, site: Site) {
  at = @frequencies.partition_point(frequency => frequency <= site.frequency)
  @positions.insert(at, position)
  @frequencies.insert(at, site.frequency)
  @widest = max(@widest, site.width)
  @extent = max(@extent, site.point.axis_distance(center) + site.reach * centimeters_per_meter)
}

// Says whether the channel at this position is a neighbor of the site.
fn SiteIndex.is_neighbor(self, position: Size, site: Site) -> Bool {
  other = @site_of(position) else return true
  site.is_neighbor_of(other)
}

// Returns positions below `channel_count`, in no set order, that include all of the site's
// neighbors. Measuring a distance costs far more than comparing codes, so the caller should do that
// last.
fn SiteIndex.candidates(self, site: Site, channel_count: Size) -> List<Size> {
  var found = copy @siteless
  for position in @sites.size..channel_count { found.push(position) }
  for center, region in @regions { found.extend(region.candidates(center, site)) }
  found
}

fn Region.candidates(self, center: Point, site: Site) -> [Size] {
  if site.point.axis_distance(center) > @extent + site.reach * centimeters_per_meter { return [] }

  margin = (site.width + @widest) / 2
  start = @frequencies.partition_point(frequency => frequency < site.frequency - margin)
  end = @frequencies.partition_point(frequency => frequency <= site.frequency + margin)
  @positions[start..end]
}
