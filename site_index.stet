// Keeps the channels' sites, and finds a site's neighbors. It knows nothing of codes.

part of dcs

type SiteIndex {
  // This ends at the last channel that has a site, so a directory with no sites pays nothing.
  sites: List<Site?> = [],
}

fn SiteIndex.site_of(self, position: Size) -> Site? {
  if position < @sites.size { @sites[position] } else { none }
}

fn SiteIndex.add(edit self, position: Size, site: Site) {
  require position >= @sites.size

  @sites.grow_to(position, none)
  @sites.push(site)
}

// Returns the positions of the site's neighbors among `channel_count` channels, in no set order.
fn SiteIndex.neighbors_of(self, site: Site, channel_count: Size) -> List<Size> {
  var found = List<Size>()
  for position in 0..channel_count {
    if @site_of(position) is some(other) and not site.is_neighbor_of(other) { continue }
    found.push(position)
  }

  found
}
