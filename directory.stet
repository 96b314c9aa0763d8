// A directory of channels, each with a code and perhaps a site.

part of dcs

// A channel is known by its position, which counts from 0 in the order that they were added.
pub type Directory {
  pub readonly codes: List<Code>,
  // The positions of each group's channels (group.stet).
  groups: List<List<Size>>,
  index: SiteIndex,
  // Each link is here in both directions.
  partners: Map<Size, Size> = Map(),
}
  claim @groups.size == code_count
  claim every group, members in @groups { lists_group(members, group, @codes) }
  claim @index.sites.size <= @codes.size
  claim every position, partner in @partners {
    position < @codes.size
      and partner < @codes.size
      and partner != position
      and @partners.get(partner) == position
      and @codes[partner] == @codes[position]
  }

pub data NoSuchChannel { position: Int }

pub NoSuchChannel is Shown {
  fn text(self) -> Text { "there's no channel {@position}" }
}

// Returns an empty directory.
pub fn Directory.new() -> Directory {
  claim result.codes.is_empty()
  claim every position: Size { result.site(position) is none }
  claim result.has_no_links()

  Directory { codes: [], groups: List.filled(code_count, List<Size>()), index: SiteIndex {} }
}

// Returns a directory with a channel for each of the codes, and no sites.
pub fn Directory.of(codes: [Code]) -> Directory {
  claim result.codes == codes
  claim every position: Size { result.site(position) is none }
  claim result.has_no_links()

  var directory = Directory()
  for code in codes { directory.add(code) }
  directory
}

// Adds a channel with no site at the end.
pub fn Directory.add(edit self, code: Code) {
  claim @codes == old @codes + [code]
  claim @has_sites_of(old self) and @site(old @codes.size) is none
  claim @has_links_of(old self)

  @groups[group_of(code)].push(@codes.size)
  @codes.push(code)
}

// Adds a channel at the end, with a site or with none.
pub fn Directory.add_at(edit self, code: Code, site: Site?) {
  claim @codes == old @codes + [code]
  claim every other: Size {
    @site(other) == if other == old @codes.size { site } else { (old self).site(other) }
  }

  claim @has_links_of(old self)

  position = @codes.size
  @add(code)
  if site is some(known) { @index.add(position, known) }
}

// Changes a channel's code to any other, even one that isn't free. It keeps its position and site.
// If it has a partner, that gets the same code.
pub fn Directory.recode(edit self, position: Int, code: Code) fails NoSuchChannel {
  claim succeeds == (0 <= position < old @codes.size)
  claim if succeeds { @codes == (old self).recoded(old @codes, position, code) }
  claim if fails { identical(self, old self) }
  claim @has_sites_of(old self) and @has_links_of(old self)

  if not 0 <= position < @codes.size { fail NoSuchChannel { position } }
  @set_code(position, code)
}

// Gives a channel and its partner a code.
fn Directory.set_code(edit self, position: Size, code: Code) {
  proved require position < @codes.size

  claim @codes == (old self).recoded(old @codes, position, code)
  claim identical(@index, old @index) and identical(@partners, old @partners)

  regroup(edit @codes, edit @groups, position, code)
  if @partners.get(position) is some(partner) { regroup(edit @codes, edit @groups, partner, code) }
}

// Returns the site that a channel was added with, if it has one.
pub fn Directory.site_of(self, position: Int) -> Site? fails NoSuchChannel {
  claim succeeds == (0 <= position < @codes.size)
  claim if succeeds { result == @site(position) }

  if not 0 <= position < @codes.size { fail NoSuchChannel { position } }
  @index.site_of(position)
}

// A channel's site, for claims to name. It's none for a position that doesn't exist.
pub spec fn Directory.site(self, position: Size) -> Site? { @index.site_of(position) }

pub spec fn Directory.has_sites_of(self, other: Directory) -> Bool {
  every position: Size { @site(position) == other.site(position) }
}
