// A directory of channels, each with a code and perhaps a site.

part of dcs

// A channel is known by its position, which counts from 0 in the order that they were added.
pub type Directory {
  pub readonly codes: List<Code>,
  // The positions of each group's channels, so that a lookup by code alone needs no search.
  groups: List<List<Size>>,
  index: SiteIndex,
  // Each link is here in both directions.
  partners: Map<Size, Size> = Map(),
}
  claim @groups.size == code_count
  claim every group, members in @groups { lists_group(members, group, @codes) }
  claim @index.sites.size <= @codes.size
  claim every position, partner in @partners {
    position < @codes.size
      and partner < @codes.size
      and partner != position
      and @partners.get(partner) == position
      and @codes[partner] == @codes[position]
  }

// The positions of two neighbors that can open each other's squelch. The first is the lower.
pub data Pair { first: Size, second: Size }

pub data NoSuchChannel { position: Int }

pub NoSuchChannel is Shown {
  fn text(self) -> Text { "there's no channel {@position}" }
}

// Two codes clash exactly when they're in the same group.
fn group_of(code: Code) -> Size {
  claim result < code_count

  min(Int(code), Int(code.inverse()))
}

// Returns an empty directory.
pub fn Directory.new() -> Directory {
  claim result.codes.is_empty()
  claim every position: Size { result.site(position) is none }
  claim result.has_no_links()

  Directory { codes: [], groups: List.filled(code_count, List<Size>()), index: SiteIndex {} }
}

// Returns a directory with a channel for each of the codes, and no sites.
pub fn Directory.of(codes: [Code]) -> Directory {
  claim result.codes == codes
  claim every position: Size { result.site(position) is none }
  claim result.has_no_links()

  var directory = Directory()
  for code in codes { directory.add(code) }
  directory
}

// Adds a channel with no site at the end.
pub fn Directory.add(edit self, code: Code) {
  claim @codes == old @codes + [code]
  claim @has_sites_of(old self) and @site(old @codes.size) is none
  claim @has_links_of(old self)

  @groups[group_of(code)].push(@codes.size)
  @codes.push(code)
}

// Adds a channel at the end, with a site or with none.
pub fn Directory.add_at(edit self, code: Code, site: Site?) {
  claim @codes == old @codes + [code]
  claim every other: Size {
    @site(other) == if other == old @codes.size { site } else { (old self).site(other) }
  }

  claim @has_links_of(old self)

  position = @codes.size
  @add(code)
  if site is some(known) { @index.add(position, known) }
}

// Changes a channel's code to any other, even one that clashes. It keeps its position and site.
// If it has a partner, that gets the same code.
pub fn Directory.recode(edit self, position: Int, code: Code) fails NoSuchChannel {
  claim succeeds == (0 <= position < old @codes.size)
  claim if succeeds { @codes == (old self).recoded(old @codes, position, code) }
  claim if fails { identical(self, old self) }
  claim @has_sites_of(old self) and @has_links_of(old self)

  if not 0 <= position < @codes.size { fail NoSuchChannel { position } }
  @set_code(position, code)
}

// Gives a channel and its partner a code.
fn Directory.set_code(edit self, position: Size, code: Code) {
  proved require position < @codes.size

  claim @codes == (old self).recoded(old @codes, position, code)
  claim identical(@index, old @index) and identical(@partners, old @partners)

  regroup(edit @codes, edit @groups, position, code)
  if @partners.get(position) is some(partner) { regroup(edit @codes, edit @groups, partner, code) }
}

// Changes one code, and moves its position to the new code's group.
fn regroup(edit codes: List<Code>, edit groups: List<List<Size>>, position: Size, code: Code) {
  proved require position < codes.size and groups.size == code_count
  proved require every group, members in groups { lists_group(members, group, codes) }

  claim codes == (old codes).with_item_at(position, code) and groups.size == code_count
  claim every group, members in groups { lists_group(members, group, codes) }

  remove_member(edit groups[group_of(codes[position])], position)
  insert_member(edit groups[group_of(code)], position)
  codes[position] = code
}

fn remove_member(edit members: List<Size>, position: Size) {
  proved require is_rising(members) and members.has(position)

  claim is_rising(members)
  claim every other: Size {
    members.has(other) == (other != position and (old members).has(other))
  }

  members.remove(members.partition_point(member => member < position))
}

fn insert_member(edit members: List<Size>, position: Size) {
  proved require is_rising(members) and not members.has(position)

  claim is_rising(members)
  claim every other: Size {
    members.has(other) == (other == position or (old members).has(other))
  }

  members.insert(members.partition_point(member => member < position), position)
}

// Returns the site that a channel was added with, if it has one.
pub fn Directory.site_of(self, position: Int) -> Site? fails NoSuchChannel {
  claim succeeds == (0 <= position < @codes.size)
  claim if succeeds { result == @site(position) }

  if not 0 <= position < @codes.size { fail NoSuchChannel { position } }
  @index.site_of(position)
}

// Returns the positions of the channels that a channel with this code and no site would be flagged
// with, in rising order. It takes constant time.
pub fn Directory.clashing_with(self, code: Code) -> [Size] {
  claim every position in result {
    position < @codes.size and code.clashes_with(@codes[position])
  }

  claim every position, other in @codes {
    if code.clashes_with(other) { result.has(position) }
  }

  claim is_rising(result)

  @groups[group_of(code)]
}

// Returns the positions of the channels that a channel with this code and site would be flagged
// with, in rising order.
pub fn Directory.clashing_at(self, code: Code, site: Site?) -> List<Size> {
  claim every position: Size { result.has(position) == @would_flag(code, site, position) }
  claim is_rising(result)

  known = site else return copy @clashing_with(code)
  var clashing = List<Size>()
  for position in @index.candidates(known, @codes.size) {
    invariant every other in _rest.remaining() { other < @codes.size }
    invariant every other in clashing { @would_flag(code, known, other) }
    invariant every other in 0..@codes.size {
      if @would_flag(code, known, other) { clashing.has(other) or _rest.remaining().has(other) }
    }

    if @is_flagged_with(position, code, known) { clashing.push(position) }
  }

  clashing.sort()
  clashing.dedup()  // The index doesn't promise to list a candidate just once.
  clashing
}

fn Directory.is_flagged_with(self, position: Size, code: Code, site: Site) -> Bool {
  require position < @codes.size

  claim result == @would_flag(code, site, position)

  code.clashes_with(@codes[position]) and @index.is_neighbor(position, site)
}

// Returns the codes with which a new channel, at this site or with none, would be flagged with no
// other.
pub fn Directory.free_codes_at(self, site: Site?) -> CodeSet {
  claim every code: Code { result.has(code) == @is_free(code, site, none) }

  @free_codes(site, none)
}

// Returns the codes with which the channel at this position, and any partner, would be flagged with
// no other. So partners have the same free codes.
pub fn Directory.free_codes_for(self, position: Int) -> CodeSet fails NoSuchChannel {
  claim succeeds == (0 <= position < @codes.size)
  claim if succeeds {
    every code: Code { result.has(code) == @is_suitable(@codes, position, code) }
  }

  // A code that no other channel has or aliases is free, so a link alone never blocks a repair.
  claim if succeeds {
    every code: Code {
      result.has(code) or any other, used in @codes {
        other != position and other != @partner(position) and code.clashes_with(used)
      }
    }
  }

  // Taking a free code never makes a new flagged pair, anywhere in the directory.
  claim if succeeds {
    every code: Code {
      every pair: Pair {
        if result.has(code)
            and @would_clash(@recoded(@codes, position, code), pair.first, pair.second) {
          @would_clash(@codes, pair.first, pair.second)
        }
      }
    }
  }

  if not 0 <= position < @codes.size { fail NoSuchChannel { position } }

  prove every code: Code {
    every pair: Pair {
      if @is_suitable(@codes, position, code)
          and @would_clash(@recoded(@codes, position, code), pair.first, pair.second) {
        @would_clash(@codes, pair.first, pair.second)
      }
    }
  } by {
    free_code_leaves_clashes_alone(self, @codes, position, code, pair.first, pair.second)
  }

  @free_codes_with_partner(position)
}

// A code that suits just one of two partners would get the other flagged.
fn Directory.free_codes_with_partner(self, position: Size) -> CodeSet {
  proved require position < @codes.size

  claim every code: Code { result.has(code) == @is_suitable(@codes, position, code) }

  free = @free_codes(@index.site_of(position), position)
  partner = @partners.get(position) else return free
  free.intersection(@free_codes(@index.site_of(partner), position))
}

// The `ignored` channel and its partner don't count.
fn Directory.free_codes(self, site: Site?, ignored: Size?) -> CodeSet {
  claim every code: Code { result.has(code) == @is_free(code, site, ignored) }

  taken = if site is some(known) { @taken_near(known, ignored) } else { @taken_anywhere(ignored) }
  taken.complement()
}

fn Directory.taken_near(self, site: Site, ignored: Size?) -> CodeSet {
  claim every code: Code { result.has(code) != @is_free(code, site, ignored) }

  var taken = CodeSet()
  for position in @index.candidates(site, @codes.size) {
    invariant every code: Code {
      if taken.has(code) { not @is_free(code, site, ignored) }
    }

    invariant every other in _rest.remaining() { other < @codes.size }
    invariant every other in 0..@codes.size {
      every code: Code {
        if not @is_same_or_partner(ignored, other) and @would_flag(code, site, other) {
          taken.has(code) or _rest.remaining().has(other)
        }
      }
    }

    clashing = @codes[position].aliases()
    takes_more = taken.union(clashing) != taken
    if takes_more
        and @index.is_neighbor(position, site)
        and not @is_same_or_partner(ignored, position) {
      taken = taken.union(clashing)
      if taken.complement().is_empty() { return taken }
    }
  }

  taken
}

// With no site, every channel is a neighbor, so it's quicker to go by the codes.
fn Directory.taken_anywhere(self, ignored: Size?) -> CodeSet {
  claim every code: Code { result.has(code) != @is_free(code, none, ignored) }

  partner = if ignored is some(position) { @partners.get(position) } else { none }
  var taken = CodeSet()
  for at, code in Code.all {
    invariant every other: Code {
      taken.has(other) == (Int(other) < at and not @is_free(other, none, ignored))
    }

    if @is_used_by_another(code, ignored, partner) { taken.add(code) }
  }

  taken
}

fn Directory.is_used_by_another(self, code: Code, ignored: Size?, partner: Size?) -> Bool {
  proved require partner == if ignored is some(position) { @partner(position) } else { none }

  claim result != @is_free(code, none, ignored)

  @clashing_with(code).any(position => position != ignored and position != partner)
}

// Returns each pair of neighbors whose alias sets share a code, in order of `first` and then
// `second`. Partners aren't each other's neighbors.
pub fn Directory.flagged_pairs(self) -> List<Pair> {
  claim every pair in result { @flags(pair) }
  claim every pair: Pair {
    if @flags(pair) { result.has(pair) }
  }

  claim every pair in result { @partner(pair.first) != pair.second }
  claim are_in_order(result)

  var pairs = List<Pair>()
  for first, code in @codes {
    // The list has the pairs of every earlier channel, in order.
    invariant are_in_order(pairs)
    invariant every pair: Pair { pairs.has(pair) == (@flags(pair) and pair.first < first) }

    partner = @partners.get(first)
    if @index.site_of(first) is some(site) {
      add_later_pairs(edit pairs, first, partner, @clashing_at(code, site))
    } else {
      add_later_pairs(edit pairs, first, partner, @clashing_with(code))  // This saves a copy.
    }
  }

  pairs
}

// Pairs a channel with each of the `clashing` ones that come after it, apart from its partner.
fn add_later_pairs(edit pairs: List<Pair>, first: Size, partner: Size?, clashing: [Size]) {
  proved require is_rising(clashing) and are_in_order(pairs)
  proved require every pair in pairs { pair.first < first }

  claim are_in_order(pairs)
  claim every pair: Pair {
    pairs.has(pair)
      == ((old pairs).has(pair)
        or (pair.first == first
          and first < pair.second
          and pair.second != partner
          and clashing.has(pair.second)))
  }

  later = clashing[clashing.partition_point(position => position <= first)..]

  for at, second in later {
    invariant every pair in pairs {
      pair.first < first or (pair.first == first and at > 0 and pair.second <= later[at - 1])
    }

    if second != partner { pairs.push(Pair { first, second }) }
  }
}

// A channel's site, for claims to name. It's none for a position that doesn't exist.
pub spec fn Directory.site(self, position: Size) -> Site? { @index.site_of(position) }

pub spec fn Directory.has_sites_of(self, other: Directory) -> Bool {
  every position: Size { @site(position) == other.site(position) }
}

// Says whether a channel with this code and site would be flagged with the one at `position`.
pub spec fn Directory.would_flag(self, code: Code, site: Site?, position: Size) -> Bool {
  position < @codes.size
    and code.clashes_with(@codes[position])
    and are_neighbors(site, @site(position))
}

pub spec fn Directory.is_free(self, code: Code, site: Site?, ignored: Size?) -> Bool {
  every position in 0..@codes.size {
    @is_same_or_partner(ignored, position) or not @would_flag(code, site, position)
  }
}

// Says whether two channels would be flagged, if the directory had these codes.
pub spec fn Directory.would_clash(self, codes: [Code], one: Size, other: Size) -> Bool {
  one < codes.size
    and other < codes.size
    and one != other
    and @partner(one) != other
    and codes[one].clashes_with(codes[other])
    and are_neighbors(@site(one), @site(other))
}

pub spec fn Directory.is_clear(self, codes: [Code], position: Size) -> Bool {
  every other in 0..codes.size { not @would_clash(codes, position, other) }
}

pub spec fn Directory.flags(self, pair: Pair) -> Bool {
  is_flagged(@codes, pair)
    and @partner(pair.first) != pair.second
    and are_neighbors(@site(pair.first), @site(pair.second))
}

// Says whether the pair is flagged where all channels are neighbors, as those with no sites are.
pub spec fn is_flagged(codes: [Code], pair: Pair) -> Bool {
  pair.first < pair.second < codes.size and codes[pair.first].clashes_with(codes[pair.second])
}

// The order is strict, so no pair is there twice.
pub spec fn are_in_order(pairs: [Pair]) -> Bool {
  every j in 0..pairs.size {
    every i in 0..j {
      (pairs[i].first, pairs[i].second) < (pairs[j].first, pairs[j].second)
    }
  }
}

spec fn lists_group(members: [Size], group: Int, codes: [Code]) -> Bool {
  is_rising(members)
    and (every position in members { position < codes.size and group_of(codes[position]) == group })
    and every position, code in codes {
      if group_of(code) == group { members.has(position) }
    }
}

pub spec fn is_rising(positions: [Size]) -> Bool {
  every j in 0..positions.size {
    every i in 0..j { positions[i] < positions[j] }
  }
}
