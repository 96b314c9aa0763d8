// Which channels are flagged with each other, or would be with a proposed one.

part of dcs

// Says whether a channel with this code and site would be flagged with the one at `position`.
pub spec fn Directory.would_flag(self, code: Code, site: Site?, position: Size) -> Bool {
  position < @codes.size
    and code.clashes_with(@codes[position])
    and are_neighbors(site, @site(position))
}

// Says whether two channels would be flagged, if the directory had these codes.
pub spec fn Directory.would_clash(self, codes: [Code], one: Size, other: Size) -> Bool {
  one < codes.size
    and other < codes.size
    and one != other
    and @partner(one) != other
    and codes[one].clashes_with(codes[other])
    and are_neighbors(@site(one), @site(other))
}

pub spec fn Directory.flags(self, pair: Pair) -> Bool {
  is_flagged(@codes, pair)
    and @partner(pair.first) != pair.second
    and are_neighbors(@site(pair.first), @site(pair.second))
}

// Says whether the pair is flagged where all channels are neighbors, as those with no sites are.
pub spec fn is_flagged(codes: [Code], pair: Pair) -> Bool {
  pair.first < pair.second < codes.size and codes[pair.first].clashes_with(codes[pair.second])
}

// Returns the positions of the channels that a channel with this code and no site would be flagged
// with, in rising order. It takes constant time.
pub fn Directory.clashing_with(self, code: Code) -> [Size] {
  claim every position in result {
    position < @codes.size and code.clashes_with(@codes[position])
  }

  claim every position, other in @codes {
    if code.clashes_with(other) { result.has(position) }
  }

  claim is_rising(result)

  @groups[group_of(code)]
}

// Returns the positions of the channels that a channel with this code and site would be flagged
// with, in rising order.
pub fn Directory.clashing_at(self, code: Code, site: Site?) -> List<Size> {
  claim every position: Size { result.has(position) == @would_flag(code, site, position) }
  claim is_rising(result)

  known = site else return copy @clashing_with(code)
  var clashing = List<Size>()
  for position in @index.candidates(known, @codes.size) {
    invariant every other in _rest.remaining() { other < @codes.size }
    invariant every other in clashing { @would_flag(code, known, other) }
    invariant every other in 0..@codes.size {
      if @would_flag(code, known, other) { clashing.has(other) or _rest.remaining().has(other) }
    }

    if @is_flagged_with(position, code, known) { clashing.push(position) }
  }

  clashing.sort()
  clashing.dedup()  // The index doesn't promise to list a candidate just once.
  clashing
}

fn Directory.is_flagged_with(self, position: Size, code: Code, site: Site) -> Bool {
  require position < @codes.size

  claim result == @would_flag(code, site, position)

  code.clashes_with(@codes[position]) and @index.is_neighbor(position, site)
}

// The positions of two neighbors that can open each other's squelch. The first is the lower.
pub data Pair { first: Size, second: Size }

// Returns each pair of neighbors whose alias sets share a code, in order of `first` and then
// `second`. Partners aren't each other's neighbors.
pub fn Directory.flagged_pairs(self) -> List<Pair> {
  claim every pair in result { @flags(pair) }
  claim every pair: Pair {
    if @flags(pair) { result.has(pair) }
  }

  claim every pair in result { @partner(pair.first) != pair.second }
  claim are_in_order(result)

  var pairs = List<Pair>()
  for first, code in @codes {
    // The list has the pairs of every earlier channel, in order.
    invariant are_in_order(pairs)
    invariant every pair: Pair { pairs.has(pair) == (@flags(pair) and pair.first < first) }

    partner = @partners.get(first)
    if @index.site_of(first) is some(site) {
      add_later_pairs(edit pairs, first, partner, @clashing_at(code, site))
    } else {
      add_later_pairs(edit pairs, first, partner, @clashing_with(code))  // This saves a copy.
    }
  }

  pairs
}

// Pairs a channel with each of the `clashing` ones that come after it, apart from its partner.
fn add_later_pairs(edit pairs: List<Pair>, first: Size, partner: Size?, clashing: [Size]) {
  proved require is_rising(clashing) and are_in_order(pairs)
  proved require every pair in pairs { pair.first < first }

  claim are_in_order(pairs)
  claim every pair: Pair {
    pairs.has(pair)
      == ((old pairs).has(pair)
        or (pair.first == first
          and first < pair.second
          and pair.second != partner
          and clashing.has(pair.second)))
  }

  later = clashing[clashing.partition_point(position => position <= first)..]

  for at, second in later {
    invariant every pair in pairs {
      pair.first < first or (pair.first == first and at > 0 and pair.second <= later[at - 1])
    }

    if second != partner { pairs.push(Pair { first, second }) }
  }
}

// The order is strict, so no pair is there twice.
pub spec fn are_in_order(pairs: [Pair]) -> Bool {
  every j in 0..pairs.size {
    every i in 0..j {
      (pairs[i].first, pairs[i].second) < (pairs[j].first, pairs[j].second)
    }
  }
}
