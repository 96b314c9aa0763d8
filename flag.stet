// Which channels are flagged with each other, or would be with a proposed one.

part of dcs

// This is the rule for a flag: the codes clash, and the channels are neighbors. It says whether a
// proposed channel with this code and site would be flagged with `other`. The directory's channels
// are taken to have `codes`, so that a claim can also speak of what a recoding would do.
pub spec fn Directory.would_be_flagged(
  self,
  codes: [Code],
  code: Code,
  site: Site?,
  other: Size,
) -> Bool {
  other < codes.size and code.clashes_with(codes[other]) and are_neighbors(site, @site(other))
}

// Applies that rule to two of the directory's channels. One is never flagged with itself, or with
// its partner.
pub spec fn Directory.are_flagged(self, codes: [Code], one: Size, other: Size) -> Bool {
  one < codes.size
    and other != one
    and other != @partner(one)
    and @would_be_flagged(codes, codes[one], @site(one), other)
}

pub spec fn Directory.is_flagged_with_earlier(self, codes: [Code], position: Size) -> Bool {
  opaque

  any earlier in 0..position { @are_flagged(codes, position, earlier) }
}

pub proof fn being_flagged_is_symmetric(
  directory: Directory,
  codes: [Code],
  one: Size,
  other: Size,
) {
  claim directory.are_flagged(codes, one, other) == directory.are_flagged(codes, other, one)
}

// Returns the positions of the channels that a channel with this code and no site would be flagged
// with, in rising order. It takes constant time.
pub fn Directory.clashing_with(self, code: Code) -> [Size] {
  claim every position in result {
    position < @codes.size and code.clashes_with(@codes[position])
  }

  claim every position, other in @codes {
    if code.clashes_with(other) { result.has(position) }
  }

  claim is_rising(result)

  @groups[group_of(code)]
}

// Returns the positions of the channels that a channel with this code and site would be flagged
// with, in rising order.
pub fn Directory.clashing_at(self, code: Code, site: Site?) -> List<Size> {
  claim every position: Size {
    result.has(position) == @would_be_flagged(@codes, code, site, position)
  }

  claim is_rising(result)

  known = site else return copy @clashing_with(code)
  var flagged = List<Size>()
  for position in @index.candidates(known, @codes.size) {
    invariant every other in _rest.remaining() { other < @codes.size }
    invariant every other in flagged { @would_be_flagged(@codes, code, known, other) }
    invariant every other in 0..@codes.size {
      if @would_be_flagged(@codes, code, known, other) {
        flagged.has(other) or _rest.remaining().has(other)
      }
    }

    if @is_flagged_with(position, code, known) { flagged.push(position) }
  }

  flagged.sort()
  flagged.dedup()  // The index doesn't promise to list a candidate just once.
  flagged
}

fn Directory.is_flagged_with(self, position: Size, code: Code, site: Site) -> Bool {
  require position < @codes.size

  claim result == @would_be_flagged(@codes, code, site, position)

  code.clashes_with(@codes[position]) and @index.is_neighbor(position, site)
}

// The positions of two neighbors that can open each other's squelch. The first is the lower.
pub data Pair { first: Size, second: Size }

// Returns each pair of neighbors whose alias sets share a code, in order of `first` and then
// `second`. Partners aren't each other's neighbors.
pub fn Directory.flagged_pairs(self) -> List<Pair> {
  claim every pair: Pair {
    result.has(pair) == (pair.first < pair.second and @are_flagged(@codes, pair.first, pair.second))
  }

  claim every pair in result { @partner(pair.first) != pair.second }
  claim are_in_order(result)

  var pairs = List<Pair>()
  for first, code in @codes {
    // The list has the pairs of every earlier channel, in order.
    invariant are_in_order(pairs)
    invariant every pair: Pair {
      pairs.has(pair)
        == (pair.first < min(first, pair.second) and @are_flagged(@codes, pair.first, pair.second))
    }

    exempt = @exempt_for(first)
    if @index.site_of(first) is some(site) {
      add_later_pairs(edit pairs, first, exempt, @clashing_at(code, site))
    } else {
      add_later_pairs(edit pairs, first, exempt, @clashing_with(code))  // This saves a copy.
    }
  }

  pairs
}

// Pairs a channel with each of the `flagged` ones that come after it, unless they're exempt.
fn add_later_pairs(edit pairs: List<Pair>, first: Size, exempt: Exempt, flagged: [Size]) {
  proved require exempt.channel == first
  proved require is_rising(flagged) and are_in_order(pairs)
  proved require every pair in pairs { pair.first < first }

  claim are_in_order(pairs)
  claim every pair: Pair {
    pairs.has(pair)
      == ((old pairs).has(pair)
        or (pair.first == first
          and first < pair.second
          and not exempt.has(pair.second)
          and flagged.has(pair.second)))
  }

  later = flagged[flagged.partition_point(position => position <= first)..]

  for at, second in later {
    invariant every pair in pairs {
      pair.first < first or (pair.first == first and at > 0 and pair.second <= later[at - 1])
    }

    // This is all of `exempt.has` that a later channel needs, and the rest would slow the loop.
    if second != exempt.partner { pairs.push(Pair { first, second }) }
  }
}

// The order is strict, so no pair is there twice.
pub spec fn are_in_order(pairs: [Pair]) -> Bool {
  every j in 0..pairs.size {
    every i in 0..j {
      (pairs[i].first, pairs[i].second) < (pairs[j].first, pairs[j].second)
    }
  }
}
