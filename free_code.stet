// Which codes are free for a channel, or for a proposed one.

part of dcs

// A code is free for a proposed channel if, with it, that channel would be flagged with none.
pub spec fn Directory.is_free_at(self, site: Site?, code: Code) -> Bool {
  every other in 0..@codes.size { not @would_be_flagged(@codes, code, site, other) }
}

// A code is free for a channel if recoding to it would leave that channel, and any partner, flagged
// with none.
pub spec fn Directory.is_free_for(self, codes: [Code], position: Size, code: Code) -> Bool {
  opaque

  require position < codes.size == @codes.size

  after = @recoded(codes, position, code)
  partner = @partner(position) else position
  every other in 0..codes.size {
    not @are_flagged(after, position, other) and not @are_flagged(after, partner, other)
  }
}

// Returns the codes with which a new channel, at this site or with none, would be flagged with no
// other.
pub fn Directory.free_codes_at(self, site: Site?) -> CodeSet {
  claim every code: Code { result.has(code) == @is_free_at(site, code) }

  @free_codes(site, none)
}

// Returns the codes with which the channel at this position, and any partner, would be flagged with
// no other. So partners have the same free codes.
pub fn Directory.free_codes_for(self, position: Int) -> CodeSet fails NoSuchChannel {
  claim succeeds == (0 <= position < @codes.size)
  claim if succeeds {
    every code: Code { result.has(code) == @is_free_for(@codes, position, code) }
  }

  // A code that no other channel has or aliases is free, so a link alone never blocks a repair.
  claim if succeeds {
    every code: Code {
      result.has(code) or any other, used in @codes {
        other != position and other != @partner(position) and code.clashes_with(used)
      }
    }
  }

  // Taking a free code never makes a new flagged pair, anywhere in the directory.
  claim if succeeds {
    every code: Code {
      every pair: Pair {
        if result.has(code)
            and @are_flagged(@recoded(@codes, position, code), pair.first, pair.second) {
          @are_flagged(@codes, pair.first, pair.second)
        }
      }
    }
  }

  if not 0 <= position < @codes.size { fail NoSuchChannel { position } }

  prove every code: Code {
    every pair: Pair {
      if @is_free_for(@codes, position, code)
          and @are_flagged(@recoded(@codes, position, code), pair.first, pair.second) {
        @are_flagged(@codes, pair.first, pair.second)
      }
    }
  } by {
    free_code_leaves_flagged_pairs_alone(self, @codes, position, code, pair.first, pair.second)
  }

  @free_codes_with_partner(position)
}

// A code that suits just one of two partners would get the other flagged.
fn Directory.free_codes_with_partner(self, position: Size) -> CodeSet {
  proved require position < @codes.size

  claim every code: Code { result.has(code) == @is_free_for(@codes, position, code) }

  free = @free_codes(@index.site_of(position), position)
  partner = @partners.get(position) else return free
  free.intersection(@free_codes(@index.site_of(partner), position))
}

// The `ignored` channel and its partner don't count.
fn Directory.free_codes(self, site: Site?, ignored: Size?) -> CodeSet {
  claim every code: Code { result.has(code) != @is_taken(code, site, ignored) }

  taken = if site is some(known) { @taken_near(known, ignored) } else { @taken_anywhere(ignored) }
  taken.complement()
}

fn Directory.taken_near(self, site: Site, ignored: Size?) -> CodeSet {
  claim every code: Code { result.has(code) == @is_taken(code, site, ignored) }

  var taken = CodeSet()
  for position in @index.candidates(site, @codes.size) {
    invariant every code: Code {
      if taken.has(code) { @is_taken(code, site, ignored) }
    }

    invariant every other in _rest.remaining() { other < @codes.size }
    invariant every other in 0..@codes.size {
      every code: Code {
        if not @is_same_or_partner(ignored, other)
            and @would_be_flagged(@codes, code, site, other) {
          taken.has(code) or _rest.remaining().has(other)
        }
      }
    }

    clashing = @codes[position].aliases()
    takes_more = taken.union(clashing) != taken
    if takes_more
        and @index.is_neighbor(position, site)
        and not @is_same_or_partner(ignored, position) {
      taken = taken.union(clashing)
      if taken.complement().is_empty() { return taken }
    }
  }

  taken
}

// With no site, every channel is a neighbor, so it's quicker to go by the codes.
fn Directory.taken_anywhere(self, ignored: Size?) -> CodeSet {
  claim every code: Code { result.has(code) == @is_taken(code, none, ignored) }

  partner = if ignored is some(position) { @partners.get(position) } else { none }
  var taken = CodeSet()
  for at, code in Code.all {
    invariant every other: Code {
      taken.has(other) == (Int(other) < at and @is_taken(other, none, ignored))
    }

    if @is_used_by_another(code, ignored, partner) { taken.add(code) }
  }

  taken
}

fn Directory.is_used_by_another(self, code: Code, ignored: Size?, partner: Size?) -> Bool {
  proved require partner == if ignored is some(position) { @partner(position) } else { none }

  claim result == @is_taken(code, none, ignored)

  @clashing_with(code).any(position => position != ignored and position != partner)
}

// Says whether a channel with this code and site would be flagged with one that isn't `ignored`.
spec fn Directory.is_taken(self, code: Code, site: Site?, ignored: Size?) -> Bool {
  any other in 0..@codes.size {
    not @is_same_or_partner(ignored, other) and @would_be_flagged(@codes, code, site, other)
  }
}
