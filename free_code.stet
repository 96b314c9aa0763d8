// Which codes are free for a channel, or for a proposed one.

part of dcs

// A code is free for a proposed channel if, with it, that channel would be flagged with none.
pub spec fn Directory.is_free_at(self, site: Site?, code: Code) -> Bool {
  every other in 0..@codes.size { not @would_be_flagged(@codes, code, site, other) }
}

// A code is free for a channel if recoding to it would leave that channel, and any partner, flagged
// with none.
pub spec fn Directory.is_free_for(self, codes: [Code], position: Size, code: Code) -> Bool {
  opaque

  require position < codes.size == @codes.size

  after = @recoded(codes, position, code)
  partner = @partner(position) else position
  every other in 0..codes.size {
    not @are_flagged(after, position, other) and not @are_flagged(after, partner, other)
  }
}

// Returns the codes with which a new channel, at this site or with none, would be flagged with no
// other.
pub fn Directory.free_codes_at(self, site: Site?) -> CodeSet {
  claim every code: Code { result.has(code) == @is_free_at(site, code) }

  @taken_at(site, @exempt_for_proposed()).complement()
}

// Returns the codes with which the channel at this position, and any partner, would be flagged with
// no other. So partners have the same free codes.
pub fn Directory.free_codes_for(self, position: Int) -> CodeSet fails NoSuchChannel {
  claim succeeds == (0 <= position < @codes.size)
  claim if succeeds {
    every code: Code { result.has(code) == @is_free_for(@codes, position, code) }
  }

  // A code that no other channel has or aliases is free, so a link alone never blocks a repair.
  claim if succeeds {
    every code: Code {
      result.has(code) or any other, used in @codes {
        other != position and other != @partner(position) and code.clashes_with(used)
      }
    }
  }

  // Taking a free code never makes a new flagged pair, anywhere in the directory.
  claim if succeeds {
    every code: Code {
      every pair: Pair {
        if result.has(code)
            and @are_flagged(@recoded(@codes, position, code), pair.first, pair.second) {
          @are_flagged(@codes, pair.first, pair.second)
        }
      }
    }
  } by {
    free_code_leaves_flagged_pairs_alone(self, @codes, position, code, pair.first, pair.second)
  }

  if not 0 <= position < @codes.size { fail NoSuchChannel { position } }
  @free_codes_with_partner(position)
}

// A code that's taken at either partner's site is free for neither.
fn Directory.free_codes_with_partner(self, position: Size) -> CodeSet {
  proved require position < @codes.size

  claim every code: Code { result.has(code) == @is_free_for(@codes, position, code) }

  exempt = @exempt_for(position)
  taken = @taken_at(@index.site_of(position), exempt)
  partner = exempt.partner else return taken.complement()
  taken.union(@taken_at(@index.site_of(partner), exempt)).complement()
}

fn Directory.taken_at(self, site: Site?, exempt: Exempt) -> CodeSet {
  claim every code: Code { result.has(code) == @is_taken_at(site, code, exempt) }

  known = site else return @taken_anywhere(exempt)
  var taken = CodeSet()
  for position in @index.candidates(known, @codes.size) {
    invariant every code: Code {
      if taken.has(code) { @is_taken_at(known, code, exempt) }
    }

    invariant every other in _rest.remaining() { other < @codes.size }
    invariant every other in 0..@codes.size {
      every code: Code {
        if not exempt.has(other) and @would_be_flagged(@codes, code, known, other) {
          taken.has(code) or _rest.remaining().has(other)
        }
      }
    }

    clashing = @codes[position].aliases()
    takes_more = taken.union(clashing) != taken
    if takes_more and @index.is_neighbor(position, known) and not exempt.has(position) {
      taken = taken.union(clashing)
      if taken.complement().is_empty() { return taken }
    }
  }

  taken
}

// With no site, every channel is a neighbor, so it's quicker to go by the codes.
fn Directory.taken_anywhere(self, exempt: Exempt) -> CodeSet {
  claim every code: Code { result.has(code) == @is_taken_at(none, code, exempt) }

  var taken = CodeSet()
  for at, code in Code.all {
    invariant every other: Code {
      taken.has(other) == (Int(other) < at and @is_taken_at(none, other, exempt))
    }

    if @clashing_with(code).any(position => not exempt.has(position)) { taken.add(code) }
  }

  taken
}

// A code is taken at a site if a channel there would be flagged with one that isn't exempt.
spec fn Directory.is_taken_at(self, site: Site?, code: Code, exempt: Exempt) -> Bool {
  any other in 0..@codes.size {
    not exempt.has(other) and @would_be_flagged(@codes, code, site, other)
  }
}
