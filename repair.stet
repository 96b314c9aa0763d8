// Recodes a directory's channels so that they don't clash.

part of dcs

pub data Change { position: Size, old_code: Code, new_code: Code }

// Both lists are in rising order of position. A stuck channel is still flagged with an earlier
// one, and has the code that it began with.
pub data Repair { changes: List<Change>, stuck: List<Size> }

// Takes the channels once, in order, and gives each that's flagged with an earlier one its lowest
// free code, which any partner gets too. If there's none, the channel keeps its code and is stuck.
pub fn Directory.repair(edit self) -> Repair {
  claim @codes.size == old @codes.size and @has_sites_of(old self) and @has_links_of(old self)
  claim @codes == (old self).codes_after_turns(@codes.size)
  claim every position in 0..@codes.size {
    result.stuck.has(position)
      == any first in 0..position { @flags(Pair { first, second: position }) }
  }

  claim if (old self).has_no_links() {
    every position in 0..@codes.size {
      had_its_turn(old self, @codes, position, result.stuck.has(position))
    }
  }

  claim lists_changes(result.changes, old @codes, @codes)
  claim is_rising(result.stuck) and every position in result.stuck { position < @codes.size }

  // No stuck channel has a free code.
  claim every position in result.stuck {
    every code: Code { not @is_suitable(@codes, position, code) }
  }

  // No pair is new, a recoded channel is in none, and the later channel of each is stuck.
  claim every pair: Pair {
    if @flags(pair) {
      (old self).flags(pair) and result.stuck.has(pair.second) and every change in result.changes {
        change.position != pair.first and change.position != pair.second
      }
    }
  }

  spec before = self
  old_codes = copy @codes
  var stuck = List<Size>()
  for position in 0..@codes.size {
    invariant @codes == before.codes_after_turns(position)
    invariant is_rising(stuck) and every done in stuck { done < position }
    invariant every done in 0..position { stuck.has(done) == before.is_stuck_in_turn(done) }

    proof turn_is_followed(before, self, position)
    if not @is_flagged_with_earlier(position) { continue }

    if @free_codes_with_partner(position).first() is some(new_code) {
      @set_code(position, new_code)
    } else {
      stuck.push(position)
    }
  }

  // A later turn may have cleared a channel's clash, by recoding a partner.
  stuck.retain(position => @is_flagged_with_earlier(position))

  prove every pair: Pair {
    if @flags(pair) {
      before.flags(pair)
        and stuck.has(pair.second)
        and @codes[pair.first] == before.codes[pair.first]
        and @codes[pair.second] == before.codes[pair.second]
    }
  } by {
    flagged_pair_was_left_alone(before, @codes.size, pair.first, pair.second)
  }

  proof turns_without_links(before, @codes.size)
  Repair { changes: changes_between(old_codes, @codes), stuck }
}

fn changes_between(before: [Code], after: [Code]) -> List<Change> {
  proved require before.size == after.size

  claim lists_changes(result, before, after)

  var changes = List<Change>()
  for position, new_code in after {
    old_code = before[position]
    if new_code != old_code { changes.push(Change { position, old_code, new_code }) }
  }

  changes
}

fn Directory.is_flagged_with_earlier(self, position: Size) -> Bool {
  require position < @codes.size

  claim result == @clashes_with_earlier(@codes, position)

  code = @codes[position]
  partner = @partners.get(position)
  site = @index.site_of(position)
    else return @clashing_with(code).first_where(other => other != partner) != position
  candidates = @index.candidates(site, @codes.size)
  candidates.any(
    other => @is_flagged_with(other, code, site) and other < position and other != partner
  )
}

// Returns the codes that a repair has reached once this many channels have had their turns.
pub spec fn Directory.codes_after_turns(self, turns: Size) -> [Code] {
  require turns <= @codes.size

  claim result.size == @codes.size

  if turns == 0 { return @codes }
  position = turns - 1
  codes = @codes_after_turns(position)
  if @clashes_with_earlier(codes, position) and @lowest_suitable(codes, position) is some(code) {
    @recoded(codes, position, code)
  } else {
    codes
  }
}

pub spec fn Directory.is_stuck_in_turn(self, position: Size) -> Bool {
  require position < @codes.size

  codes = @codes_after_turns(position)
  @clashes_with_earlier(codes, position) and @lowest_suitable(codes, position) is none
}

pub spec fn Directory.clashes_with_earlier(self, codes: [Code], position: Size) -> Bool {
  opaque

  any other in 0..position { @would_clash(codes, position, other) }
}

pub spec fn Directory.lowest_suitable(self, codes: [Code], position: Size) -> Code? {
  opaque

  require position < codes.size == @codes.size

  Code.all.first_where(code => @is_suitable(codes, position, code))
}

// Says whether a code is free for a channel, which is when recoding to it would leave both that
// channel and any partner flagged with none.
pub spec fn Directory.is_suitable(self, codes: [Code], position: Size, code: Code) -> Bool {
  opaque

  require position < codes.size == @codes.size

  after = @recoded(codes, position, code)
  @is_clear(after, position) and @is_clear(after, @partner(position) else position)
}

// Says whether a channel in a directory with no links was treated as `repair` says, given the codes
// that the repair ended with.
pub spec fn had_its_turn(before: Directory, after: [Code], position: Size, is_stuck: Bool) -> Bool {
  opaque

  require position < after.size == before.codes.size

  old_code = before.codes[position]
  new_code = after[position]
  if not any other in 0..position {
    would_clash_in_turn(before, after, position, old_code, other)
  } {
    new_code == old_code and not is_stuck
  } else if is_stuck {
    new_code == old_code and every code: Code { not was_free(before, after, position, code) }
  } else {
    was_free(before, after, position, new_code) and every code: Code {
      if was_free(before, after, position, code) { new_code.number <= code.number }
    }
  }
}

pub spec fn was_free(before: Directory, after: [Code], position: Size, code: Code) -> Bool {
  require position < after.size == before.codes.size

  every other in 0..after.size {
    other == position or not would_clash_in_turn(before, after, position, code, other)
  }
}

// In a channel's turn, the earlier ones have their final codes, and the later ones their first.
pub spec fn would_clash_in_turn(
  before: Directory,
  after: [Code],
  position: Size,
  code: Code,
  other: Size,
) -> Bool {
  require other < after.size == before.codes.size

  code.clashes_with(if other < position { after[other] } else { before.codes[other] })
    and are_neighbors(before.site(position), before.site(other))
}

// Says whether the changes are just the codes that differ, in rising order of position.
pub spec fn lists_changes(changes: [Change], before: [Code], after: [Code]) -> Bool {
  (every j in 0..changes.size {
    every i in 0..j { changes[i].position < changes[j].position }
  })
    and (every change in changes {
      before.get(change.position) == change.old_code
        and after.get(change.position) == change.new_code
        and change.old_code != change.new_code
    })
    and every position, code in after {
      before.get(position) == code or any change in changes { change.position == position }
    }
}
