// Recodes a directory's channels so that they don't clash.

part of dcs

pub data Change { position: Size, old_code: Code, new_code: Code }

// Both lists are in rising order of position. A stuck channel is still flagged with an earlier
// one, and has no free code.
pub data Repair { changes: List<Change>, stuck: List<Size> }

// Passes through the channels in order, until a pass changes nothing. In its turn, a channel that's
// flagged with an earlier one gets its lowest free code, if it has one, and so does any partner.
pub fn Directory.repair(edit self) -> Repair {
  claim @codes.size == old @codes.size and @has_sites_of(old self) and @has_links_of(old self)
  claim any passes in 0..=@codes.size { @codes == (old self).codes_after_passes(passes) }
  claim every position in 0..@codes.size {
    result.stuck.has(position)
      == any first in 0..position { @flags(Pair { first, second: position }) }
  }

  claim lists_changes(result.changes, old @codes, @codes)
  claim is_rising(result.stuck) and every position in result.stuck { position < @codes.size }

  // No stuck channel has a free code.
  claim every position in result.stuck {
    every code: Code { not @is_suitable(@codes, position, code) }
  }

  // No pair is new, a recoded channel is in none, and the later channel of each is stuck.
  claim every pair: Pair {
    if @flags(pair) {
      (old self).flags(pair) and result.stuck.has(pair.second) and every change in result.changes {
        change.position != pair.first and change.position != pair.second
      }
    }
  }

  old_codes = copy @codes
  while @make_pass() {}

  var stuck = List<Size>()
  for position in 0..@codes.size {
    if @is_flagged_with_earlier(position) { stuck.push(position) }
  }

  Repair { changes: changes_between(old_codes, @codes), stuck }
}

// Gives each channel a turn, and says whether any code changed.
fn Directory.make_pass(edit self) -> Bool {
  var has_changed = false
  for position in 0..@codes.size {
    if not @is_flagged_with_earlier(position) { continue }

    if @free_codes_with_partner(position).first() is some(new_code) {
      @set_code(position, new_code)
      has_changed = true
    }
  }

  has_changed
}

fn changes_between(before: [Code], after: [Code]) -> List<Change> {
  proved require before.size == after.size

  claim lists_changes(result, before, after)

  var changes = List<Change>()
  for position, new_code in after {
    old_code = before[position]
    if new_code != old_code { changes.push(Change { position, old_code, new_code }) }
  }

  changes
}

fn Directory.is_flagged_with_earlier(self, position: Size) -> Bool {
  require position < @codes.size

  claim result == @clashes_with_earlier(@codes, position)

  code = @codes[position]
  partner = @partners.get(position)
  site = @index.site_of(position)
    else return @clashing_with(code).first_where(other => other != partner) != position
  candidates = @index.candidates(site, @codes.size)
  candidates.any(
    other => other < position and @is_flagged_with(other, code, site) and other != partner
  )
}

// Returns the codes that a repair has reached after this many passes.
pub spec fn Directory.codes_after_passes(self, passes: Size) -> [Code] {
  claim result.size == @codes.size

  if passes == 0 {
    @codes
  } else {
    @codes_after_turns(@codes_after_passes(passes - 1), @codes.size)
  }
}

// Returns what a pass has made of `start` once this many channels have had their turns.
pub spec fn Directory.codes_after_turns(self, start: [Code], turns: Size) -> [Code] {
  require turns <= start.size == @codes.size

  claim result.size == @codes.size

  if turns == 0 { return start }
  position = turns - 1
  codes = @codes_after_turns(start, position)
  if @clashes_with_earlier(codes, position) and @lowest_suitable(codes, position) is some(code) {
    @recoded(codes, position, code)
  } else {
    codes
  }
}

pub spec fn Directory.clashes_with_earlier(self, codes: [Code], position: Size) -> Bool {
  opaque

  any other in 0..position { @would_clash(codes, position, other) }
}

pub spec fn Directory.lowest_suitable(self, codes: [Code], position: Size) -> Code? {
  opaque

  require position < codes.size == @codes.size

  Code.all.first_where(code => @is_suitable(codes, position, code))
}

// Says whether a code is free for a channel, which is when recoding to it would leave both that
// channel and any partner flagged with none.
pub spec fn Directory.is_suitable(self, codes: [Code], position: Size, code: Code) -> Bool {
  opaque

  require position < codes.size == @codes.size

  after = @recoded(codes, position, code)
  @is_clear(after, position) and @is_clear(after, @partner(position) else position)
}

// Says whether the changes are just the codes that differ, in rising order of position.
pub spec fn lists_changes(changes: [Change], before: [Code], after: [Code]) -> Bool {
  (every j in 0..changes.size {
    every i in 0..j { changes[i].position < changes[j].position }
  })
    and (every change in changes {
      before.get(change.position) == change.old_code
        and after.get(change.position) == change.new_code
        and change.old_code != change.new_code
    })
    and every position, code in after {
      before.get(position) == code or any change in changes { change.position == position }
    }
}
