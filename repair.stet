// Recodes a directory's channels so that they aren't flagged.

part of dcs

pub data Change { position: Size, old_code: Code, new_code: Code }

// Both lists are in rising order of position. A stuck channel is still flagged with an earlier
// one, and has no free code.
pub data Repair { changes: List<Change>, stuck: List<Size> }

// Passes through the channels in order, until a pass changes nothing. In its turn, a channel that's
// flagged with an earlier one gets its lowest free code, if it has one, and so does any partner.
pub fn Directory.repair(edit self) -> Repair {
  claim @codes.size == old @codes.size and @has_sites_of(old self) and @has_links_of(old self)
  claim any passes in 0..=@codes.size { @codes == (old self).codes_after_passes(passes) }
  claim every position in 0..@codes.size {
    result.stuck.has(position) == @is_flagged_with_earlier(@codes, position)
  }

  claim lists_changes(result.changes, old @codes, @codes)
  claim is_rising(result.stuck) and every position in result.stuck { position < @codes.size }

  // No stuck channel has a free code.
  claim every position in result.stuck {
    every code: Code { not @is_free_for(@codes, position, code) }
  }

  // No pair is new, a recoded channel is in none, and the later channel of each is stuck.
  claim every pair: Pair {
    if @are_flagged(@codes, pair.first, pair.second) {
      (old self).are_flagged(old @codes, pair.first, pair.second)
        and result.stuck.has(max(pair.first, pair.second))
        and every change in result.changes {
          change.position != pair.first and change.position != pair.second
        }
    }
  } by {
    repair_leaves_flagged_pairs_alone(old self, self, pair.first, pair.second)
  }

  old_codes = copy @codes
  standings = @make_passes()
  Repair { changes: changes_between(old_codes, @codes), stuck: stuck_positions(standings) }
}

// Makes passes until one changes nothing, and returns each channel's standing then.
fn Directory.make_passes(edit self) -> List<Standing> {
  claim @has_channels_of(old self) and @has_standings(result) and not result.has(:due)
  claim any passes in 0..=@codes.size { @codes == (old self).codes_after_passes(passes) }

  var standings = List.filled(@codes.size, Standing.due)
  spec var passes: Size = 0
  loop {
    invariant @has_standings(standings) and passes + unsettled_count(standings) <= @codes.size
    invariant @codes == (old self).codes_after_passes(passes)
    decreases unsettled_count(standings)

    proof same_channels_give_same_turns(old self, self, @codes, @codes.size)
    if not @make_pass(edit standings) { return standings }
    spec passes += 1
  }
}

// Says whether any code changed. There can be a pass for every change, so it skips the channels
// whose turns are known to change nothing.
fn Directory.make_pass(edit self, edit standings: List<Standing>) -> Bool {
  proved require @has_standings(standings)

  claim @has_channels_of(old self) and @has_standings(standings)
  claim @codes == (old self).codes_after_turns(old @codes, @codes.size)
  claim if result {
    unsettled_count(standings) < unsettled_count(old standings)
  } else {
    @codes == old @codes and not standings.has(:due)
  }

  spec before = self
  var has_changed = false, next = 0
  loop {
    // The codes are those that every channel's turn so far would give, skipped or not.
    invariant @codes == before.codes_after_turns(before.codes, next)
    invariant unsettled_count(standings) <= unsettled_count(old standings)
    invariant if has_changed {
      unsettled_count(standings) < unsettled_count(old standings)
    } else {
      @codes == before.codes and every done in 0..next { standings[done] is not :due }
    }

    decreases @codes.size - next

    position = next + (standings[next..].find(:due) else standings.size - next)
    proof skipped_turns_change_nothing(before, self, standings, next, position)
    if position == standings.size { return has_changed }

    proof same_channels_give_same_turn(before, self, @codes, position)
    if @take_turn(position, edit standings) { has_changed = true }
    next = position + 1
  }
}

// Says whether the channel was recoded.
fn Directory.take_turn(edit self, position: Size, edit standings: List<Standing>) -> Bool {
  proved require @has_standings(standings)
    and position < standings.size
    and standings[position] is :due

  claim @has_channels_of(old self) and @has_standings(standings)
  claim @codes == (old self).codes_after_turn(old @codes, position)
  claim unsettled_count(standings) <= unsettled_count(old standings)
  claim if result {
    unsettled_count(standings) < unsettled_count(old standings)
  } else {
    @codes == old @codes
      and standings[position] is not :due
      and every other in 0..position { standings[other] == (old standings)[other] }
  }

  if not @needs_new_code(position) {
    standings[position] = :settled
    return false
  }

  new_code = @free_codes_with_partner(position).first() else {
    standings[position] = :stuck
    return false
  }

  @settle_with(position, new_code, edit standings)
  true
}

fn Directory.needs_new_code(self, position: Size) -> Bool {
  require position < @codes.size

  claim result == @is_flagged_with_earlier(@codes, position)

  code = @codes[position]
  exempt = @exempt_for(position)
  site = @index.site_of(position) else {
    // Every channel is a neighbor, and the list rises, so only the first that counts is needed.
    lowest = @clashing_with(code).first_where(other => not exempt.has(other)) else return false
    return lowest < position
  }

  @index.candidates(site, @codes.size).any(
    other => other < position and @is_flagged_with(other, code, site) and not exempt.has(other)
  )
}

// Gives a channel and its partner a free code. The stuck channels near either are due another turn.
fn Directory.settle_with(edit self, position: Size, code: Code, edit standings: List<Standing>) {
  proved require @has_standings(standings) and position < standings.size
  proved require standings[position] is :due and @is_free_for(@codes, position, code)

  claim @has_channels_of(old self) and @codes == (old self).recoded(old @codes, position, code)
  claim standings.size == @codes.size
    and unsettled_count(standings) < unsettled_count(old standings)
  claim every other in 0..standings.size { @has_standing(other, standings[other]) } by {
    standing_is_kept(old self, self, position, code, other, standings[other])
  }

  @set_code(position, code)
  standings[position] = :settled
  @reconsider_near(position, edit standings)
  if @partners.get(position) is some(partner) { @reconsider_near(partner, edit standings) }
}

fn stuck_positions(standings: [Standing]) -> List<Size> {
  claim is_rising(result) and every position in result { position < standings.size }
  claim every position, standing in standings { result.has(position) == (standing is :stuck) }

  var stuck = List<Size>()
  for position, standing in standings {
    if standing is :stuck { stuck.push(position) }
  }

  stuck
}

fn changes_between(before: [Code], after: [Code]) -> List<Change> {
  proved require before.size == after.size

  claim lists_changes(result, before, after)

  var changes = List<Change>()
  for position, new_code in after {
    old_code = before[position]
    if new_code != old_code { changes.push(Change { position, old_code, new_code }) }
  }

  changes
}

// A repair leaves no stuck channel with a free code, and from there no pass changes anything.
pub proof fn a_second_repair_changes_nothing(repaired: Directory, passes: Size) {
  require every position in 0..repaired.codes.size {
    every code: Code {
      not repaired.is_free_for(repaired.codes, position, code)
        or not repaired.is_flagged_with_earlier(repaired.codes, position)
    }
  }

  claim repaired.codes_after_passes(passes) == repaired.codes

  if passes == 0 { return }
  a_second_repair_changes_nothing(repaired, passes - 1)

  standings = range_list(0, repaired.codes.size)
    .map(position => if repaired.is_flagged_with_earlier(repaired.codes, position) {
      Standing.stuck
    } else {
      Standing.settled
    })

  // Every channel is settled or stuck, so a pass would skip them all.
  prove every position, standing in standings { repaired.has_standing(position, standing) }

  skipped_turns_change_nothing(repaired, repaired, standings, 0, repaired.codes.size)
}

// Returns the codes that a repair has reached after this many passes.
pub spec fn Directory.codes_after_passes(self, passes: Size) -> [Code] {
  claim result.size == @codes.size

  if passes == 0 {
    @codes
  } else {
    @codes_after_turns(@codes_after_passes(passes - 1), @codes.size)
  }
}

// Returns what a pass has made of `start` once this many channels have had their turns.
pub spec fn Directory.codes_after_turns(self, start: [Code], turns: Size) -> [Code] {
  require turns <= start.size == @codes.size

  claim result.size == @codes.size

  if turns == 0 {
    start
  } else {
    @codes_after_turn(@codes_after_turns(start, turns - 1), turns - 1)
  }
}

pub spec fn Directory.codes_after_turn(self, codes: [Code], position: Size) -> [Code] {
  require position < codes.size == @codes.size

  claim result.size == @codes.size

  if @is_flagged_with_earlier(codes, position)
      and @lowest_free_code(codes, position) is some(code) {
    @recoded(codes, position, code)
  } else {
    codes
  }
}

pub spec fn Directory.lowest_free_code(self, codes: [Code], position: Size) -> Code? {
  opaque

  require position < codes.size == @codes.size

  Code.all.first_where(code => @is_free_for(codes, position, code))
}

// Says whether the changes are just the codes that differ, in rising order of position.
pub spec fn lists_changes(changes: [Change], before: [Code], after: [Code]) -> Bool {
  (every j in 0..changes.size {
    every i in 0..j { changes[i].position < changes[j].position }
  })
    and (every change in changes {
      before.get(change.position) == change.old_code
        and after.get(change.position) == change.new_code
        and change.old_code != change.new_code
    })
    and every position, code in after {
      before.get(position) == code or any change in changes { change.position == position }
    }
}
