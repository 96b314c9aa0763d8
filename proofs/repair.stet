// Lemmas that follow a repair from one channel's turn to the next.

part of dcs

proof fn lowest_free_code_is_lowest(directory: Directory, codes: [Code], position: Size) {
  require position < codes.size == directory.codes.size

  about directory.lowest_free_code(codes, position)

  claim if directory.lowest_free_code(codes, position) is some(lowest) {
    directory.is_free_for(codes, position, lowest) and every code: Code {
      if directory.is_free_for(codes, position, code) {
        lowest == code or lowest.number < code.number
      }
    }
  } else {
    every code: Code { not directory.is_free_for(codes, position, code) }
  }

  codes_are_in_order()
}

// Says whether the two directories differ in nothing but their codes.
spec fn Directory.has_channels_of(self, other: Directory) -> Bool {
  @codes.size == other.codes.size and @has_sites_of(other) and @has_links_of(other)
}

// The next three lemmas are one idea, for a channel, a turn and a run of turns. What a directory
// says of some codes depends on its sites and links, and not on the codes that it has. So a claim
// can go on describing a repair by the directory that it began with.
proof fn same_channels_give_same_flags_and_free_codes(
  before: Directory,
  now: Directory,
  codes: [Code],
  position: Size,
) {
  require now.has_channels_of(before) and position < codes.size == before.codes.size

  claim now.is_flagged_with_earlier(codes, position)
    == before.is_flagged_with_earlier(codes, position)
  claim every code: Code {
    now.is_free_for(codes, position, code) == before.is_free_for(codes, position, code)
  }
}

proof fn same_channels_give_same_turn(
  before: Directory,
  now: Directory,
  codes: [Code],
  position: Size,
) {
  require now.has_channels_of(before) and position < codes.size == before.codes.size

  claim now.codes_after_turn(codes, position) == before.codes_after_turn(codes, position)

  same_channels_give_same_flags_and_free_codes(before, now, codes, position)
}

proof fn same_channels_give_same_turns(
  before: Directory,
  now: Directory,
  start: [Code],
  turns: Size,
) {
  require now.has_channels_of(before) and turns <= start.size == before.codes.size

  claim now.codes_after_turns(start, turns) == before.codes_after_turns(start, turns)

  if turns == 0 { return }
  same_channels_give_same_turns(before, now, start, turns - 1)
  same_channels_give_same_turn(before, now, before.codes_after_turns(start, turns - 1), turns - 1)
}

proof fn skipped_turns_change_nothing(
  before: Directory,
  now: Directory,
  standings: [Standing],
  start: Size,
  end: Size,
) {
  require now.has_channels_of(before)
    and now.has_standings(standings)
    and start <= end <= standings.size
  require now.codes == before.codes_after_turns(before.codes, start)
  require every skipped in start..end { standings[skipped] is not :due }

  claim now.codes == before.codes_after_turns(before.codes, end)

  if end == start { return }
  skipped_turns_change_nothing(before, now, standings, start, end - 1)
  same_channels_give_same_turn(before, now, now.codes, end - 1)
}

// After a channel takes a free code, it's settled, and so is any other that was. One that was stuck
// still is, unless the change was near it.
proof fn standing_is_kept(
  before: Directory,
  now: Directory,
  changed: Size,
  code: Code,
  position: Size,
  standing: Standing,
) {
  require now.has_channels_of(before) and changed < now.codes.size and position < now.codes.size
  require before.is_free_for(before.codes, changed, code)
  require now.codes == before.recoded(before.codes, changed, code)
  require before.has_standing(position, standing) or (position == changed and standing is :settled)
  require if standing is :stuck {
    not now.is_near_channel_or_partner(changed, position)
      and not now.is_near_channel_or_partner(now.partner(changed) else changed, position)
  }

  claim now.has_standing(position, standing)

  same_channels_give_same_flags_and_free_codes(before, now, now.codes, position)
  if standing is :settled {
    prove every other in 0..position { not before.are_flagged(now.codes, position, other) } by {
      free_code_leaves_flagged_pairs_alone(before, before.codes, changed, code, position, other)
    }
  } else if standing is :stuck {
    partner = before.partner(position) else position
    prove every other in 0..now.codes.size {
      if now.codes[other] != before.codes[other] {
        not are_neighbors(before.site(position), before.site(other))
          and not are_neighbors(before.site(partner), before.site(other))
      }
    } by {
      being_neighbors_is_symmetric(before.site(position), before.site(other))
      being_neighbors_is_symmetric(before.site(partner), before.site(other))
    }

    far_changes_have_no_bearing(before, before.codes, now.codes, position)
  }
}

proof fn far_changes_have_no_bearing(
  directory: Directory,
  codes: [Code],
  after: [Code],
  position: Size,
) {
  require position < codes.size == directory.codes.size and after.size == codes.size
  require every other in 0..codes.size {
    if after[other] != codes[other] {
      not are_neighbors(directory.site(position), directory.site(other))
        and not are_neighbors(
          directory.site(directory.partner(position) else position),
          directory.site(other),
        )
    }
  }

  claim directory.is_flagged_with_earlier(after, position)
    == directory.is_flagged_with_earlier(codes, position)
  claim every code: Code {
    directory.is_free_for(after, position, code) == directory.is_free_for(codes, position, code)
  }

  prove after[position] == codes[position]
}

// Two channels that are flagged after a repair have the codes that they began with.
proof fn repair_leaves_flagged_pairs_alone(
  before: Directory,
  now: Directory,
  one: Size,
  other: Size,
) {
  require now.has_channels_of(before)
  require any passes in 0..=now.codes.size { now.codes == before.codes_after_passes(passes) }

  claim if now.are_flagged(now.codes, one, other) {
    before.are_flagged(before.codes, one, other)
      and now.codes[one] == before.codes[one]
      and now.codes[other] == before.codes[other]
  }

  prove every passes in 0..=now.codes.size {
    if now.codes == before.codes_after_passes(passes)
        and before.are_flagged(now.codes, one, other) {
      now.codes[one] == before.codes[one] and now.codes[other] == before.codes[other]
    }
  } by {
    passes_leave_flagged_pairs_alone(before, passes, one, other)
  }
}

// Two channels that are flagged after some passes have the codes that they began with.
proof fn passes_leave_flagged_pairs_alone(
  directory: Directory,
  passes: Size,
  one: Size,
  other: Size,
) {
  spec after = directory.codes_after_passes(passes)

  claim if directory.are_flagged(after, one, other) {
    after[one] == directory.codes[one] and after[other] == directory.codes[other]
  }

  if passes == 0 { return }
  passes_leave_flagged_pairs_alone(directory, passes - 1, one, other)
  turns_leave_flagged_pairs_alone(
    directory,
    directory.codes_after_passes(passes - 1),
    after.size,
    one,
    other,
  )
}

proof fn turns_leave_flagged_pairs_alone(
  directory: Directory,
  start: [Code],
  turns: Size,
  one: Size,
  other: Size,
) {
  require turns <= start.size == directory.codes.size

  spec after = directory.codes_after_turns(start, turns)

  claim if directory.are_flagged(after, one, other) {
    after[one] == start[one] and after[other] == start[other]
  }

  if turns == 0 { return }
  position = turns - 1
  codes = directory.codes_after_turns(start, position)
  turns_leave_flagged_pairs_alone(directory, start, position, one, other)
  if directory.lowest_free_code(codes, position) is some(code) {
    free_code_leaves_flagged_pairs_alone(directory, codes, position, code, one, other)
  }
}
