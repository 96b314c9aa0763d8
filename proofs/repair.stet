// Lemmas that follow a repair from one channel's turn to the next.

part of dcs

// What the directory says in a channel's turn is what `had_its_turn` works out afterward.
proof fn turn_is_recorded(before: Directory, now: Directory, after: [Code], position: Size) {
  require position < after.size == before.codes.size
    and now.codes.size == after.size
    and now.has_sites_of(before)
  require every other, code in now.codes {
    code == if other < position { after[other] } else { before.codes[other] }
  }

  claim every code: Code {
    every other in 0..after.size {
      would_clash_in_turn(before, after, position, code, other)
        == now.would_flag(code, now.site(position), other)
    }
  }

  claim every code: Code {
    was_free(before, after, position, code) == now.is_free(code, now.site(position), position)
  }
}

// A later channel's code has no bearing on an earlier one's turn.
proof fn turn_is_settled(
  before: Directory,
  codes: [Code],
  after: [Code],
  position: Size,
  is_stuck: Bool,
) {
  require position < after.size == before.codes.size and codes.size == after.size
  require every other in 0..=position { codes[other] == after[other] }

  claim had_its_turn(before, after, position, is_stuck)
    == had_its_turn(before, codes, position, is_stuck)

  prove every code: Code {
    was_free(before, after, position, code) == was_free(before, codes, position, code)
  }
}

proof fn flagged_pair_was_left_alone(
  before: Directory,
  after: Directory,
  stuck: [Size],
  pair: Pair,
) {
  require after.codes.size == before.codes.size and after.has_sites_of(before)
  require every position in 0..after.codes.size {
    had_its_turn(before, after.codes, position, stuck.has(position))
  }

  claim if after.flags(pair) {
    before.flags(pair)
      and stuck.has(pair.second)
      and after.codes[pair.first] == before.codes[pair.first]
      and after.codes[pair.second] == before.codes[pair.second]
  }

  if not after.flags(pair) { return }
  first = pair.first
  second = pair.second
  being_neighbors_is_symmetric(before.site(first), before.site(second))

  // The later channel's code wasn't free, so it kept it and was stuck.
  prove would_clash_in_turn(before, after.codes, second, after.codes[second], first)
  prove had_its_turn(before, after.codes, second, stuck.has(second))

  // So that code was already there in the earlier channel's turn, whose own code wasn't free
  // either.
  prove would_clash_in_turn(before, after.codes, first, after.codes[first], second)
}
