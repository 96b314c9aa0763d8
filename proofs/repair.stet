// Lemmas that follow a repair from one channel's turn to the next.

part of dcs

proof fn lowest_suitable_is_lowest(directory: Directory, codes: [Code], position: Size) {
  require position < codes.size == directory.codes.size

  claim if directory.lowest_suitable(codes, position) is some(lowest) {
    directory.is_suitable(codes, position, lowest) and every code: Code {
      if directory.is_suitable(codes, position, code) {
        lowest == code or lowest.number < code.number
      }
    }
  } else {
    every code: Code { not directory.is_suitable(codes, position, code) }
  }

  codes_are_in_order()
}

// What the directory says in a channel's turn is what `codes_after_turns` works out.
proof fn turn_is_followed(before: Directory, now: Directory, position: Size) {
  require position < now.codes.size == before.codes.size
  require now.has_sites_of(before) and now.has_links_of(before)

  claim now.clashes_with_earlier(now.codes, position)
    == before.clashes_with_earlier(now.codes, position)
  claim if before.lowest_suitable(now.codes, position) is some(lowest) {
    now.is_suitable(now.codes, position, lowest) and every code: Code {
      if now.is_suitable(now.codes, position, code) {
        lowest == code or lowest.number < code.number
      }
    }
  } else {
    every code: Code { not now.is_suitable(now.codes, position, code) }
  }

  prove every code: Code {
    now.is_suitable(now.codes, position, code) == before.is_suitable(now.codes, position, code)
  }

  lowest_suitable_is_lowest(before, now.codes, position)
}

// With no links, only a channel's own turn can change its code.
proof fn turns_without_links(before: Directory, turns: Size) {
  require turns <= before.codes.size

  spec after = before.codes_after_turns(turns)

  claim if before.has_no_links() {
    (every later in turns..after.size { after[later] == before.codes[later] })
      and every done in 0..turns {
        had_its_turn(before, after, done, before.is_stuck_in_turn(done))
          and if before.is_stuck_in_turn(done) { after[done] == before.codes[done] }
      }
  }

  if turns == 0 or not before.has_no_links() { return }
  position = turns - 1
  codes = before.codes_after_turns(position)
  turns_without_links(before, position)
  turn_is_recorded(before, codes, after, position)
  lowest_suitable_is_lowest(before, codes, position)
  prove every done in 0..position {
    had_its_turn(before, after, done, before.is_stuck_in_turn(done))
  } by {
    turn_is_settled(before, codes, after, done, before.is_stuck_in_turn(done))
  }
}

// What the codes say in a channel's turn is what `had_its_turn` works out afterward.
proof fn turn_is_recorded(before: Directory, codes: [Code], after: [Code], position: Size) {
  require position < after.size == before.codes.size and codes.size == after.size
  require before.partner(position) is none
  require every other, code in codes {
    code == if other < position { after[other] } else { before.codes[other] }
  }

  claim before.clashes_with_earlier(codes, position) == any other in 0..position {
    would_clash_in_turn(before, after, position, before.codes[position], other)
  }

  claim every code: Code {
    was_free(before, after, position, code) == before.is_suitable(codes, position, code)
  }
}

// A later channel's code has no bearing on an earlier one's turn.
proof fn turn_is_settled(
  before: Directory,
  codes: [Code],
  after: [Code],
  position: Size,
  is_stuck: Bool,
) {
  require position < after.size == before.codes.size and codes.size == after.size
  require every other in 0..=position { codes[other] == after[other] }

  claim had_its_turn(before, after, position, is_stuck)
    == had_its_turn(before, codes, position, is_stuck)

  prove every code: Code {
    was_free(before, after, position, code) == was_free(before, codes, position, code)
  }
}

// Two channels that clash after some turns have the codes that they began with. If the later one
// has had its turn, it was stuck.
proof fn flagged_pair_was_left_alone(before: Directory, turns: Size, first: Size, second: Size) {
  require turns <= before.codes.size

  spec after = before.codes_after_turns(turns)

  claim if first < second and before.would_clash(after, first, second) {
    after[first] == before.codes[first]
      and after[second] == before.codes[second]
      and if second < turns { before.is_stuck_in_turn(second) }
  }

  if turns == 0 or first >= second or not before.would_clash(after, first, second) { return }
  position = turns - 1
  codes = before.codes_after_turns(position)
  flagged_pair_was_left_alone(before, position, first, second)
  being_neighbors_is_symmetric(before.site(first), before.site(second))
  lowest_suitable_is_lowest(before, codes, position)

  // This turn changed neither of them, since it leaves those that it changes flagged with none.
  prove before.would_clash(after, second, first)
  prove after[first] == codes[first] and after[second] == codes[second]
}
