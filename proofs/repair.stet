// Lemmas that follow a repair from one channel's turn to the next.

part of dcs

proof fn lowest_suitable_is_lowest(directory: Directory, codes: [Code], position: Size) {
  require position < codes.size == directory.codes.size

  claim if directory.lowest_suitable(codes, position) is some(lowest) {
    directory.is_suitable(codes, position, lowest) and every code: Code {
      if directory.is_suitable(codes, position, code) {
        lowest == code or lowest.number < code.number
      }
    }
  } else {
    every code: Code { not directory.is_suitable(codes, position, code) }
  }

  codes_are_in_order()
}

// What the directory says in a channel's turn is what `codes_after_turns` works out.
proof fn turn_is_followed(before: Directory, now: Directory, position: Size) {
  require position < now.codes.size == before.codes.size
  require now.has_sites_of(before) and now.has_links_of(before)

  claim now.clashes_with_earlier(now.codes, position)
    == before.clashes_with_earlier(now.codes, position)
  claim if before.lowest_suitable(now.codes, position) is some(lowest) {
    now.is_suitable(now.codes, position, lowest) and every code: Code {
      if now.is_suitable(now.codes, position, code) {
        lowest == code or lowest.number < code.number
      }
    }
  } else {
    every code: Code { not now.is_suitable(now.codes, position, code) }
  }

  prove every code: Code {
    now.is_suitable(now.codes, position, code) == before.is_suitable(now.codes, position, code)
  }

  lowest_suitable_is_lowest(before, now.codes, position)
}

// Two channels that clash after a free code is taken weren't recoded, since those are left clear.
proof fn free_code_leaves_clashes_alone(
  directory: Directory,
  codes: [Code],
  position: Size,
  code: Code,
  one: Size,
  other: Size,
) {
  require position < codes.size == directory.codes.size

  spec after = directory.recoded(codes, position, code)

  claim if directory.is_suitable(codes, position, code)
      and directory.would_clash(after, one, other) {
    after[one] == codes[one] and after[other] == codes[other]
  }

  being_neighbors_is_symmetric(directory.site(one), directory.site(other))
  prove directory.would_clash(after, one, other) == directory.would_clash(after, other, one)
}
