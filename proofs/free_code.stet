// Lemmas on what taking a free code can do.

part of dcs

// Two channels that clash after a free code is taken weren't recoded, since those are left clear.
proof fn free_code_leaves_clashes_alone(
  directory: Directory,
  codes: [Code],
  position: Size,
  code: Code,
  one: Size,
  other: Size,
) {
  require position < codes.size == directory.codes.size

  spec after = directory.recoded(codes, position, code)

  claim if directory.is_suitable(codes, position, code)
      and directory.would_clash(after, one, other) {
    after[one] == codes[one] and after[other] == codes[other]
  }

  being_neighbors_is_symmetric(directory.site(one), directory.site(other))
}
