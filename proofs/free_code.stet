// Lemmas on what taking a free code can do.

part of dcs

// Two channels that are flagged after a free code is taken weren't recoded.
proof fn free_code_leaves_flagged_pairs_alone(
  directory: Directory,
  codes: [Code],
  position: Size,
  code: Code,
  one: Size,
  other: Size,
) {
  require position < codes.size == directory.codes.size

  spec after = directory.recoded(codes, position, code)

  claim if directory.is_free_for(codes, position, code)
      and directory.are_flagged(after, one, other) {
    after[one] == codes[one] and after[other] == codes[other]
  }
}
