test "a directory finds the channels that a code would clash with" {
  var directory = Directory.of([:d023, :d025, :d047])
  expect directory.clashing_with(:d047) == [0, 2]
  expect directory.clashing_with(:d244) == [1]
  expect directory.clashing_with(:d754).is_empty()

  directory.add(:d023)
  expect directory.codes == [:d023, :d025, :d047, :d023]
  expect directory.clashing_with(:d047) == [0, 2, 3]
}

// The plain version of the rule, from the spec's words.
fn share_an_alias(a: Code, b: Code) -> Bool {
  a.aliases().codes().any(code => b.aliases().has(code))
}

test "a lookup agrees with a search of the whole directory" (codes: List<Code>) {
  directory = Directory.of(codes)
  positions = List.filled_by(codes.size, position => position)
  for code in Code.all {
    expect directory.clashing_with(code) == positions.filter(at => share_an_alias(code, codes[at]))
  }
}
