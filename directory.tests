import ./tests/helpers { CrowdedCode, pairs_of, without_sites }
import ./tests/plain { share_an_alias }

test "a directory finds the channels that a code would clash with" {
  var directory = Directory.of([:d023, :d025, :d047])
  expect directory.clashing_with(:d047) == [0, 2]
  expect directory.clashing_with(:d244) == [1]
  expect directory.clashing_with(:d754).is_empty()

  directory.add(:d023)
  expect directory.codes == [:d023, :d025, :d047, :d023]
  expect directory.clashing_with(:d047) == [0, 2, 3]
}

test "a lookup agrees with a search of the whole directory" (codes: List<Code>) {
  directory = Directory.of(codes)
  positions = List.filled_by(codes.size, position => position)
  for code in Code.all {
    expect directory.clashing_with(code) == positions.filter(at => share_an_alias(code, codes[at]))
  }
}

test "channels with no sites are flagged when their codes clash" {
  expect pairs_of(Directory.of([])).is_empty()
  expect pairs_of(Directory.of([:d023])).is_empty()
  expect pairs_of(Directory.of([:d023, :d025])).is_empty()
  expect pairs_of(Directory.of([:d023, :d023])) == [(0, 1)]
  expect pairs_of(Directory.of([:d047, :d025, :d023])) == [(0, 2)]
  expect pairs_of(Directory.of([:d023, :d244, :d047, :d025, :d023]))
    == [(0, 2), (0, 4), (1, 3), (2, 4)]
}

test "the flagged pairs are those found by trying every pair" (codes: List<Code>) {
  expect pairs_of(Directory.of(codes)) == plain.flagged_pairs(without_sites(codes))
}

test "the same holds in a crowded directory" (codes: List<CrowdedCode>) {
  expect pairs_of(Directory.of(codes)) == plain.flagged_pairs(without_sites(codes))
}

test "with every code used twice, each of the 52 groups has six pairs" {
  codes = Code.all.reversed() + Code.all
  expect pairs_of(Directory.of(codes)).size == 52 * 6
  expect pairs_of(Directory.of(codes)) == plain.flagged_pairs(without_sites(codes))
}
