import ./plain { share_an_alias }

test "a directory finds the channels that a code would clash with" {
  var directory = Directory.of([:d023, :d025, :d047])
  expect directory.clashing_with(:d047) == [0, 2]
  expect directory.clashing_with(:d244) == [1]
  expect directory.clashing_with(:d754).is_empty()

  directory.add(:d023)
  expect directory.codes == [:d023, :d025, :d047, :d023]
  expect directory.clashing_with(:d047) == [0, 2, 3]
}

test "a lookup agrees with a search of the whole directory" (codes: List<Code>) {
  directory = Directory.of(codes)
  positions = List.filled_by(codes.size, position => position)
  for code in Code.all {
    expect directory.clashing_with(code) == positions.filter(at => share_an_alias(code, codes[at]))
  }
}

fn flagged(codes: [Code]) -> List<(Size, Size)> {
  Directory.of(codes).flagged_pairs().map(pair => (pair.first, pair.second))
}

test flagged {
  []                                  => []
  [:d023]                             => []
  [:d023, :d025]                      => []
  [:d023, :d023]                      => [(0, 1)]
  [:d047, :d025, :d023]               => [(0, 2)]
  [:d023, :d244, :d047, :d025, :d023] => [(0, 2), (0, 4), (1, 3), (2, 4)]
}

fn plain_pairs(codes: [Code]) -> List<(Size, Size)> {
  var pairs = List<(Size, Size)>()
  for first in 0..codes.size {
    for second in first + 1..codes.size {
      if share_an_alias(codes[first], codes[second]) { pairs.push((first, second)) }
    }
  }

  pairs
}

test "the flagged pairs are those found by trying every pair" (codes: List<Code>) {
  expect flagged(codes) == plain_pairs(codes)
}

// With so few codes, most directories have several channels that all clash.
type CrowdedCode = Code where it is :d023 | :d047 | :d025 | :d244 | :d754

test "the same holds in a crowded directory" (codes: List<CrowdedCode>) {
  expect flagged(codes) == plain_pairs(codes)
}

test "with every code used twice, each of the 52 groups has six pairs" {
  codes = Code.all.reversed() + Code.all
  expect flagged(codes).size == 52 * 6
  expect flagged(codes) == plain_pairs(codes)
}
