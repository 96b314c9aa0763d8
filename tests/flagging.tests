// Flagged pairs, and lookups for a proposed channel.
import dcs { Code, Directory, Site }
import random
import ./helpers {
  CrowdedCode, directory_of, four_channels, on, pairs_of, usual_site, without_sites,
}
import ./plain { Channel, share_an_alias }

test "channels with no sites are flagged when their codes clash" {
  expect pairs_of(Directory.of([])).is_empty()
  expect pairs_of(Directory.of([:d023])).is_empty()
  expect pairs_of(Directory.of([:d023, :d025])).is_empty()
  expect pairs_of(Directory.of([:d023, :d023])) == [(0, 1)]
  expect pairs_of(Directory.of([:d047, :d025, :d023])) == [(0, 2)]
  expect pairs_of(Directory.of([:d023, :d244, :d047, :d025, :d023]))
    == [(0, 2), (0, 4), (1, 3), (2, 4)]
}

test "the flagged pairs are those found by trying every pair" (codes: List<Code>) {
  expect pairs_of(Directory.of(codes)) == plain.flagged_pairs(without_sites(codes))
}

test "the same holds in a crowded directory" (codes: List<CrowdedCode>) {
  expect pairs_of(Directory.of(codes)) == plain.flagged_pairs(without_sites(codes))
}

test "with every code used twice, each of the 52 groups has six pairs" {
  codes = Code.all.reversed() + Code.all
  expect pairs_of(Directory.of(codes)).size == 52 * 6
  expect pairs_of(Directory.of(codes)) == plain.flagged_pairs(without_sites(codes))
}

test "only neighbors are flagged" { expect pairs_of(four_channels()) == [(0, 1), (1, 2)] }

fn are_flagged(a: Site, b: Site) -> Bool {
  pairs_of(directory_of([Channel { code: :d023, site: a }, Channel { code: :d023, site: b }]))
    == [(0, 1)]
}

test "bands have to overlap, and not just touch" {
  expect not are_flagged(usual_site(), usual_site(frequency: 146_952_500))
  expect are_flagged(usual_site(), usual_site(frequency: 146_952_499))
  expect are_flagged(usual_site(), usual_site(frequency: 146_952_500, width: 25_000))
}

test "reaches meet across the date line" {
  reach = each(23_000, 22_000)
  east = usual_site(latitude: 0, longitude: 179_800_000, reach: reach)
  west = usual_site(latitude: 0, longitude: -179_800_000, reach: reach)
  expect are_flagged(east, west) == (reach == 23_000)
}

test "a degree of longitude is shorter in the north" {
  latitude = each(60_000_000, 0)
  west = usual_site(latitude: latitude, longitude: 10_000_000)
  east = usual_site(latitude: latitude, longitude: 11_500_000)
  expect are_flagged(west, east) == (latitude == 60_000_000)
}

test "a channel with no site is everyone's neighbor" {
  var directory = four_channels()
  directory.add(:d047)
  expect pairs_of(directory) == [(0, 1), (0, 4), (1, 2), (1, 4), (2, 4), (3, 4)]
}

test "partners are never flagged with each other, whatever their sites and their code" {
  site: Site? = each(usual_site(), none)
  var directory = directory_of([on(146_940, :d023), Channel { code: :d023, site }])
  directory.link(0, 1)
  expect directory.free_codes_for(each(0, 1)).size() == 104

  directory.recode(0, :d114)
  expect pairs_of(directory).is_empty()
}

// The channels fall in many parts of the index, with very different widths and reaches.
test "channels of every size are found, around a pole, the date line or anywhere else" {
  north = each(-90_000_000, -10_000_000, 35_000_000, 70_000_000)
  east = each(-10_000_000, 170_000_000)
  var rng = random.new(north + east)
  channels = List.filled_by(200, _ => {
    site = usual_site(
      frequency: 1 + rng.below(1 << rng.between(1, 21)),
      width: 1 + rng.below(1_000_000 >> rng.below(20)),
      latitude: north + rng.below(20_000_000),
      longitude: (east + 180_000_000 + rng.below(20_000_000)) % 360_000_000 - 180_000_000,
      reach: 1 + rng.below(1_000_000 >> rng.below(4)),
    )

    Channel { code: :d023, site: if rng.chance(0.02) { none } else { site } }
  })

  expect pairs_of(directory_of(channels)) == plain.flagged_pairs(channels)
}

test "a directory finds the channels that a code would clash with" {
  var directory = Directory.of([:d023, :d025, :d047])
  expect directory.clashing_with(:d047) == [0, 2]
  expect directory.clashing_with(:d244) == [1]
  expect directory.clashing_with(:d754).is_empty()

  directory.add(:d023)
  expect directory.codes == [:d023, :d025, :d047, :d023]
  expect directory.clashing_with(:d047) == [0, 2, 3]
}

test "a lookup agrees with a search of the whole directory" (codes: List<Code>) {
  directory = Directory.of(codes)
  positions = List.filled_by(codes.size, position => position)
  for code in Code.all {
    expect directory.clashing_with(code) == positions.filter(at => share_an_alias(code, codes[at]))
  }
}

test "a lookup at a site finds its neighbors, and one by code alone finds all" {
  directory = four_channels()
  expect directory.clashing_at(:d047, usual_site()) == [0, 1]
  expect directory.clashing_at(:d047, none) == [0, 1, 2, 3]
  expect directory.clashing_with(:d047) == [0, 1, 2, 3]
}

// The index rebuilds parts of itself as it grows, so this looks after every step.
test "a lookup finds its neighbors however many channels have been added, at any range" {
  reach = each(20, 2000, 200_000)
  var rng = random.new(reach), directory = Directory(), channels = List<Channel>()
  for _ in 0..600 {
    site = usual_site(
      frequency: 146_940_000 + 12_500 * rng.below(2),
      latitude: rng.below(200 * reach),
      longitude: rng.below(200 * reach),
      reach: reach,
    )
    expect directory.clashing_at(:d023, site)
      == plain.flagged_with(channels, Channel { code: :d023, site })

    channel = Channel { code: :d023, site: if rng.chance(0.1) { none } else { site } }
    directory.add_at(channel.code, channel.site)
    channels.push(channel)
  }
}
