// Directories whose channels have sites, from outside the package.
import dcs { Code, CodeSet, Directory, LinkError, NoSuchChannel, Repair, Site, SiteError }
import random
import ./helpers { CrowdedCode, change, directory_of, low_codes, on, pairs_of, usual_site }
import ./plain { Channel }

fn four_channels() -> Directory {
  var directory = Directory()
  directory.add_at(:d023, usual_site())
  directory.add_at(:d047, usual_site(latitude: 40_500_000))
  directory.add_at(:d023, usual_site(latitude: 41_300_000))
  directory.add_at(:d023, usual_site(frequency: 147_000_000))
  directory
}

test "a caller makes a site, or learns which number is wrong" {
  site = Site(146_940_000, 12_500, -90_000_000, -180_000_000, 50_000)
  expect (site.frequency, site.width, site.reach) == (146_940_000, 12_500, 50_000)
  expect (site.latitude, site.longitude) == (-90_000_000, -180_000_000)
  expect Site(146_940_000, 12_500, 90_000_001, 0, 50_000) fails SiteError.latitude
}

test "only neighbors are flagged" { expect pairs_of(four_channels()) == [(0, 1), (1, 2)] }

fn are_flagged(a: Site, b: Site) -> Bool {
  pairs_of(directory_of([Channel { code: :d023, site: a }, Channel { code: :d023, site: b }]))
    == [(0, 1)]
}

test "bands have to overlap, and not just touch" {
  expect not are_flagged(usual_site(), usual_site(frequency: 146_952_500))
  expect are_flagged(usual_site(), usual_site(frequency: 146_952_499))
  expect are_flagged(usual_site(), usual_site(frequency: 146_952_500, width: 25_000))
}

test "reaches meet across the date line" {
  reach = each(23_000, 22_000)
  east = usual_site(latitude: 0, longitude: 179_800_000, reach: reach)
  west = usual_site(latitude: 0, longitude: -179_800_000, reach: reach)
  expect are_flagged(east, west) == (reach == 23_000)
}

test "a degree of longitude is shorter in the north" {
  latitude = each(60_000_000, 0)
  west = usual_site(latitude: latitude, longitude: 10_000_000)
  east = usual_site(latitude: latitude, longitude: 11_500_000)
  expect are_flagged(west, east) == (latitude == 60_000_000)
}

test "a channel with no site is everyone's neighbor" {
  var directory = four_channels()
  directory.add(:d047)
  expect pairs_of(directory) == [(0, 1), (0, 4), (1, 2), (1, 4), (2, 4), (3, 4)]
}

test "a lookup at a site finds its neighbors, and one by code alone finds all" {
  directory = four_channels()
  expect directory.clashing_at(:d047, usual_site()) == [0, 1]
  expect directory.clashing_at(:d047, none) == [0, 1, 2, 3]
  expect directory.clashing_with(:d047) == [0, 1, 2, 3]
}

test "a site reads back, and a position that doesn't exist is refused" {
  var directory = Directory.of([:d023])
  directory.add_at(:d025, usual_site())
  directory.add(:d026)
  expect directory.site_of(1) == usual_site()
  expect directory.site_of(each(0, 2)) is none

  position = each(3, -1, Int.min_value(), Int.max_value())
  expect directory.site_of(position) fails NoSuchChannel { position }
  expect "{NoSuchChannel { position }}" == "there's no channel {position}"
}

test "the free codes are those that no neighbor has or aliases" {
  directory = four_channels()
  expect directory.free_codes_at(usual_site()) == CodeSet.of([:d023, :d047]).complement()
  expect directory.free_codes_for(3).size() == 104
}

test "a channel doesn't count against itself, but another with its code does" {
  site: Site? = each(none, usual_site())
  directory = directory_of([Code.d023, :d025, :d025].map(code => Channel { code, site }))
  expect directory.free_codes_for(0).complement().codes() == [:d025, :d244]
  expect directory.free_codes_for(1).complement().codes() == [:d023, :d025, :d047, :d244]
  expect directory.free_codes_at(none).complement().codes() == [:d023, :d025, :d047, :d244]
}

test "a position that doesn't exist has no free codes to ask for" {
  position = each(4, -1, Int.min_value(), Int.max_value())
  expect four_channels().free_codes_for(position) fails NoSuchChannel { position }
}

test "a recoded channel keeps its position and site, and later answers use its new code" {
  var directory = four_channels()
  directory.recode(1, :d025)
  expect pairs_of(directory).is_empty()

  directory.recode(2, :d244)
  expect pairs_of(directory) == [(1, 2)]
  expect directory.codes == [:d023, :d025, :d244, :d023]
  expect directory.clashing_with(:d047) == [0, 3]
  expect directory.clashing_with(:d025) == [1, 2]
  expect directory.site_of(2) == usual_site(latitude: 41_300_000)
}

test "recoding a position that doesn't exist is refused, and changes nothing" {
  var directory = four_channels()
  position = each(4, -1, Int.min_value(), Int.max_value())
  expect directory.recode(position, :d025) fails NoSuchChannel { position }
  expect directory.codes == four_channels().codes
  expect directory.clashing_with(:d023) == [0, 1, 2, 3]
  expect directory.clashing_with(:d025).is_empty()
}

test "a repair recodes the later channel of a pair, which can clear other pairs too" {
  var directory = four_channels()
  expect directory.repair() == Repair { changes: [change(1, :d047, :d025)], stuck: [] }
  expect pairs_of(directory).is_empty()

  directory.recode(2, :d244)
  expect pairs_of(directory) == [(1, 2)]
}

test "a repair doesn't take a later neighbor's code" {
  var directory = Directory.of([:d023, :d023, :d025])
  expect directory.repair() == Repair { changes: [change(1, :d023, :d026)], stuck: [] }
}

test "the 53rd channel at one site is stuck" {
  site: Site? = each(usual_site(), none)
  var directory = directory_of(List.filled(53, Channel { code: :d023, site }))
  repair = directory.repair()
  expect repair.changes.map(changed => changed.position) == List.filled_by(51, at => at + 1)
  expect repair.changes[..3].map(changed => changed.new_code) == [:d025, :d026, :d031]
  expect repair.stuck == [52]
  expect pairs_of(directory) == [(0, 52)]
  expect directory.repair() == Repair { changes: [], stuck: [52] }
}

test "a repair comes back to a channel when a later turn frees a code for it" {
  var directory = directory_of(
    [
      on(146_940, :d023),
      on(146_940, :d025, latitude: 39_200_000),
      on(146_940, :d023, latitude: 40_500_000),
    ]
      + low_codes[2..].map(code => on(146_940, code, latitude: 41_300_000))
      + [on(146_940, :d025)]
  )
  changes = [change(2, :d023, :d025), change(53, :d025, :d026)]
  expect directory.repair() == Repair { changes, stuck: [] }
  expect pairs_of(directory).is_empty()
}

test "an empty directory needs no repair" {
  var directory = Directory()
  expect directory.repair() == Repair { changes: [], stuck: [] }
}

// Generated steps never use up all 52 pairs of codes, so this draws a crowd in which some are
// stuck.
test "a crowded repair agrees with the plain one, and does no harm" {
  var rng = random.new(each(0..4))
  var channels = List.filled_by(200, _ => {
    site = usual_site(
      frequency: 146_940_000 + rng.below(20_000),
      latitude: 40_000_000 + rng.below(20) * 100_000,
    )
    Channel { code: Code.all[rng.below(20)], site: if rng.chance(0.1) { none } else { site } }
  })

  var directory = directory_of(channels)
  before = Set.of(pairs_of(directory))
  repair = directory.repair()
  expect repair == plain.repair(edit channels)
  expect directory.codes == channels.map(channel => channel.code)
  expect not repair.stuck.is_empty() and not repair.changes.is_empty()

  for (first, second) in pairs_of(directory) {
    expect before.has((first, second)) and repair.stuck.has(second)
    expect repair.changes.all(changed => changed.position != first and changed.position != second)
  }
}

// The channels fall in many parts of the index, with very different widths and reaches.
test "channels of every size are found, around a pole, the date line or anywhere else" {
  north = each(-90_000_000, -10_000_000, 35_000_000, 70_000_000)
  east = each(-10_000_000, 170_000_000)
  var rng = random.new(north + east)
  channels = List.filled_by(200, _ => {
    site = usual_site(
      frequency: 1 + rng.below(1 << rng.between(1, 21)),
      width: 1 + rng.below(1_000_000 >> rng.below(20)),
      latitude: north + rng.below(20_000_000),
      longitude: (east + 180_000_000 + rng.below(20_000_000)) % 360_000_000 - 180_000_000,
      reach: 1 + rng.below(1_000_000 >> rng.below(4)),
    )

    Channel { code: :d023, site: if rng.chance(0.02) { none } else { site } }
  })

  expect pairs_of(directory_of(channels)) == plain.flagged_pairs(channels)
}

// The index rebuilds parts of itself as it grows, so this looks after every step.
test "a lookup finds its neighbors however many channels have been added, at any range" {
  reach = each(20, 2000, 200_000)
  var rng = random.new(reach), directory = Directory(), channels = List<Channel>()
  for _ in 0..600 {
    site = usual_site(
      frequency: 146_940_000 + 12_500 * rng.below(2),
      latitude: rng.below(200 * reach),
      longitude: rng.below(200 * reach),
      reach: reach,
    )
    expect directory.clashing_at(:d023, site)
      == plain.flagged_with(channels, Channel { code: :d023, site })

    channel = Channel { code: :d023, site: if rng.chance(0.1) { none } else { site } }
    directory.add_at(channel.code, channel.site)
    channels.push(channel)
  }
}

// There are few of each choice, so that channels often meet. No distance is near a sum of reaches.
table Band | frequency: Int | width: Int {
  usual    | 146_940_000    | 12_500
  touching | 146_952_500    | 12_500
  between  | 146_946_000    | 1
  wide     | 147_445_000    | 1_000_000
}

table Place | latitude: Int | reach: Int {
  home      | 40_000_000    | 50_000
  near      | 40_500_000    | 50_000
  beyond    | 41_300_000    | 50_000
  strong    | 49_500_000    | 1_000_000
}

type Spot = nowhere | at(Band, Place)

fn Spot.site(self) -> Site? {
  :at(band, place) = self else return none
  usual_site(band.frequency, band.width, place.latitude, reach: place.reach)
}

type Step =
  | add(CrowdedCode, Spot)
  | look_up(CrowdedCode, Spot)
  | recode(u8, CrowdedCode)
  | add_partner(u8, Spot)
  | repair

type Steps = List<Step> where it.size <= 64

test "a directory agrees with a plain list of channels" (steps: Steps) {
  var directory = Directory(), channels = List<Channel>()
  for step in steps {
    match step {
      :add(code, spot) => {
        directory.add_at(code, spot.site())
        channels.push(Channel { code, site: spot.site() })
      }

      :recode(choice, code) => {
        position = Int(choice) % (channels.size + 1)
        if position < channels.size {
          directory.recode(position, code)
          plain.recode(edit channels, position, code)
        } else {
          expect directory.recode(position, code) fails NoSuchChannel { position }
        }
      }

      // The new channel has the code of an earlier one, so that a link is often allowed.
      :add_partner(choice, spot) => {
        if channels.is_empty() { continue }
        earlier = Int(choice) % channels.size
        later = channels.size
        directory.add_at(channels[earlier].code, spot.site())
        channels.push(Channel { code: channels[earlier].code, site: spot.site() })
        if channels[earlier].partner is none {
          directory.link(later, earlier)
          plain.link(edit channels, later, earlier)
        } else {
          expect directory.link(later, earlier) fails LinkError.has_partner(earlier)
        }
      }

      :repair => expect directory.repair() == plain.repair(edit channels)
      :look_up(code, spot) => {
        expect directory.clashing_at(code, spot.site())
          == plain.flagged_with(channels, Channel { code, site: spot.site() })
        expect directory.clashing_with(code) == plain.flagged_with(channels, Channel { code })
        expect directory.free_codes_at(spot.site()).codes()
          == plain.free_codes_at(channels, spot.site())
      }
    }
  }

  expect pairs_of(directory) == plain.flagged_pairs(channels)
  expect directory.codes == channels.map(channel => channel.code)
  for position, channel in channels {
    expect directory.site_of(position) == channel.site
    expect directory.partner_of(position) == channel.partner
    expect directory.free_codes_for(position).codes() == plain.free_codes_for(channels, position)
  }
}
