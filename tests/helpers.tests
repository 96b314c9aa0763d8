// The ways that the tests write sites, channels, directories and what they expect of them.
import dcs { Change, Code, Directory, Site }
import ./plain { Channel }

// The site of the examples: 146.94 MHz and 12.5 kHz wide, at 40 N 105 W, with a reach of 50 km.
pub fn usual_site(
  frequency: Int = 146_940_000,
  width: Int = 12_500,
  latitude: Int = 40_000_000,
  longitude: Int = -105_000_000,
  reach: Int = 50_000,
) -> Site {
  Site(frequency, width, latitude, longitude, reach) catch problem { panic("{problem}") }
}

// Returns a channel whose site is the usual one, but for its frequency and perhaps its latitude.
pub fn on(kilohertz: Int, code: Code, latitude: Int = 40_000_000) -> Channel {
  Channel { code, site: usual_site(frequency: kilohertz * 1000, latitude: latitude) }
}

pub fn without_sites(codes: [Code]) -> List<Channel> { codes.map(code => Channel { code }) }

// The lower code of each of the 52 alias pairs, in rising order.
pub const low_codes: List<Code> = Code.all.filter(code => code.number < code.inverse().number)

// With so few codes, most directories have several channels that all clash.
pub type CrowdedCode = Code where it is :d023 | :d047 | :d025 | :d244 | :d754

pub fn directory_of(channels: [Channel]) -> Directory {
  var directory = Directory()
  for channel in channels { directory.add_at(channel.code, channel.site) }

  for position, channel in channels {
    if channel.partner is some(partner) and position < partner { directory.link(position, partner) }
  }

  directory
}

pub fn pairs_of(directory: Directory) -> List<(Size, Size)> {
  directory.flagged_pairs().map(pair => (pair.first, pair.second))
}

pub fn change(position: Size, old_code: Code, new_code: Code) -> Change {
  Change { position, old_code, new_code }
}

// Channel 1 is a neighbor of 0 and of 2, which are out of each other's reach. 3 is on another band.
pub fn four_channels() -> Directory {
  var directory = Directory()
  directory.add_at(:d023, usual_site())
  directory.add_at(:d047, usual_site(latitude: 40_500_000))
  directory.add_at(:d023, usual_site(latitude: 41_300_000))
  directory.add_at(:d023, usual_site(frequency: 147_000_000))
  directory
}

// Channels 0 and 1 are flagged, and 2 is on another band.
pub fn three_channels() -> Directory {
  directory_of([on(146_940, :d023), on(146_940, :d047), on(146_340, :d047)])
}

pub fn with_repeater() -> Directory {
  var directory = three_channels()
  directory.link(2, 1)
  directory
}
