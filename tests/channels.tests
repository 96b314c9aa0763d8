// Giving a channel a site, and recoding it.
import dcs { Directory, NoSuchChannel, Repair, Site, SiteError }
import ./helpers { change, four_channels, pairs_of, usual_site }

test "a caller makes a site, or learns which number is wrong" {
  site = Site(146_940_000, 12_500, -90_000_000, -180_000_000, 50_000)
  expect (site.frequency, site.width, site.reach) == (146_940_000, 12_500, 50_000)
  expect (site.latitude, site.longitude) == (-90_000_000, -180_000_000)
  expect Site(146_940_000, 12_500, 90_000_001, 0, 50_000) fails SiteError.latitude
}

test "a site reads back, and a position that doesn't exist is refused" {
  var directory = Directory.of([:d023])
  directory.add_at(:d025, usual_site())
  directory.add(:d026)
  expect directory.site_of(1) == usual_site()
  expect directory.site_of(each(0, 2)) is none

  position = each(3, -1, Int.min_value(), Int.max_value())
  expect directory.site_of(position) fails NoSuchChannel { position }
  expect "{NoSuchChannel { position }}" == "there's no channel {position}"
}

test "180 E and 180 W are one place, but each site reads back as it was given" {
  var directory = Directory()
  directory.add_at(:d023, usual_site(longitude: 180_000_000, reach: 1))
  directory.add_at(:d047, usual_site(longitude: -180_000_000, reach: 1))
  expect pairs_of(directory) == [(0, 1)]
  expect directory.site_of(0)?.longitude == 180_000_000
  expect directory.site_of(1)?.longitude == -180_000_000
  expect directory.site_of(0) != directory.site_of(1)
}

test "a recoded channel keeps its position and site, and later answers use its new code" {
  var directory = four_channels()
  directory.recode(1, :d025)
  expect pairs_of(directory).is_empty()

  directory.recode(2, :d244)
  expect pairs_of(directory) == [(1, 2)]
  expect directory.codes == [:d023, :d025, :d244, :d023]
  expect directory.clashing_with(:d047) == [0, 3]
  expect directory.clashing_with(:d025) == [1, 2]
  expect directory.site_of(2) == usual_site(latitude: 41_300_000)
}

test "a channel that's recoded to its alias, or to the code that it has, is still found" {
  var directory = Directory.of([:d023, :d025, :d047])
  directory.recode(0, :d047)
  directory.recode(2, :d047)
  expect directory.clashing_with(:d023) == [0, 2]
  expect pairs_of(directory) == [(0, 2)]
  expect directory.repair() == Repair { changes: [change(2, :d047, :d026)], stuck: [] }
}

test "recoding a position that doesn't exist is refused, and changes nothing" {
  var directory = four_channels()
  position = each(4, -1, Int.min_value(), Int.max_value())
  expect directory.recode(position, :d025) fails NoSuchChannel { position }
  expect directory.codes == four_channels().codes
  expect directory.clashing_with(:d023) == [0, 1, 2, 3]
  expect directory.clashing_with(:d025).is_empty()
}
