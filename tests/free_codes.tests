// The codes that are free for a channel, or for a proposed one.
import dcs { Code, CodeSet, NoSuchChannel, Repair, Site }
import ./helpers { change, directory_of, four_channels, on, pairs_of, usual_site, with_repeater }
import ./plain { Channel }

test "the free codes are those that no neighbor has or aliases" {
  directory = four_channels()
  expect directory.free_codes_at(usual_site()) == CodeSet.of([:d023, :d047]).complement()
  expect directory.free_codes_for(3).size() == 104
}

test "a channel doesn't count against itself, but another with its code does" {
  site: Site? = each(none, usual_site())
  directory = directory_of([Code.d023, :d025, :d025].map(code => Channel { code, site }))
  expect directory.free_codes_for(0).complement().codes() == [:d025, :d244]
  expect directory.free_codes_for(1).complement().codes() == [:d023, :d025, :d047, :d244]
  expect directory.free_codes_at(none).complement().codes() == [:d023, :d025, :d047, :d244]
}

test "a position that doesn't exist has no free codes to ask for" {
  position = each(4, -1, Int.min_value(), Int.max_value())
  expect four_channels().free_codes_for(position) fails NoSuchChannel { position }
}

test "a linked channel's free codes are those that suit both sites" {
  expect with_repeater().free_codes_for(each(1, 2)).complement().codes() == [:d023, :d047]
}

test "a code that would get a channel's partner flagged isn't free for either" {
  var directory =
    directory_of([on(146_940, :d023), on(146_940, :d023), on(146_340, :d023), on(146_340, :d025)])
  directory.link(1, 2)
  free = directory.free_codes_for(each(1, 2))
  expect free.complement().codes() == [:d023, :d025, :d047, :d244]
  expect free.first() == Code.d026

  expect directory.repair()
    == Repair { changes: [change(1, :d023, :d026), change(2, :d023, :d026)], stuck: [] }
  expect pairs_of(directory).is_empty()
}

test "a partner with no site takes every other channel's code from both" {
  var directory = directory_of([
    on(146_940, :d023),
    on(146_940, :d023),
    Channel { code: :d023 },
    on(146_940, :d025, latitude: 45_000_000),
  ])
  directory.link(1, 2)
  expect pairs_of(directory) == [(0, 1), (0, 2)]
  expect directory.free_codes_for(each(1, 2)).complement().codes() == [:d023, :d025, :d047, :d244]
  expect directory.repair()
    == Repair { changes: [change(1, :d023, :d026), change(2, :d023, :d026)], stuck: [] }
  expect pairs_of(directory).is_empty()
}

test "partners at one site don't count against each other, but do against a proposed channel" {
  var directory = directory_of([on(146_940, :d023), on(146_940, :d023)])
  directory.link(0, 1)
  expect pairs_of(directory).is_empty()
  expect directory.free_codes_for(each(0, 1)).size() == 104
  expect directory.repair() == Repair { changes: [], stuck: [] }
  expect directory.clashing_at(:d047, usual_site()) == [0, 1]
  expect directory.free_codes_at(each(usual_site(), none)).complement().codes() == [:d023, :d047]
}
