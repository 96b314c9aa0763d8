// Directories with linked channels, from outside the package.
import dcs { Code, Directory, LinkError, NoSuchChannel, Site }
import ../plain { Channel, directory_of, pairs_of, usual_site }

// The channel is at the usual place, and its frequency is in kilohertz.
fn on(kilohertz: Int, code: Code) -> Channel {
  Channel { code, site: usual_site(frequency: kilohertz * 1000) }
}

fn three_channels() -> Directory {
  directory_of([on(146_940, :d023), on(146_940, :d047), on(146_340, :d047)])
}

fn with_repeater() -> Directory {
  var directory = three_channels()
  directory.link(2, 1)
  directory
}

fn partners_of(directory: Directory) -> List<Size?> {
  List.filled_by(directory.codes.size, position => directory.partner_of(position))
}

test "linking, in either order, makes two partners and changes no code or flag" {
  var directory = three_channels()
  (one, other) = each((2, 1), (1, 2))
  directory.link(one, other)
  expect partners_of(directory) == [none, 2, 1]
  expect directory.codes == [:d023, :d047, :d047]
  expect pairs_of(directory) == [(0, 1)]
}

test "a position that doesn't exist can't be linked, and has no partner to ask for" {
  var directory = with_repeater()
  position = each(3, -1, Int.min_value(), Int.max_value())
  expect directory.link(position, each(position, 0, 1, 4)) fails NoSuchChannel { position }
  expect directory.link(each(0, 1), position) fails NoSuchChannel { position }
  expect directory.partner_of(position) fails NoSuchChannel { position }
  expect partners_of(directory) == [none, 2, 1]
}

test "a channel can't be linked to itself, or get a second partner" {
  var directory = with_repeater()
  expect directory.link(1, 1) fails LinkError.same_channel
  expect directory.link(0, 0) fails LinkError.same_channel
  expect directory.link(0, 1) fails LinkError.has_partner(1)
  expect directory.link(1, 0) fails LinkError.has_partner(1)
  expect directory.link(2, 1) fails LinkError.has_partner(2)
  expect partners_of(directory) == [none, 2, 1]
}

test "channels with different codes can't be linked, even if they're aliases" {
  var directory = three_channels()
  expect directory.link(0, 1) fails LinkError.codes_differ
  expect partners_of(directory) == [none, none, none]
  expect directory.codes == [:d023, :d047, :d047]
}

test "a refused link says why" {
  expect "{LinkError.same_channel}" == "a channel can't be linked to itself"
  expect "{LinkError.has_partner(1)}" == "channel 1 already has a partner"
  expect "{LinkError.codes_differ}" == "the two channels have different codes"
}

test "recoding either linked channel recodes both" {
  var directory = with_repeater()
  directory.recode(each(2, 1), :d114)
  expect directory.codes == [:d023, :d114, :d114]
  expect pairs_of(directory).is_empty()
  expect directory.clashing_with(:d114) == [1, 2]
  expect directory.clashing_with(:d047) == [0]
  expect partners_of(directory) == [none, 2, 1]
}

test "a linked channel's free codes are those of its own site" {
  expect with_repeater().free_codes_for(1).complement().codes() == [:d023, :d047]
  expect with_repeater().free_codes_for(2).size() == 104
}

test "partners that are neighbors are flagged whatever their code, so none is free" {
  site: Site? = each(usual_site(), none)
  var directory = directory_of([on(146_940, :d023), Channel { code: :d023, site }])
  directory.link(0, 1)
  expect directory.free_codes_for(each(0, 1)).is_empty()

  directory.recode(0, :d114)
  expect pairs_of(directory) == [(0, 1)]
}
