// Making and refusing links, and keeping partners on one code.
import dcs { Directory, LinkError, NoSuchChannel }
import ./helpers { pairs_of, three_channels, with_repeater }

fn partners_of(directory: Directory) -> List<Size?> {
  List.filled_by(directory.codes.size, position => directory.partner_of(position))
}

test "linking, in either order, makes two partners and changes no code or other flag" {
  var directory = three_channels()
  (one, other) = each((2, 1), (1, 2))
  directory.link(one, other)
  expect partners_of(directory) == [none, 2, 1]
  expect directory.codes == [:d023, :d047, :d047]
  expect pairs_of(directory) == [(0, 1)]
}

test "a position that doesn't exist can't be linked, and has no partner to ask for" {
  var directory = with_repeater()
  position = each(3, -1, Int.min_value(), Int.max_value())
  expect directory.link(position, each(position, 0, 1, 4)) fails NoSuchChannel { position }
  expect directory.link(each(0, 1), position) fails NoSuchChannel { position }
  expect directory.partner_of(position) fails NoSuchChannel { position }
  expect partners_of(directory) == [none, 2, 1]
}

test "a channel can't be linked to itself, or get a second partner" {
  var directory = with_repeater()
  expect directory.link(1, 1) fails LinkError.same_channel
  expect directory.link(0, 0) fails LinkError.same_channel
  expect directory.link(0, 1) fails LinkError.has_partner(1)
  expect directory.link(1, 0) fails LinkError.has_partner(1)
  expect directory.link(2, 1) fails LinkError.has_partner(2)
  expect partners_of(directory) == [none, 2, 1]
}

test "channels with different codes can't be linked, even if they're aliases" {
  var directory = three_channels()
  expect directory.link(0, 1) fails LinkError.codes_differ
  expect partners_of(directory) == [none, none, none]
  expect directory.codes == [:d023, :d047, :d047]
}

test "a refused link says why" {
  expect "{LinkError.same_channel}" == "a channel can't be linked to itself"
  expect "{LinkError.has_partner(1)}" == "channel 1 already has a partner"
  expect "{LinkError.codes_differ}" == "the two channels have different codes"
}

test "recoding either linked channel recodes both" {
  var directory = with_repeater()
  directory.recode(each(2, 1), :d114)
  expect directory.codes == [:d023, :d114, :d114]
  expect pairs_of(directory).is_empty()
  expect directory.clashing_with(:d114) == [1, 2]
  expect directory.clashing_with(:d047) == [0]
  expect partners_of(directory) == [none, 2, 1]
}
