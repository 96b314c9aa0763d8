// Slow, plain versions of the rules, which the tests compare the package with. They're written from
// the requirements' words, and see only what a caller sees.
import dcs { Change, Code, Repair, Site }

fn radians(millionths: Int) -> F64 { (F64(millionths) / 1e6).to_radians() }

// Returns the great-circle distance in meters, by the haversine formula.
pub fn distance(a: Site, b: Site) -> F64 {
  north = (radians(a.latitude - b.latitude) / 2.0).sin()
  east = (radians(a.longitude - b.longitude) / 2.0).sin()
  haversine = north * north + radians(a.latitude).cos() * radians(b.latitude).cos() * east * east
  2.0 * 6_371_000.0 * min(haversine, 1.0).sqrt().asin()
}

fn are_neighbors(a: Site?, b: Site?) -> Bool {
  one = a else return true
  other = b else return true
  F64(one.frequency - other.frequency).abs() < F64(one.width + other.width) / 2.0
    and distance(one, other) <= F64(one.reach + other.reach)
}

const alias_lists: List<List<Code>> = Code.all.map(code => code.aliases().codes())

pub fn share_an_alias(a: Code, b: Code) -> Bool {
  alias_lists[Int(a)].any(code => alias_lists[Int(b)].has(code))
}

pub data Channel { code: Code, site: Site? = none, partner: Size? = none }

pub fn flagged_with(channels: [Channel], proposed: Channel) -> List<Size> {
  var found = List<Size>()
  for position, channel in channels {
    if share_an_alias(proposed.code, channel.code) and are_neighbors(proposed.site, channel.site) {
      found.push(position)
    }
  }

  found
}

// A channel isn't its own neighbor, or its partner's.
fn clashes_of(channels: [Channel], position: Size) -> List<Size> {
  channel = channels[position]
  flagged_with(channels, channel).filter(other => other != position and other != channel.partner)
}

pub fn flagged_pairs(channels: [Channel]) -> List<(Size, Size)> {
  var pairs = List<(Size, Size)>()
  for first in 0..channels.size {
    for second in clashes_of(channels, first) {
      if first < second { pairs.push((first, second)) }
    }
  }

  pairs
}

pub fn free_codes_at(channels: [Channel], site: Site?) -> List<Code> {
  Code.all.filter(code => flagged_with(channels, Channel { code, site }).is_empty())
}

pub fn link(edit channels: List<Channel>, one: Size, other: Size) {
  channels[one].partner = other
  channels[other].partner = one
}

pub fn recode(edit channels: List<Channel>, position: Size, code: Code) {
  channels[position].code = code
  if channels[position].partner is some(partner) { channels[partner].code = code }
}

// Tries each code, to see whether the channel or its partner is then flagged with another.
pub fn free_codes_for(channels: [Channel], position: Size) -> List<Code> {
  recoded = [position, channels[position].partner else position]
  var trial = copy channels, free = List<Code>()
  for code in Code.all {
    recode(edit trial, position, code)
    if recoded.all(one => clashes_of(trial, one).is_empty()) { free.push(code) }
  }

  free
}

fn is_flagged_with_earlier(channels: [Channel], position: Size) -> Bool {
  clashes_of(channels, position).any(other => other < position)
}

// Says whether any code changed.
fn make_pass(edit channels: List<Channel>) -> Bool {
  var has_changed = false
  for position in 0..channels.size {
    if not is_flagged_with_earlier(channels, position) { continue }
    if free_codes_for(channels, position).min_by(code => code.number) is some(code) {
      recode(edit channels, position, code)
      has_changed = true
    }
  }

  has_changed
}

pub fn repair(edit channels: List<Channel>) -> Repair {
  before = copy channels
  while make_pass(edit channels) {}

  var report = Repair { changes: [], stuck: [] }
  for position, channel in channels {
    old_code = before[position].code
    if channel.code != old_code {
      report.changes.push(Change { position, old_code, new_code: channel.code })
    }

    if is_flagged_with_earlier(channels, position) { report.stuck.push(position) }
  }

  report
}
