// A directory of channels that are all neighbors of one another.

part of dcs

// A channel is known by its position, which counts from 0 in the order that they were added.
pub type Directory {
  pub readonly codes: List<Code>,
  // The positions of each group's channels, so that no call has to look at those that can't clash.
  groups: List<List<Size>>,
}
  claim @groups.size == code_count
  claim every group, members in @groups { lists_group(members, group, @codes) }

// Two codes clash exactly when they're in the same group.
fn group_of(code: Code) -> Size {
  claim result < code_count

  min(Int(code), Int(code.inverse()))
}

// Returns an empty directory.
pub fn Directory.new() -> Directory {
  claim result.codes.is_empty()

  Directory { codes: [], groups: List.filled(code_count, List<Size>()) }
}

// Returns a directory with a channel for each of the codes.
pub fn Directory.of(codes: [Code]) -> Directory {
  claim result.codes == codes

  var directory = Directory()
  for code in codes { directory.add(code) }
  directory
}

// Adds a channel at the end.
pub fn Directory.add(edit self, code: Code) {
  claim @codes == old @codes + [code]

  @groups[group_of(code)].push(@codes.size)
  @codes.push(code)
}

// Returns the positions of the channels that clash with this code, in rising order. It takes
// constant time.
pub fn Directory.clashing_with(self, code: Code) -> [Size] {
  claim every position in result {
    position < @codes.size and code.clashes_with(@codes[position])
  }

  claim every position, other in @codes {
    if code.clashes_with(other) { result.has(position) }
  }

  claim is_rising(result)

  @groups[group_of(code)]
}

spec fn lists_group(members: [Size], group: Int, codes: [Code]) -> Bool {
  is_rising(members)
    and (every position in members { position < codes.size and group_of(codes[position]) == group })
    and every position, code in codes {
      if group_of(code) == group { members.has(position) }
    }
}

pub spec fn is_rising(positions: [Size]) -> Bool {
  every j in 0..positions.size {
    every i in 0..j { positions[i] < positions[j] }
  }
}
