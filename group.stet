// Lists the channels whose codes clash, so that a lookup by code alone needs no search.

part of dcs

// Two codes clash exactly when they're in the same group.
fn group_of(code: Code) -> Size {
  claim result < code_count

  min(Int(code), Int(code.inverse()))
}

// Changes one code, and moves its position to the new code's group.
fn regroup(edit codes: List<Code>, edit groups: List<List<Size>>, position: Size, code: Code) {
  proved require position < codes.size and groups.size == code_count
  proved require every group, members in groups { lists_group(members, group, codes) }

  claim codes == (old codes).with_item_at(position, code) and groups.size == code_count
  claim every group, members in groups { lists_group(members, group, codes) }

  remove_member(edit groups[group_of(codes[position])], position)
  insert_member(edit groups[group_of(code)], position)
  codes[position] = code
}

fn remove_member(edit members: List<Size>, position: Size) {
  proved require is_rising(members) and members.has(position)

  claim is_rising(members)
  claim every other: Size {
    members.has(other) == (other != position and (old members).has(other))
  }

  members.remove(members.partition_point(member => member < position))
}

fn insert_member(edit members: List<Size>, position: Size) {
  proved require is_rising(members) and not members.has(position)

  claim is_rising(members)
  claim every other: Size {
    members.has(other) == (other == position or (old members).has(other))
  }

  members.insert(members.partition_point(member => member < position), position)
}

spec fn lists_group(members: [Size], group: Int, codes: [Code]) -> Bool {
  is_rising(members)
    and (every position in members { position < codes.size and group_of(codes[position]) == group })
    and every position, code in codes {
      if group_of(code) == group { members.has(position) }
    }
}

pub spec fn is_rising(positions: [Size]) -> Bool {
  every j in 0..positions.size {
    every i in 0..j { positions[i] < positions[j] }
  }
}
