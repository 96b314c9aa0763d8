// Links two channels that have to keep one code, such as a repeater's input and output.

part of dcs

// Why two channels that exist can't be linked. `has_partner` holds the position that has one.
pub type LinkError = same_channel | has_partner(Size) | codes_differ

pub LinkError is Shown {
  fn text(self) -> Text {
    match self {
      :same_channel => "a channel can't be linked to itself"
      :has_partner(position) => "channel {position} already has a partner"
      :codes_differ => "the two channels have different codes"
    }
  }
}

// Makes each of two channels the other's partner, for good. They're then never each other's
// neighbors, whatever their sites.
pub fn Directory.link(edit self, one: Int, other: Int) fails NoSuchChannel | LinkError {
  claim if not 0 <= one < old @codes.size {
    fails NoSuchChannel { position: one }
  } else if not 0 <= other < old @codes.size {
    fails NoSuchChannel { position: other }
  } else if one == other {
    fails LinkError.same_channel
  } else if (old self).partner(one) is not none {
    fails LinkError.has_partner(one)
  } else if (old self).partner(other) is not none {
    fails LinkError.has_partner(other)
  } else if (old @codes)[one] != (old @codes)[other] {
    fails LinkError.codes_differ
  } else {
    succeeds and @partner(one) == other and @partner(other) == one
  }

  claim every position: Size {
    position == one or position == other or @partner(position) == (old self).partner(position)
  }

  claim if fails { identical(self, old self) }
  claim @codes == old @codes and @has_sites_of(old self)

  // Linking removes the partners' own flag, and changes no other.
  claim every pair: Pair {
    @are_flagged(@codes, pair.first, pair.second)
      == ((old self).are_flagged(@codes, pair.first, pair.second)
        and @partner(pair.first) != pair.second)
  }

  if not 0 <= one < @codes.size { fail NoSuchChannel { position: one } }
  if not 0 <= other < @codes.size { fail NoSuchChannel { position: other } }
  if one == other { fail LinkError.same_channel }
  if @partners.has(one) { fail LinkError.has_partner(one) }
  if @partners.has(other) { fail LinkError.has_partner(other) }
  if @codes[one] != @codes[other] { fail LinkError.codes_differ }

  @partners[one] = other
  @partners[other] = one
}

// Returns the position of the channel that this one is linked to, if there is one.
pub fn Directory.partner_of(self, position: Int) -> Size? fails NoSuchChannel {
  claim succeeds == (0 <= position < @codes.size)
  claim if succeeds { result == @partner(position) }

  if not 0 <= position < @codes.size { fail NoSuchChannel { position } }
  @partners.get(position)
}

// The channels that never count against a given one, which are itself and its partner. Each search
// for flags or taken codes leaves these out.
type Exempt { channel: Size, partner: Size? }

// This is inline because flagging calls it for every channel.
inline fn Directory.exempt_for(self, position: Size) -> Exempt {
  Exempt { channel: position, partner: @partners.get(position) }
}

// A proposed channel would come last and have no link, so every channel counts against it.
fn Directory.exempt_for_proposed(self) -> Exempt { Exempt { channel: @codes.size, partner: none } }

fn Exempt.has(self, position: Size) -> Bool { position == @channel or position == @partner }

// A channel's partner, for claims to name. It's none for a position that doesn't exist.
pub spec fn Directory.partner(self, position: Size) -> Size? { @partners.get(position) }

pub spec fn Directory.has_links_of(self, other: Directory) -> Bool {
  every position: Size { @partner(position) == other.partner(position) }
}

pub spec fn Directory.has_no_links(self) -> Bool {
  every position: Size { @partner(position) is none }
}

// Returns these codes with a new one for a channel and for its partner.
pub spec fn Directory.recoded(self, codes: [Code], position: Size, code: Code) -> [Code] {
  require position < codes.size == @codes.size

  codes.with_item_at(position, code).with_item_at(@partner(position) else position, code)
}

pub proof fn partners_share_a_code(directory: Directory, position: Size) {
  claim if directory.partner(position) is some(partner) {
    partner != position
      and directory.partner(partner) == position
      and directory.codes[partner] == directory.codes[position]
  }
}
