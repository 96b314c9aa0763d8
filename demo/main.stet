// A program that uses the package. It gives a few channels their sites, links a repeater's output
// and input, flags the clashes, repairs them, and finds a code for a new channel.
import dcs { Code, Directory, Site }

// A listing's spot is its frequency and latitude, if they're known.
data Listing { name: Text, code: Text, spot: (Int, Int)? }

const listings: List<Listing> = [
  Listing { name: "Ridge repeater", code: "023", spot: (146_940_000, 40_000_000) },
  Listing { name: "Harbor patrol", code: "114", spot: (147_000_000, 40_000_000) },
  Listing { name: "Quarry", code: "047", spot: (146_940_000, 40_500_000) },
  Listing { name: "School buses", code: "025", spot: (146_940_000, 40_200_000) },
  Listing { name: "Far ranch", code: "023", spot: (146_940_000, 43_000_000) },
  Listing { name: "Ski lift", code: "114", spot: none },
  Listing { name: "Quarry input", code: "047", spot: (146_340_000, 40_500_000) },
]

// The quarry has a repeater. These are the positions of its output and its input.
const quarry_output = 2
const quarry_input = 6

data NotAStandardCode { text: Text }

// These channels are all 12.5 kHz wide, lie along 105 W, and reach 50 km.
fn site_at(frequency: Int, latitude: Int) -> Site {
  Site(frequency, width: 12_500, latitude: latitude, longitude: -105_000_000, reach: 50_000)
}

fn main() {
  var directory = Directory()
  for listing in listings {
    code = Code.parse(listing.code) else fail NotAStandardCode { text: listing.code }
    directory.add_at(
      code,
      listing.spot.map(((frequency, latitude)) => site_at(frequency, latitude)),
    )
  }

  directory.link(quarry_output, quarry_input)
  if directory.partner_of(quarry_output) is some(partner) {
    Console.print("{listings[quarry_output].name} is linked to {listings[partner].name}")
  }

  for pair in directory.flagged_pairs() {
    first = listings[pair.first]
    second = listings[pair.second]
    Console.print("{first.name} ({first.code}) clashes with {second.name} ({second.code})")
  }

  repair = directory.repair()
  for change in repair.changes {
    Console.print(
      "{listings[change.position].name} changes from {change.old_code} to {change.new_code}"
    )
  }

  for position in repair.stuck { Console.print("{listings[position].name} has no free code") }
  Console.print("{directory.flagged_pairs().size} clashes are left")

  proposed = site_at(146_940_000, 40_100_000)
  for position in directory.clashing_at(:d047, proposed) {
    Console.print("A new channel with 047 would clash with {listings[position].name}")
  }

  free = directory.free_codes_at(proposed)
  Console.print("It should avoid {free.complement()}")
  if free.first() is some(code) { Console.print("The lowest free code is {code}") }
}
