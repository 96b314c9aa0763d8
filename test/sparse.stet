// Draws directories of 100,000 channels that each have few neighbors, at every scale of reach and
// width. Flagging and repair have to be quick in all of them.
import dcs { Code, Directory, Site }
import random
import ./support/check { check }

const fleet_size = 50_000

// A meter is about this many millionths of a degree of latitude.
const millionths_per_meter = 9

// Returns 1, 10, 100 and so on up to a million.
fn draw_scale(edit rng: random.Rng) -> Int { Int(10).pow(rng.below(7)) }

// Returns sites of one reach and width, in a square whose south-west corner is given. They're on as
// few frequencies as leave each with about one neighbor, or on 100 times as many.
fn draw_fleet(edit rng: random.Rng, lowest_frequency: Int, south: Int, west: Int) -> List<Site> {
  reach = draw_scale(edit rng)
  width = draw_scale(edit rng)
  spacing = 4 * reach * millionths_per_meter
  most_across = max(1, 60_000_000 / spacing)
  fewest_frequencies = fleet_size.ceil_div(most_across * most_across)
  frequency_count = min(fewest_frequencies * if rng.chance(0.3) { 100 } else { 1 }, fleet_size)
  side = spacing * (fleet_size / frequency_count).isqrt()

  List.filled_by(
    fleet_size,
    _ => Site(
      frequency: lowest_frequency + width * rng.below(frequency_count),
      width: width,
      latitude: south + rng.below(side),
      longitude: (west + 180_000_000 + rng.below(side)) % 360_000_000 - 180_000_000,
      reach: reach,
    ),
  )
}

// Two fleets share a corner, on bands of their own. Their channels are mixed, or in order of
// latitude or of frequency.
fn draw_directory(edit rng: random.Rng) -> Directory {
  south = rng.between(-50_000_000, 0)
  west = rng.between(-180_000_000, 180_000_000)
  var sites =
    draw_fleet(edit rng, 1, south, west) + draw_fleet(edit rng, 50_001_000_000, south, west)
  match rng.below(3) {
    0 => rng.shuffle(edit sites)
    1 => sites.sort_by(site => site.latitude)
    else => sites.sort_by(site => site.frequency)
  }

  var directory = Directory()
  for site in sites { directory.add_at(Code.all[rng.below(4)], site) }
  directory
}

fn main() {
  for seed in 0..10 {
    Log.line("directory {seed}")
    var rng = random.new(seed)

    // All of this takes about a second.
    started = Clock.monotonic()
    var directory = draw_directory(edit rng)
    pairs = directory.flagged_pairs()
    repair = directory.repair()
    check(Clock.monotonic() - started < 10s, "the time to build, flag and repair")

    check(0 < pairs.size < 100_000, "that there were a few neighbors")
    check(repair.stuck.is_empty() and directory.flagged_pairs().is_empty(), "a clash that's left")
  }
}
