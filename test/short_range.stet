// Flags and repairs 100,000 short-range channels on one frequency.
import dcs { Change, Code, Directory, Pair, Repair, Site }
import ./support/check { check }

fn site_at(latitude: Int, longitude: Int) -> Site {
  Site(146_940_000, 12_500, latitude, longitude, 200)
}

fn main() {
  var directory = Directory()
  for row in 0..400 {
    for column in 0..250 {
      directory.add_at(Code.d023, site_at(39_000_000 + 5000 * row, -106_000_000 + 8000 * column))
    }
  }

  // This one is between the first two rows.
  directory.add_at(Code.d047, site_at(39_002_500, -106_000_000))

  // Each call takes a fraction of a second.
  started = Clock.monotonic()
  pairs = directory.flagged_pairs()
  flagged = Clock.monotonic()
  check(flagged - started < 5s, "the time to flag")

  repair = directory.repair()
  check(Clock.monotonic() - flagged < 5s, "the time to repair")

  check(
    pairs == [Pair { first: 0, second: 100_000 }, Pair { first: 250, second: 100_000 }],
    "the pairs",
  )

  change = Change { position: 100_000, old_code: :d047, new_code: :d025 }
  check(repair == Repair { changes: [change], stuck: [] }, "the repair")
}
