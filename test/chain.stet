// Repairs 100,000 channels that need 50,000 passes, since each has to wait for the next to change.
import dcs { Code, Directory, Site }
import ./support/check { check }

const chain_size = 50_000

// The steps are 100 Hz apart, all at one place.
fn site_at(step: Int, width: Int) -> Site { Site(146_000_000 + 100 * step, width, 0, 0, 1) }

fn main() {
  // Channels with no site leave three alias pairs, which the steps take in turn.
  low_codes = Code.all.filter(code => code.number < code.inverse().number)
  var directory = Directory.of(low_codes[3..])

  // Each step has a narrow channel, and a wide one that clashes with it. The wide ones on either
  // side have the other two pairs, so at first only the last has a free code.
  for step in 1..=chain_size { directory.add_at(low_codes[step % 3], site_at(step, 1)) }
  for step in 0..=chain_size { directory.add_at(low_codes[step % 3], site_at(step, 150)) }

  // This takes about a second. If every pass gave every channel a turn, it would take hours.
  started = Clock.monotonic()
  repair = directory.repair()
  check(Clock.monotonic() - started < 15s, "the time to repair")

  check(repair.changes.size == chain_size, "the number of changes")
  check(repair.stuck.is_empty() and directory.flagged_pairs().is_empty(), "a clash that's left")
}
