// Flags and repairs 100,000 channels on 1,000 frequencies across a continent.
import dcs { Code, Directory }
import random
import ./support/check { check }
import ./support/continent { draw_site }

const channel_count = 100_000

// The channels have the first `code_count` codes. One in 10,000 has the largest width and reach,
// and as many have no site.
fn continent(code_count: Size) -> Directory {
  var rng = random.new(1), directory = Directory()
  for position in 0..channel_count {
    site = if position % 10_000 == 1 {
      draw_site(edit rng, width: 1_000_000, reach: 1_000_000)
    } else {
      draw_site(edit rng)
    }

    directory.add_at(
      Code.all[rng.below(code_count)],
      if position % 10_000 == 2 { none } else { site },
    )
  }

  directory
}

fn main() {
  for code_count in [104, 1] {
    var directory = continent(code_count)

    // Each call takes under a second. Trying every pair would take far longer than this allows.
    started = Clock.monotonic()
    before = directory.flagged_pairs()
    repair = directory.repair()
    check(Clock.monotonic() - started < 15s, "the time to flag and repair")
    check(not repair.changes.is_empty(), "that there was something to repair")

    // Where every code is in use, none is free for a channel with no site.
    check(repair.stuck.is_empty() == (code_count == 1), "whether any is stuck")

    was_flagged = Set.of(before)
    changed = Set.of(repair.changes.map(change => change.position))
    var later = Set<Size>()
    for pair in directory.flagged_pairs() {
      check(was_flagged.has(pair), "a new pair")
      check(not changed.has(pair.first) and not changed.has(pair.second), "a recoded channel")
      later.add(pair.second)
    }

    check(later == Set.of(repair.stuck), "the stuck channels")
  }
}
