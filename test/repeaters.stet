// Repairs 50,000 linked repeaters on 1,000 frequencies across a continent.
import dcs { Code, Directory }
import random
import ./support/check { check }
import ./support/continent { draw_site }

const repeater_count = 50_000

// The outputs come first, and then the inputs, each 600 kHz below its output. The repeaters have
// the first `code_count` codes.
fn repeaters(code_count: Size) -> Directory {
  var directory = Directory()
  for lowest_frequency in [144_000_000, 143_400_000] {
    var rng = random.new(1)
    for _ in 0..repeater_count {
      site = draw_site(edit rng, lowest_frequency)
      directory.add_at(Code.all[rng.below(code_count)], site)
    }
  }

  for output in 0..repeater_count { directory.link(output, output + repeater_count) }
  directory
}

fn main() {
  for code_count in [104, 1] {
    // This takes under a second.
    started = Clock.monotonic()
    var directory = repeaters(code_count)
    repair = directory.repair()
    check(Clock.monotonic() - started < 15s, "the time to link and repair")

    check(not repair.changes.is_empty(), "that there was something to repair")
    check(repair.stuck.is_empty() and directory.flagged_pairs().is_empty(), "a clash that's left")
    check(
      directory.codes[..repeater_count] == directory.codes[repeater_count..],
      "a partner's code",
    )
  }
}
