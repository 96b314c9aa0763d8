// Checks directories that are far larger than the tests generate.
import dcs { Code, Directory }
import ./support/check { check }

// The channels use the first `code_count` codes in turn.
fn directory_of(channel_count: Size, code_count: Size) -> Directory {
  Directory.of(List.filled_by(channel_count, position => Code.all[position % code_count]))
}

fn main() {
  // Each of the 52 groups has 200 channels.
  mixed = directory_of(10_400, 104)
  check(mixed.flagged_pairs().size == 52 * (200 * 199 / 2), "the pairs of evenly spread codes")

  alike = directory_of(2000, 1)
  check(alike.flagged_pairs().size == 2000 * 1999 / 2, "the pairs when all have one code")

  // This has too many pairs to list, but lookups still work.
  huge = directory_of(1_040_000, 104)
  check(Code.all.all(code => huge.clashing_with(code).size == 20_000), "lookups among a million")

  // A lookup for each channel takes a fraction of a second in all. If each one searched the
  // directory, they'd take minutes.
  started = Clock.monotonic()
  for code in huge.codes {
    check(huge.clashing_with(code).size == 20_000, "a repeated lookup")
    check(Clock.monotonic() - started < 20s, "the time for a million lookups")
  }
}
