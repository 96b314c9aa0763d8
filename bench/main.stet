// Times the package on directories of random codes.
import dcs { Code, Directory }
import random
import ../test/support/continent { draw_site }

fn time_directory(channel_count: Size) {
  var rng = random.new(1)
  codes = List.filled_by(channel_count, _ => Code.all[rng.below(Code.all.size)])

  started = Clock.monotonic()
  directory = Directory.of(codes)
  built = Clock.monotonic()
  pairs = directory.flagged_pairs()
  flagged = Clock.monotonic()

  Console.print(
    "{channel_count} channels in {built - started}, {pairs.size} pairs in {flagged - built}"
  )
}

fn time_continent(code_count: Size, width: Int, reach: Int) {
  var rng = random.new(1), directory = Directory()
  for _ in 0..100_000 {
    site = draw_site(edit rng, width: width, reach: reach)
    directory.add_at(Code.all[rng.below(code_count)], site)
  }

  started = Clock.monotonic()
  pair_count = directory.flagged_pairs().size
  flagged = Clock.monotonic()
  change_count = directory.repair().changes.size
  repaired = Clock.monotonic()

  Console.print("100000 sites with {code_count} codes, {width} Hz wide, reaching {reach} m:")
  Console.print(
    "  {pair_count} pairs in {flagged - started}, {change_count} changes in {repaired - flagged}"
  )
}

fn main() {
  for channel_count in [100, 1000, 10_000, 100_000] { time_directory(channel_count) }
  time_continent(104, 12_500, 50_000)
  time_continent(1, 12_500, 50_000)
  time_continent(104, 1_000_000, 1_000_000)
}
