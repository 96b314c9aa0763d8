// Times the package on directories of random codes.
import dcs { Code, Directory }
import random

fn time_directory(channel_count: Size) {
  var rng = random.new(1)
  codes = List.filled_by(channel_count, _ => Code.all[rng.below(Code.all.size)])

  started = Clock.monotonic()
  directory = Directory.of(codes)
  built = Clock.monotonic()
  pairs = directory.flagged_pairs()
  flagged = Clock.monotonic()

  Console.print(
    "{channel_count} channels in {built - started}, {pairs.size} pairs in {flagged - built}"
  )
}

fn main() {
  for channel_count in [100, 1000, 10_000, 100_000] { time_directory(channel_count) }
}
