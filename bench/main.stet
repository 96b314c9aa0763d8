// Measures the times that README.md gives. Given the argument `slow`, it measures the slow cases,
// which take a few minutes.
import dcs { Code, Directory, Site }
import random
import ../test/support/continent { draw_site }

fn draw_code(edit rng: random.Rng, code_count: Size = 104) -> Code {
  Code.all[rng.below(code_count)]
}

fn without_sites(channel_count: Size) -> Directory {
  var rng = random.new(1)
  Directory.of(List.filled_by(channel_count, _ => draw_code(edit rng)))
}

// The channels have the first `code_count` codes.
fn continent(
  channel_count: Size,
  code_count: Size = 104,
  width: Int = 12_500,
  reach: Int = 50_000,
  has_one_band: Bool = false,
) -> Directory {
  var rng = random.new(1), directory = Directory()
  for _ in 0..channel_count {
    var site = draw_site(edit rng, width: width, reach: reach)
    if has_one_band {
      site = Site(144_000_000, width, site.latitude, site.longitude, reach)
    }

    directory.add_at(draw_code(edit rng, code_count), site)
  }

  directory
}

// Each narrow channel's band overlaps every wide one's, and it's just out of their reach.
fn near_misses() -> Directory {
  var rng = random.new(1), directory = Directory()
  for step in 0..50_000 {
    directory.add_at(draw_code(edit rng), Site(146_000_000 + 20 * step, 10, 0, 0, 1_000_000))
  }

  for _ in 0..50_000 {
    latitude = rng.between(7_000_000, 8_500_000)
    longitude = rng.between(7_000_000, 8_500_000)
    directory.add_at(draw_code(edit rng), Site(146_500_000, 1_000_000, latitude, longitude, 100))
  }

  directory
}

fn time_calls<E>(title: Str, build: fn() -> Directory fails E) {
  started = Clock.monotonic()
  var directory = build()
  built = Clock.monotonic()
  pair_count = directory.flagged_pairs().size
  flagged = Clock.monotonic()
  change_count = directory.repair().changes.size
  repaired = Clock.monotonic()

  Console.print("{title}, built in {built - started}:")
  Console.print(
    "  {pair_count} pairs in {flagged - built}, {change_count} changes in {repaired - flagged}"
  )
}

fn main() {
  if Env.args() is ["slow"] {
    time_calls("The largest sites", () => continent(100_000, width: 1_000_000, reach: 1_000_000))
    time_calls(
      "The largest sites on one band",
      () => continent(100_000, width: 1_000_000, reach: 1_000_000, has_one_band: true),
    )
    time_calls("Near misses", near_misses)
    time_calls("A million across a continent", () => continent(1_000_000))
    time_calls("A million with one code", () => continent(1_000_000, code_count: 1))
  } else {
    for count in [100, 1000, 10_000, 100_000] {
      time_calls("{count} with no sites", () => without_sites(count))
    }

    time_calls("100000 across a continent", () => continent(100_000))
    time_calls("100000 with one code", () => continent(100_000, code_count: 1))
  }
}
