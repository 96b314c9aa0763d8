import random
import ./tests/helpers { usual_site }
import ./tests/plain { distance }

fn site_from(numbers: [Int]) -> Site {
  Site(numbers[0], numbers[1], numbers[2], numbers[3], numbers[4])
}

const lowest_numbers: List<Int> = [1, 1, -90_000_000, -180_000_000, 1]
const highest_numbers: List<Int> = [100_000_000_000, 1_000_000, 90_000_000, 180_000_000, 1_000_000]

test "a site keeps its numbers, up to the ends of their ranges" {
  numbers = each(lowest_numbers, highest_numbers, [146_940_000, 12_500, 40, -105, 50_000])
  site = site_from(numbers)
  expect [site.frequency, site.width, site.latitude, site.longitude, site.reach] == numbers
}

test "a site is refused for its first bad number" {
  expect Site(146_940_000, 12_500, 90_000_001, -105_000_000, 50_000) fails :latitude
  expect Site(146_940_000, 0, 40_000_000, -105_000_000, -5) fails :width
}

test "any number that's out of range is named, whatever the later ones are" {
  at = each(0..5)
  var numbers = copy lowest_numbers
  numbers[at] =
    each(lowest_numbers[at] - 1, highest_numbers[at] + 1, Int.min_value(), Int.max_value())

  if each(false, true) {
    for later in at + 1..5 { numbers[later] = Int.max_value() }
  }

  _ = site_from(numbers) catch problem {
    name = ["frequency", "width", "latitude", "longitude", "reach"][at]
    expect "{problem}" == "the site's {name} is out of range"
    return
  }

  panic("it was accepted")
}

fn neighbors(a: Site, b: Site) -> Bool {
  expect a.is_neighbor_of(b) == b.is_neighbor_of(a)
  a.is_neighbor_of(b)
}

test "bands that only touch aren't neighbors" {
  expect not neighbors(usual_site(), usual_site(frequency: 146_952_500))
  expect neighbors(usual_site(), usual_site(frequency: 146_952_499))
  expect neighbors(usual_site(), usual_site(frequency: 146_952_500, width: 25_000))
}

test "half of an odd sum of widths isn't rounded" {
  expect neighbors(usual_site(frequency: 1, width: 1), usual_site(frequency: 2, width: 2))
  expect not neighbors(usual_site(frequency: 1, width: 1), usual_site(frequency: 3, width: 2))
  expect not neighbors(usual_site(frequency: 1, width: 1), usual_site(frequency: 2, width: 1))
}

test "a pole is one place, and so are 180 E and 180 W" {
  pole = each(90_000_000, -90_000_000)
  expect neighbors(
    usual_site(latitude: pole, reach: 1),
    usual_site(latitude: pole, longitude: 7, reach: 1),
  )
  expect neighbors(
    usual_site(longitude: 180_000_000, reach: 1),
    usual_site(longitude: -180_000_000, reach: 1),
  )
}

test "the far side of the earth is out of reach" {
  reach = 1_000_000
  expect not neighbors(
    usual_site(reach: reach),
    usual_site(latitude: -40_000_000, longitude: 75_000_000, reach: reach),
  )
  expect not neighbors(
    usual_site(latitude: 90_000_000, reach: reach),
    usual_site(latitude: -90_000_000, reach: reach),
  )
}

fn Site.with_reach(self, reach: Int) -> Site {
  usual_site(@frequency, @width, @latitude, @longitude, reach)
}

// A meter is allowed either way. This tries the nearest sums of reaches that are 5 cm from the
// limit.
test "the limit is the great-circle distance, at any range and anywhere on earth" {
  var rng = random.new(1), tried = 0
  for _ in 0..20_000 {
    latitude = if rng.chance(0.1) {
      rng.between(89_990_000, 90_000_000)
    } else {
      rng.below(90_000_000)
    }

    longitude = if rng.chance(0.1) { 180_000_000 } else { rng.between(-180_000_000, 180_000_000) }
    north = if rng.chance(0.5) { 1 } else { -1 }
    spread = 1 << rng.between(5, 28)
    here = usual_site(latitude: north * latitude, longitude: longitude)
    there = usual_site(
      latitude: north * (latitude - rng.below(min(spread, 20_000_000))),
      longitude: (longitude + 180_000_000 + rng.between(-spread, spread)).floor_mod(360_000_000)
        - 180_000_000,
    )

    meters = distance(here, there)
    if not 3.0 < meters < 1_999_999.0 { continue }
    enough = (meters + 0.05).ceil().to_int() else panic("it's in range")
    too_short = (meters - 0.05).floor().to_int() else panic("it's in range")
    for (sum, meets) in [(enough, true), (too_short, false)] {
      reach = rng.between(max(1, sum - 1_000_000), min(sum - 1, 1_000_000))
      expect neighbors(here.with_reach(reach), there.with_reach(sum - reach)) == meets
    }

    tried += 1
  }

  expect tried > 15_000
}
