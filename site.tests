fn site_from(numbers: [Int]) -> Site {
  Site(numbers[0], numbers[1], numbers[2], numbers[3], numbers[4])
}

const lowest_numbers: List<Int> = [1, 1, -90_000_000, -180_000_000, 1]
const highest_numbers: List<Int> = [100_000_000_000, 1_000_000, 90_000_000, 180_000_000, 1_000_000]

test "a site keeps its numbers, up to the ends of their ranges" {
  numbers = each(lowest_numbers, highest_numbers, [146_940_000, 12_500, 40, -105, 50_000])
  site = site_from(numbers)
  expect [site.frequency, site.width, site.latitude, site.longitude, site.reach] == numbers
}

test "a site is refused for its first bad number" {
  expect Site(146_940_000, 12_500, 90_000_001, -105_000_000, 50_000) fails :latitude
  expect Site(146_940_000, 0, 40_000_000, -105_000_000, -5) fails :width
}

test "any number that's out of range is named, whatever the later ones are" {
  at = each(0..5)
  var numbers = copy lowest_numbers
  numbers[at] =
    each(lowest_numbers[at] - 1, highest_numbers[at] + 1, Int.min_value(), Int.max_value())

  if each(false, true) {
    for later in at + 1..5 { numbers[later] = Int.max_value() }
  }

  _ = site_from(numbers) catch problem {
    name = ["frequency", "width", "latitude", "longitude", "reach"][at]
    expect "{problem}" == "the site's {name} is out of range"
    return
  }

  panic("it was accepted")
}
