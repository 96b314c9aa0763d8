// Where a channel is, on the dial and on the globe.

part of dcs

type Frequency = Int where 1 <= it <= 100_000_000_000
type Width = Int where 1 <= it <= 1_000_000
type Latitude = Int where -90_000_000 <= it <= 90_000_000
type Longitude = Int where -180_000_000 <= it <= 180_000_000
type Reach = Int where 1 <= it <= 1_000_000

// The frequency and width are in hertz, and the reach is in meters. The latitude and longitude are
// in millionths of a degree, with north and east positive.
pub type Site {
  pub readonly frequency: Frequency,
  pub readonly width: Width,
  pub readonly latitude: Latitude,
  pub readonly longitude: Longitude,
  pub readonly reach: Reach,
  point: Point,
}

pub Site is Equal

// Names the first of a site's numbers that's out of range.
pub type SiteError = frequency | width | latitude | longitude | reach

pub SiteError is Shown {
  fn text(self) -> Text { "the site's {@name} is out of range" }
}

pub fn Site.new(frequency: Int, width: Int, latitude: Int, longitude: Int, reach: Int) -> Site
    fails SiteError {
  claim if not 1 <= frequency <= 100_000_000_000 {
    fails :frequency
  } else if not 1 <= width <= 1_000_000 {
    fails :width
  } else if not -90_000_000 <= latitude <= 90_000_000 {
    fails :latitude
  } else if not -180_000_000 <= longitude <= 180_000_000 {
    fails :longitude
  } else if not 1 <= reach <= 1_000_000 {
    fails :reach
  } else {
    succeeds
  }

  claim if succeeds {
    result.frequency == frequency
      and result.width == width
      and result.reach == reach
      and result.latitude == latitude
      and result.longitude == longitude
  }

  valid_frequency = Frequency.of(frequency) else fail :frequency
  valid_width = Width.of(width) else fail :width
  valid_latitude = Latitude.of(latitude) else fail :latitude
  valid_longitude = Longitude.of(longitude) else fail :longitude
  valid_reach = Reach.of(reach) else fail :reach
  Site {
    frequency: valid_frequency,
    width: valid_width,
    latitude: valid_latitude,
    longitude: valid_longitude,
    reach: valid_reach,
    point: Point(valid_latitude, valid_longitude),
  }
}

// Says whether the two bands overlap, and the two reaches meet.
fn Site.is_neighbor_of(self, other: Site) -> Bool {
  2 * (@frequency - other.frequency).abs() < @width + other.width
    and @point.is_within(@reach + other.reach, other.point)
}

// A channel with no site is everyone's neighbor.
pub spec fn are_neighbors(a: Site?, b: Site?) -> Bool {
  if a is some(one) and b is some(other) { one.is_neighbor_of(other) } else { true }
}

pub proof fn being_neighbors_is_symmetric(a: Site?, b: Site?) {
  claim are_neighbors(a, b) == are_neighbors(b, a)
}

// Bands that are apart, or only touch, never make neighbors.
pub proof fn neighbors_have_overlapping_bands(a: Site, b: Site) {
  spec a_ends_first = 2 * a.frequency + a.width <= 2 * b.frequency - b.width
  spec b_ends_first = 2 * b.frequency + b.width <= 2 * a.frequency - a.width

  claim if are_neighbors(a, b) { not a_ends_first and not b_ends_first }
}
