// Distances on a sphere of radius 6,371 km. A place is rounded once, to a point in space, and all
// that follows is in whole numbers, so no answer can depend on the order of two places. The
// rounding moves a distance by less than 5 cm.

part of dcs

const earth_radius = 6_371_000
const centimeters_per_meter = 100
const max_coordinate = earth_radius * centimeters_per_meter

// In centimeters from the center of the earth.
type Coordinate = Int where -max_coordinate <= it <= max_coordinate
type Point { x: Coordinate, y: Coordinate, z: Coordinate }

Point is Equal

// A length along the surface, in meters. It's at most two reaches.
type Arc = Int where 0 <= it <= 2_000_000

fn Point.new(latitude: Latitude, longitude: Longitude) -> Point {
  north = (F64(latitude) / 1e6).to_radians()
  east = (F64(longitude) / 1e6).to_radians()
  Point {
    x: coordinate(north.cos() * east.cos()),
    y: coordinate(north.cos() * east.sin()),
    z: coordinate(north.sin()),
  }
}

// Sines and cosines are between -1 and 1, so the limits never change the answer.
fn coordinate(share_of_radius: F64) -> Coordinate {
  (share_of_radius * F64(max_coordinate)).round().to_int_clamped(-max_coordinate, max_coordinate)
}

// Says whether the great-circle distance between the points is at most `arc`.
fn Point.is_within(self, arc: Arc, other: Point) -> Bool {
  claim if result { @axis_distance(other) <= arc * centimeters_per_meter }

  x = @x - other.x
  y = @y - other.y
  z = @z - other.z
  limit = chord(arc)
  x * x + y * y + z * z <= limit * limit
}

// Returns the points' largest difference along one axis, in centimeters. That's never more than
// their distance, which is why a box around each reach can rule a site out.
spec fn Point.axis_distance(self, other: Point) -> Int {
  max((@x - other.x).abs(), max((@y - other.y).abs(), (@z - other.z).abs()))
}

// Returns the straight distance between an arc's ends, in centimeters. That's 2r sin(arc / 2r), and
// these are the first three terms of its series. The fourth is under 1 cm.
fn chord(arc: Arc) -> Int {
  claim 0 <= result <= arc * centimeters_per_meter

  radius_squared = earth_radius * earth_radius
  second = arc * arc * arc / (24 * radius_squared / centimeters_per_meter)
  third = second * (arc * arc) / (80 * radius_squared)
  arc * centimeters_per_meter - second + third
}
