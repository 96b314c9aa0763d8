// Boxes in place and frequency. Two sites can only be neighbors if their boxes meet.

part of dcs

// A place is in centimeters and a frequency in half hertz, so that half a width is a whole number.
type Edge = Int where -1_000_000_000_000 <= it <= 1_000_000_000_000

// A span includes both of its ends.
type Span { low: Edge, high: Edge }
type Bounds { x: Span, y: Span, z: Span, band: Span }
type Axis = x | y | z | band

// Returns the box around a site's reach and band.
fn Site.bounds(self) -> Bounds {
  reach = @reach * centimeters_per_meter
  Bounds {
    x: Span { low: @point.x - reach, high: @point.x + reach },
    y: Span { low: @point.y - reach, high: @point.y + reach },
    z: Span { low: @point.z - reach, high: @point.z + reach },
    // This stops short of the band's top, since bands that only touch don't overlap.
    band: Span { low: 2 * @frequency - @width, high: 2 * @frequency + @width - 1 },
  }
}

fn Bounds.along(self, axis: Axis) -> Span {
  match axis {
    :x => @x
    :y => @y
    :z => @z
    :band => @band
  }
}

fn Bounds.meets(self, other: Bounds) -> Bool {
  @band.meets(other.band) and @x.meets(other.x) and @y.meets(other.y) and @z.meets(other.z)
}

// Returns the smallest box that contains both.
fn Bounds.joined(self, other: Bounds) -> Bounds {
  Bounds {
    x: @x.joined(other.x),
    y: @y.joined(other.y),
    z: @z.joined(other.z),
    band: @band.joined(other.band),
  }
}

fn Span.meets(self, other: Span) -> Bool { @low <= other.high and other.low <= @high }

fn Span.joined(self, other: Span) -> Span {
  Span { low: min(@low, other.low), high: max(@high, other.high) }
}

fn Span.middle(self) -> Int { (@low + @high) / 2 }

spec fn Bounds.contains(self, other: Bounds) -> Bool {
  @x.contains(other.x)
    and @y.contains(other.y)
    and @z.contains(other.z)
    and @band.contains(other.band)
}

spec fn Span.contains(self, other: Span) -> Bool { @low <= other.low and other.high <= @high }
