// Points and boxes in a product's own coordinates. Lengths are exact decimals, so whether a point
// is in a zone never depends on rounding.

pub type Millimeters = Decimal(3)

pub data Point { x: Millimeters, y: Millimeters, z: Millimeters }

// A stretch of one axis, including both of its ends.
pub data Span { low: Millimeters, high: Millimeters } where low < high

pub const whole_axis = Span {
  low: Millimeters.units(Int.min_value()),
  high: Millimeters.units(Int.max_value()),
}

// A box whose edges run along the product's axes. `Zone {}` is the whole product.
pub data Zone { x: Span = whole_axis, y: Span = whole_axis, z: Span = whole_axis }

fn Span.contains(self, at: Millimeters) -> Bool { @low <= at <= @high }

fn Span.overlaps(self, other: Span) -> Bool { @low < other.high and other.low < @high }

pub fn Zone.contains(self, point: Point) -> Bool {
  // A zone includes its faces.
  claim result
    == (@x.low <= point.x <= @x.high
      and @y.low <= point.y <= @y.high
      and @z.low <= point.z <= @z.high)

  @x.contains(point.x) and @y.contains(point.y) and @z.contains(point.z)
}

spec fn shared_length(a: Span, b: Span) -> Int {
  min(a.high.units, b.high.units) - max(a.low.units, b.low.units)
}

pub fn Zone.overlaps(self, other: Zone) -> Bool {
  // Zones overlap if they share some volume, so two that only touch don't.
  claim result
    == (shared_length(@x, other.x) > 0
      and shared_length(@y, other.y) > 0
      and shared_length(@z, other.z) > 0)

  @x.overlaps(other.x) and @y.overlaps(other.y) and @z.overlaps(other.z)
}
