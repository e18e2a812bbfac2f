// How far a product reaches along each of its axes, and boxes that are measured from its faces.
import ./zones { Millimeters, Span, Zone }

// The place of a product's face, or an offset from one.
pub type Length = Millimeters where -100_000 <= it <= 100_000

// From one face to the opposite one.
pub data Reach { min: Length, max: Length } where min < max

pub data Extent { x: Reach, y: Reach, z: Reach }

fn Reach.span(self) -> Span { Span { low: @min, high: @max } }

pub fn Extent.zone(self) -> Zone { Zone { x: @x.span(), y: @y.span(), z: @z.span() } }

// `min` is 0, and `max` is 100.
pub type Percent = Int where 0 <= it <= 100

fn Reach.position(self, percent: Percent) -> Millimeters {
  // It's the nearest 0.001 mm, and a half goes toward max.
  claim -50 < 100 * result.units - ((100 - percent) * @min.units + percent * @max.units) <= 50

  // A percentage never lands outside the product, and 0 and 100 are exactly its faces.
  claim @min <= result <= @max
  claim if percent == 0 { result == @min }
  claim if percent == 100 { result == @max }

  Millimeters.units(@min.units + ((@max.units - @min.units) * percent + 50) / 100)
}

pub type End = fixed(Millimeters) | measured(percent: Percent, offset: Length)

fn End.on(self, reach: Reach) -> Millimeters {
  match self {
    :fixed(at) => at
    :measured(percent, offset) => reach.position(percent) + offset
  }
}

// A range is measured if either end is. It keeps the operator's word for it, to quote in a refusal.
pub type Range = fixed(Span) | measured(from: End, to: End, word: Text)

// Why a box can't be placed on a product.
pub type Misfit = no_extent | flat_or_backward(word: Text, low: Millimeters, high: Millimeters)

fn Range.on(self, reach: Reach?) -> Span {
  match self {
    :fixed(span) => span
    :measured(from, to, word) => {
      faces = reach else fail Misfit.no_extent
      (low, high) = (from.on(faces), to.on(faces))
      if low >= high { fail Misfit.flat_or_backward(word, low, high) }
      Span { low, high }
    }
  }
}

// The range comes to these two ends, on a product that reaches this far.
spec fn Range.comes_to(self, reach: Reach?, low: Millimeters, high: Millimeters) -> Bool {
  match self {
    :fixed(span) => low == span.low and high == span.high
    :measured(from, to, _) =>
      reach is some(faces) and from.is_at(faces, low) and to.is_at(faces, high)
  }
}

spec fn End.is_at(self, reach: Reach, place: Millimeters) -> Bool {
  match self {
    :fixed(at) => place == at
    :measured(percent, offset) => place.units == reach.position(percent).units + offset.units
  }
}

// A box as it's written on a sheet. `Bounds {}` is the whole product.
pub data Bounds {
  x: Range = :fixed(zones.whole_axis),
  y: Range = :fixed(zones.whole_axis),
  z: Range = :fixed(zones.whole_axis),
}

pub fn Bounds.is_measured(self) -> Bool {
  @x is not :fixed(_) or @y is not :fixed(_) or @z is not :fixed(_)
}

pub spec fn Bounds.come_to(self, extent: Extent?, zone: Zone) -> Bool {
  @x.comes_to(extent?.x, zone.x.low, zone.x.high)
    and @y.comes_to(extent?.y, zone.y.low, zone.y.high)
    and @z.comes_to(extent?.z, zone.z.low, zone.z.high)
}

pub fn Bounds.on(self, extent: Extent?) -> Zone {
  // Each range is measured on its own axis, and isn't clipped.
  claim if succeeds { @come_to(extent, result) }

  // It only fails if the ranges come to no box.
  claim every zone: Zone {
    if @come_to(extent, zone) { succeeds }
  }

  Zone { x: @x.on(extent?.x), y: @y.on(extent?.y), z: @z.on(extent?.z) }
}
