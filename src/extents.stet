// How far a product reaches along each of its axes.
import ./zones { Millimeters, Span, Zone }

// The place of a product's face, or an offset from one.
pub type Length = Millimeters where -100_000 <= it <= 100_000

// From one face to the opposite one.
pub data Reach { min: Length, max: Length } where min < max

pub data Extent { x: Reach, y: Reach, z: Reach }

fn Reach.span(self) -> Span { Span { low: @min, high: @max } }

pub fn Extent.zone(self) -> Zone { Zone { x: @x.span(), y: @y.span(), z: @z.span() } }
