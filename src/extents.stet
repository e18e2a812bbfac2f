// How far a product reaches along each of its axes.
import ./zones { Millimeters }

// The place of a product's face, or an offset from one.
pub type Length = Millimeters where -100_000 <= it <= 100_000

// From one face to the opposite one.
pub data Reach { min: Length, max: Length } where min < max

pub data Extent { x: Reach, y: Reach, z: Reach }
