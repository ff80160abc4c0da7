// The yard's shape. It's a square, measured in units of two centimeters from its top left corner.
import random { Rng }
import ./vector { Vector }

pub const side = 1000.0
pub const units_per_meter = 50.0
pub const middle = Vector { x: side / 2.0, y: side / 2.0 }

// Whether a place is at least `margin` inside the fence. A negative margin reaches beyond it.
pub fn holds(place: Vector, margin: F64 = 0.0) -> Bool {
  margin <= place.x <= side - margin and margin <= place.y <= side - margin
}

pub fn nearest_inside(place: Vector, margin: F64) -> Vector {
  Vector { x: place.x.clamp(margin, side - margin), y: place.y.clamp(margin, side - margin) }
}

pub fn between(edit rng: Rng, low: F64, high: F64) -> F64 { low + (high - low) * rng.float() }

pub fn random_place(edit rng: Rng, margin: F64) -> Vector {
  x = between(edit rng, margin, side - margin)
  y = between(edit rng, margin, side - margin)
  Vector { x, y }
}
