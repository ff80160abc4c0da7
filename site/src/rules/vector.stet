import json { Json }

// A place or a velocity in the yard. As on a canvas, y points down, so angles grow clockwise.
pub data Vector is Json { x: F64 = 0.0, y: F64 = 0.0 }
pub Vector is vector

pub fn Vector.polar(angle: F64, length: F64) -> Vector {
  Vector { x: angle.cos(), y: angle.sin() } * length
}

pub fn Vector.length(self) -> F64 { @along(self).sqrt() }
pub fn Vector.distance_to(self, other: Vector) -> F64 { (other - self).length() }
pub fn Vector.angle(self) -> F64 { @y.atan2(@x) }

// The dot product.
pub fn Vector.along(self, other: Vector) -> F64 { @x * other.x + @y * other.y }

// The cross product, which is positive if the short way round from here to `other` is clockwise.
pub fn Vector.turn_to(self, other: Vector) -> F64 { @x * other.y - @y * other.x }

// The angle of the short way round from here to `other`, which is positive if that's clockwise.
pub fn Vector.angle_to(self, other: Vector) -> F64 { @turn_to(other).atan2(@along(other)) }

// This vector after a quarter turn clockwise.
pub fn Vector.turned(self) -> Vector { Vector { x: -@y, y: @x } }

// The same direction at another length. A vector of zero has no direction, and stays zero.
pub fn Vector.with_length(self, length: F64) -> Vector {
  if @length() == 0.0 { self } else { self * (length / @length()) }
}
