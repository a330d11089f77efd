// A place or a step on the floor, in meters. Seen from above, y points down.
pub data Vector { x: F64 = 0.0, y: F64 = 0.0 }
pub Vector is vector

// Angles are in radians, and run clockwise from the right.
pub fn polar(angle: F64, length: F64) -> Vector {
  Vector { x: angle.cos() * length, y: angle.sin() * length }
}

pub fn Vector.dot(self, other: Vector) -> F64 { @x * other.x + @y * other.y }
pub fn Vector.length(self) -> F64 { @dot(self).sqrt() }
pub fn Vector.angle(self) -> F64 { @y.atan2(@x) }

pub fn Vector.distance_to(self, other: Vector) -> F64 {
  (across, down) = (other.x - @x, other.y - @y)
  (across * across + down * down).sqrt()
}

expect Vector { x: 1.0, y: 1.0 }.distance_to(Vector { x: 4.0, y: 5.0 }) == 5.0
expect polar(2.0, 3.0).angle().is_near(2.0, 1e-9) and polar(2.0, 3.0).length().is_near(3.0, 1e-9)
