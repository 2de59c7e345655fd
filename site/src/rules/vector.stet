// A place or a velocity, in millimeters. The water's surface is at y = 0, and y points up.
pub data Vector { x: F64 = 0.0, y: F64 = 0.0 }
pub Vector is vector

pub fn at(x: F64, y: F64) -> Vector { Vector { x, y } }

// The direction that leans so many degrees to the right of straight up.
pub fn leaning(degrees: F64) -> Vector {
  at(degrees.to_radians().sin(), degrees.to_radians().cos())
}

pub fn Vector.lean(self) -> F64 { @x.atan2(@y).to_degrees() }
pub fn Vector.length(self) -> F64 { (@x * @x + @y * @y).sqrt() }
pub fn Vector.dot(self, other: Vector) -> F64 { @x * other.x + @y * other.y }
pub fn Vector.distance_to(self, other: Vector) -> F64 { (other - self).length() }
pub fn Vector.toward(self, other: Vector, share: F64) -> Vector { self + (other - self) * share }

// A vector of zero has no direction of its own, so it's given straight up.
pub fn Vector.direction(self) -> Vector {
  length = @length()
  if length == 0.0 { at(0.0, 1.0) } else { self / length }
}
