// A position, a velocity or a force in the room. x runs from the left wall, and y up from the
// floor.
pub data Vector { x: F64 = 0.0, y: F64 = 0.0 }
pub Vector is vector

pub fn Vector.dot(self, other: Vector) -> F64 { @x * other.x + @y * other.y }

pub fn Vector.length(self) -> F64 {
  // The claims on slack and taut links go by this.
  claim if @x.abs() <= 1e5 and @y.abs() <= 1e5 {
    result >= 0.0 and (result * result - (@x * @x + @y * @y)).abs() <= 1e-4
  }

  @dot(self).sqrt()
}

pub fn Vector.distance_to(self, other: Vector) -> F64 { (other - self).length() }

// The same direction at another length. A vector of zero has no direction, and stays zero.
pub fn Vector.with_length(self, length: F64) -> Vector {
  if @length() == 0.0 { self } else { self * (length / @length()) }
}

pub fn Vector.limited_to(self, length: F64) -> Vector { @with_length(min(@length(), length)) }
