// A place or a motion in the plane, with y pointing down.
pub data Vector { x: F64 = 0.0, y: F64 = 0.0 }
pub Vector is vector

// The unit vector at an angle, which is in radians clockwise from east.
pub fn Vector.toward(angle: F64) -> Vector { Vector { x: angle.cos(), y: angle.sin() } }

pub fn Vector.dot(self, other: Vector) -> F64 { @x * other.x + @y * other.y }
pub fn Vector.cross(self, other: Vector) -> F64 { @x * other.y - @y * other.x }
pub fn Vector.length(self) -> F64 { @dot(self).sqrt() }
pub fn Vector.distance_to(self, other: Vector) -> F64 { (other - self).length() }
pub fn Vector.angle(self) -> F64 { @y.atan2(@x) }

// The same vector, after a quarter turn clockwise.
pub fn Vector.across(self) -> Vector { Vector { x: -@y, y: @x } }

// A vector of zero has no direction, and stays zero.
pub fn Vector.unit(self) -> Vector {
  length = @length()
  if length == 0.0 { self } else { self / length }
}

pub fn Vector.limited_to(self, length: F64) -> Vector {
  if @length() <= length { self } else { @unit() * length }
}

// The point that's a fraction of the way from here to `other`.
pub fn Vector.mix(self, other: Vector, fraction: F64) -> Vector { self + (other - self) * fraction }

// The angle to turn through to face the same way as `other`, from -pi to pi.
pub fn Vector.angle_to(self, other: Vector) -> F64 { @cross(other).atan2(@dot(other)) }

pub fn Vector.nearest_on_segment(self, from: Vector, to: Vector) -> Vector {
  span = to - from
  if span.dot(span) == 0.0 { return from }
  from.mix(to, ((self - from).dot(span) / span.dot(span)).clamp(0.0, 1.0))
}

pub fn Vector.distance_to_segment(self, from: Vector, to: Vector) -> F64 {
  @distance_to(@nearest_on_segment(from, to))
}

expect Vector { x: 5.0, y: 3.0 }.distance_to_segment(Vector {}, Vector { x: 9.0 }) == 3.0
expect Vector { x: 12.0, y: 4.0 }.distance_to_segment(Vector {}, Vector { x: 9.0 }) == 5.0
expect Vector { x: 3.0, y: 4.0 }.distance_to_segment(Vector {}, Vector {}) == 5.0
expect Vector {}.unit() == Vector {}
