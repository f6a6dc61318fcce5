// A position or a velocity, in meters and seconds. The origin is on the ground in the middle of the
// goal, at the back edge of the goal line. As the kicker faces the goal, x points right, y points
// up and z points back up the pitch.
pub data Vector { x: F64 = 0.0, y: F64 = 0.0, z: F64 = 0.0 }
pub Vector is vector

pub const up = Vector { y: 1.0 }

pub fn Vector.dot(self, other: Vector) -> F64 { @x * other.x + @y * other.y + @z * other.z }
pub fn Vector.length(self) -> F64 { @dot(self).sqrt() }

pub fn Vector.cross(self, other: Vector) -> Vector {
  Vector {
    x: @y * other.z - @z * other.y,
    y: @z * other.x - @x * other.z,
    z: @x * other.y - @y * other.x,
  }
}

// A vector of zero has no direction, and stays zero.
pub fn Vector.direction(self) -> Vector {
  if @length() == 0.0 { self } else { self / @length() }
}

pub fn Vector.at_height(self, y: F64) -> Vector { Vector { ..self, y } }

// The level direction that's on the right of someone who faces this way.
pub fn Vector.rightward(self) -> Vector { @cross(up).direction() }

// The point that's `share` of the way from this one to `other`.
pub fn Vector.toward(self, other: Vector, share: F64) -> Vector { self + (other - self) * share }
