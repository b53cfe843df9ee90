// The shared coordinates are a flat plane, in meters east and north of an origin.

pub data Vector { east: F64 = 0.0, north: F64 = 0.0 }

// Returns the unit vector that points this many degrees clockwise from north.
pub fn Vector.toward(degrees: F64) -> Vector {
  Vector { east: degrees.to_radians().sin(), north: degrees.to_radians().cos() }
}

pub fn Vector.plus(self, other: Vector) -> Vector {
  Vector { east: @east + other.east, north: @north + other.north }
}

pub fn Vector.minus(self, other: Vector) -> Vector { @plus(other.times(-1.0)) }
pub fn Vector.times(self, n: F64) -> Vector { Vector { east: @east * n, north: @north * n } }
pub fn Vector.dot(self, other: Vector) -> F64 { @east * other.east + @north * other.north }
pub fn Vector.cross(self, other: Vector) -> F64 { @east * other.north - @north * other.east }
pub fn Vector.length(self) -> F64 { @dot(self).sqrt() }

// In degrees clockwise from north.
pub fn Vector.bearing(self) -> F64 { @east.atan2(@north).to_degrees().floor_mod(360.0) }

pub data Disc { center: Vector, radius: F64 }

pub fn Disc.touches(self, other: Disc) -> Bool {
  gap = @center.minus(other.center)
  reach = @radius + other.radius
  gap.dot(gap) <= reach * reach
}

test "a bearing turns clockwise from north" {
  expect Vector.toward(0.0).north == 1.0 and Vector.toward(90.0).east == 1.0
  degrees = each(0.0, 30.0, 135.0, 180.0, 269.5, 359.0)
  expect (Vector.toward(degrees).times(250.0).bearing() - degrees).abs() < 1e-9
}
