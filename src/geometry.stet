// The shared coordinates are a flat plane, in meters east and north of an origin.

pub data Vector { east: F64 = 0.0, north: F64 = 0.0 }

// Returns the unit vector that points this many degrees clockwise from north.
pub fn Vector.toward(degrees: F64) -> Vector {
  Vector { east: degrees.to_radians().sin(), north: degrees.to_radians().cos() }
}

pub fn Vector.plus(self, other: Vector) -> Vector {
  Vector { east: @east + other.east, north: @north + other.north }
}

pub fn Vector.minus(self, other: Vector) -> Vector { @plus(other.times(-1.0)) }
pub fn Vector.times(self, n: F64) -> Vector { Vector { east: @east * n, north: @north * n } }
pub fn Vector.dot(self, other: Vector) -> F64 { @east * other.east + @north * other.north }
pub fn Vector.cross(self, other: Vector) -> F64 { @east * other.north - @north * other.east }
pub fn Vector.length(self) -> F64 { @dot(self).sqrt() }
pub fn Vector.to_right(self) -> Vector { Vector { east: @north, north: -@east } }

// In degrees clockwise from north.
pub fn Vector.bearing(self) -> F64 { @east.atan2(@north).to_degrees().floor_mod(360.0) }

// In radians clockwise, from -π to π.
pub fn Vector.angle_to(self, other: Vector) -> F64 { other.cross(self).atan2(other.dot(self)) }

// A linear map of the plane, given by where it takes the unit vectors. A variance in two dimensions
// is one of these, and describes an ellipse.
pub data Matrix { east: Vector = Vector {}, north: Vector = Vector {} }

// It scales every direction alike.
pub fn Matrix.round(n: F64) -> Matrix {
  Matrix { east: Vector { east: n }, north: Vector { north: n } }
}

// It scales by `along` in the direction of this unit vector, and by `across` at right angles to it.
pub fn Matrix.oval(axis: Vector, along: F64, across: F64) -> Matrix {
  projection = Matrix { east: axis.times(axis.east), north: axis.times(axis.north) }
  Matrix.round(across).plus(projection.times(along - across))
}

// It turns clockwise by this many radians.
pub fn Matrix.rotation(angle: F64) -> Matrix {
  north = Vector.toward(angle.to_degrees())
  Matrix { east: north.to_right(), north }
}

pub fn Matrix.plus(self, other: Matrix) -> Matrix {
  Matrix { east: @east.plus(other.east), north: @north.plus(other.north) }
}

pub fn Matrix.minus(self, other: Matrix) -> Matrix { @plus(other.times(-1.0)) }

pub fn Matrix.times(self, n: F64) -> Matrix {
  Matrix { east: @east.times(n), north: @north.times(n) }
}

pub fn Matrix.apply(self, vector: Vector) -> Vector {
  @east.times(vector.east).plus(@north.times(vector.north))
}

// The product, which applies `first` and then this.
pub fn Matrix.after(self, first: Matrix) -> Matrix {
  Matrix { east: @apply(first.east), north: @apply(first.north) }
}

pub fn Matrix.transposed(self) -> Matrix {
  Matrix {
    east: Vector { east: @east.east, north: @north.east },
    north: Vector { east: @east.north, north: @north.north },
  }
}

pub fn Matrix.determinant(self) -> F64 { @east.cross(@north) }
fn Matrix.trace(self) -> F64 { @east.east + @north.north }

pub fn Matrix.inverse(self) -> Matrix {
  Matrix.round(@trace()).minus(self).times(1.0 / @determinant())
}

// The variance of something, once this map has been applied to it.
pub fn Matrix.carry(self, variance: Matrix) -> Matrix { @after(variance).after(@transposed()) }

// The rest are for a variance.
pub fn Matrix.along(self, direction: Vector) -> F64 { direction.dot(@apply(direction)) }

// The variance on the ellipse's long axis.
pub fn Matrix.largest(self) -> F64 {
  gap = Vector { east: @east.east - @north.north, north: @east.north + @north.east }
  (@trace() + gap.length()) / 2.0
}

// Shortens each axis that has more variance than this.
pub fn Matrix.at_most(self, limit: F64) -> Matrix {
  largest = @largest()
  smallest = @trace() - largest
  if largest <= limit { return self }
  if smallest >= limit { return Matrix.round(limit) }
  round = Matrix.round(smallest)
  round.plus(@minus(round).times((limit - smallest) / (largest - smallest)))
}

// Measures an error in standard deviations.
pub fn Matrix.standardize(self, error: Vector) -> Vector {
  area = @determinant().sqrt()
  @plus(Matrix.round(area)).inverse().apply(error).times((@trace() + 2.0 * area).sqrt())
}

pub data Disc { center: Vector, radius: F64 }

pub fn Disc.touches(self, other: Disc) -> Bool {
  gap = @center.minus(other.center)
  reach = @radius + other.radius
  gap.dot(gap) <= reach * reach
}

// Keeps this center, and grows if it has to.
pub fn Disc.around(self, other: Disc) -> Disc {
  Disc { ..self, radius: max(@radius, @center.minus(other.center).length() + other.radius) }
}

test "a bearing turns clockwise from north" {
  expect Vector.toward(0.0).north == 1.0 and Vector.toward(90.0).east == 1.0
  degrees = each(0.0, 30.0, 135.0, 180.0, 269.5, 359.0)
  expect (Vector.toward(degrees).times(250.0).bearing() - degrees).abs() < 1e-9
}

test "a variance is measured along the axes of its ellipse" {
  axis = Vector.toward(each(0.0, 30.0, 135.0))
  variance = Matrix.oval(axis, 4.0, 900.0)
  error = axis.times(2.0).plus(axis.to_right().times(90.0))
  expect variance.standardize(error).minus(axis.plus(axis.to_right().times(3.0))).length() < 1e-9
  expect (variance.largest() - 900.0).abs() < 1e-9 and (variance.along(axis) - 4.0).abs() < 1e-9
  expect variance.inverse().apply(variance.apply(error)).minus(error).length() < 1e-9

  (limit, determinant) = each((1.0, 1.0), (100.0, 400.0), (1000.0, 3600.0))
  expect (variance.at_most(limit).determinant() - determinant).abs() < 1e-6
}

test "a rotation turns a vector or an ellipse clockwise" {
  turn = Matrix.rotation(40.0.to_radians())
  expect (turn.apply(Vector.toward(10.0)).bearing() - 50.0).abs() < 1e-9
  turned = turn.carry(Matrix.oval(Vector.toward(10.0), 4.0, 900.0))
  expect (turned.along(Vector.toward(50.0)) - 4.0).abs() < 1e-9
}
