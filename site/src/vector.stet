// A position or a direction in the plane, with y pointing down. A tile's side is 1 long.
pub data Vector { x: F64 = 0.0, y: F64 = 0.0 }
pub Vector is vector

// The direction that's `angle` radians clockwise from the right.
pub fn Vector.toward(angle: F64) -> Vector { Vector { x: angle.cos(), y: angle.sin() } }

pub fn Vector.along(self, direction: Vector) -> F64 { @x * direction.x + @y * direction.y }
pub fn Vector.length(self) -> F64 { @along(self).sqrt() }
pub fn Vector.distance_to(self, other: Vector) -> F64 { (other - self).length() }

pub fn Vector.part_way_to(self, other: Vector, share: F64) -> Vector {
  self + (other - self) * share
}

pub fn Vector.rotated(self, angle: F64) -> Vector {
  turn = Vector.toward(angle)
  Vector { x: @x * turn.x - @y * turn.y, y: @x * turn.y + @y * turn.x }
}

// The top left and bottom right corners of the box round some points, if there are any.
pub fn bounds(points: [Vector]) -> (Vector, Vector)? {
  (xs, ys) = (points.map(point => point.x), points.map(point => point.y))
  (Vector { x: try xs.min(), y: try ys.min() }, Vector { x: try xs.max(), y: try ys.max() })
}
