// A point or a direction, in millimeters. As on a canvas, y grows downward, so a positive angle is
// clockwise.
pub data Vector { x: F64 = 0.0, y: F64 = 0.0 }

pub fn Vector.new(x: F64, y: F64) -> Vector { Vector { x, y } }
pub fn Vector.from_angle(angle: F64) -> Vector { Vector(angle.cos(), angle.sin()) }

pub fn Vector.plus(self, other: Vector) -> Vector { Vector(@x + other.x, @y + other.y) }
pub fn Vector.minus(self, other: Vector) -> Vector { Vector(@x - other.x, @y - other.y) }
pub fn Vector.times(self, factor: F64) -> Vector { Vector(@x * factor, @y * factor) }
pub fn Vector.dot(self, other: Vector) -> F64 { @x * other.x + @y * other.y }
pub fn Vector.cross(self, other: Vector) -> F64 { @x * other.y - @y * other.x }
pub fn Vector.length(self) -> F64 { @dot(self).sqrt() }
pub fn Vector.distance(self, other: Vector) -> F64 { @minus(other).length() }

// This vector, a quarter of a turn clockwise.
pub fn Vector.turned(self) -> Vector { Vector(-@y, @x) }

// The point that's `share` of the way from this one to `other`.
pub fn Vector.toward(self, other: Vector, share: F64) -> Vector {
  Vector(@x + (other.x - @x) * share, @y + (other.y - @y) * share)
}

// The nearest point to this one on the line from `from` to `to`.
pub fn Vector.nearest_between(self, from: Vector, to: Vector) -> Vector {
  along = to.minus(from)
  share = @minus(from).dot(along) / max(along.dot(along), 1e-9)
  from.toward(to, share.clamp(0.0, 1.0))
}

// The same direction with a length of one. A zero vector stays as it is.
pub fn Vector.unit(self) -> Vector {
  length = @length()
  if length > 0.0 { @times(1.0 / length) } else { self }
}

expect Vector(1.0, 2.0).distance(Vector(4.0, 6.0)) == 5.0
expect Vector(1.0, 0.0).turned() == Vector(0.0, 1.0)
expect Vector {}.unit() == Vector {}
