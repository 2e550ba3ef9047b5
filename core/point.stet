// A position or an offset in a plane.
pub data Point { x: F64, y: F64 }

pub fn Point.plus(self, other: Point) -> Point { Point { x: @x + other.x, y: @y + other.y } }

pub fn Point.minus(self, other: Point) -> Point { Point { x: @x - other.x, y: @y - other.y } }

pub fn Point.times(self, factor: F64) -> Point { Point { x: @x * factor, y: @y * factor } }

pub fn Point.length(self) -> F64 { @x.hypot(@y) }

// Returns the angle from the positive x axis, from -180 to 180.
pub fn Point.degrees(self) -> F64 { @y.atan2(@x).to_degrees() }

// Turns and scales a point about the origin, in the way that takes (1, 0) to `transform`.
pub fn Point.turned(self, transform: Point) -> Point {
  Point { x: transform.x * @x - transform.y * @y, y: transform.y * @x + transform.x * @y }
}

// The same, but turning the other way.
pub fn Point.turned_back(self, transform: Point) -> Point {
  @turned(Point { x: transform.x, y: -transform.y })
}

pub fn Point.is_finite(self) -> Bool {
  claim result == (@x.abs() < F64.infinity() and @y.abs() < F64.infinity())

  @x.is_finite() and @y.is_finite()
}

pub fn Point.divided_by(self, divisor: F64) -> Point { Point { x: @x / divisor, y: @y / divisor } }

pub fn mean(points: [Point]) -> Point {
  Point { x: points.sum(p => p.x), y: points.sum(p => p.y) }.divided_by(F64(points.size))
}
