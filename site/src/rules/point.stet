import json { Json }

// A place or a direction in the square. The tower stands at x = 0, the ground is at y = 0, and y
// points up.
pub data Point { x: F64 = 0.0, y: F64 = 0.0 }
pub Point is vector
pub Point is Json

pub fn Point.new(x: F64, y: F64) -> Point { Point { x, y } }

pub fn Point.length(self) -> F64 { (@x * @x + @y * @y).sqrt() }

pub fn Point.distance_to(self, other: Point) -> F64 { (other - self).length() }

// The point that lies `share` of the way from here to `other`.
pub fn Point.toward(self, other: Point, share: F64) -> Point { self + (other - self) * share }

// The same direction at another length. Zero has no direction, and stays zero.
pub fn Point.with_length(self, length: F64) -> Point {
  if @length() == 0.0 { self } else { self * (length / @length()) }
}

// Turned clockwise about the origin, so that a positive angle tips an upright thing to the right.
pub fn Point.tipped(self, angle: F64) -> Point {
  Point(@x * angle.cos() + @y * angle.sin(), @y * angle.cos() - @x * angle.sin())
}

// How far this direction is turned counterclockwise from another, from -180 to 180.
pub fn Point.degrees_from(self, other: Point) -> F64 {
  (other.x * @y - other.y * @x).atan2(other.x * @x + other.y * @y).to_degrees()
}

expect Point(2.0, 2.0).degrees_from(Point(5.0, 0.0)).is_near(45.0, 1e-9)
expect Point(1.0, 1.0).distance_to(Point(4.0, 5.0)) == 5.0
expect Point {}.with_length(3.0) == Point {}
expect Point(0.0, 1.0).tipped(0.5).x > 0.0
