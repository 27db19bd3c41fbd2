import ./point { Point }

// The part of the square that's in the tourists' sight. The page shows all of it on any screen.
pub data Stage { half_width: F64, height: F64 }

pub fn Stage.has(self, point: Point) -> Bool {
  point.x.abs() <= @half_width and 0.0 <= point.y <= @height
}

pub fn Stage.nearest_to(self, point: Point) -> Point {
  Point(point.x.clamp(-@half_width, @half_width), point.y.clamp(0.0, @height))
}
