// Shading, which an engraver can only do with lines. The paths here have to be made of absolute
// points, with spaces between, so that their size can be read from them.
import ../rules/point { Point }
import ./ink { Ink }
import ./pen { Pen }

// The middle of a path, and the radius of a circle that holds it.
fn extent(path: Str) -> (Point, F64) {
  numbers = path.split(' ').list().filter_map(word => word.to_float())
  var low = Point(numbers[0], numbers[1]), high = low
  for pair in numbers.chunks(2) {
    low = Point(min(low.x, pair[0]), min(low.y, pair[1]))
    high = Point(max(high.x, pair[0]), max(high.y, pair[1]))
  }

  (low.toward(high, 0.5), low.distance_to(high) / 2.0)
}

expect extent("M -10 0 L 50 0 50 80 Z") == (Point(20.0, 40.0), 50.0)

// Parallel lines that cover a path. They sag by `bow`, which makes a surface look round.
fn ruling(path: Str, tilt: F64, gap: F64, bow: F64) -> Text {
  (middle, radius) = extent(path)
  var lines = "", y = -radius
  while y < radius * (1.0 + bow) {
    from = middle + Point(-radius, y).tipped(tilt)
    via = middle + Point(0.0, y - bow * radius).tipped(tilt)
    to = middle + Point(radius, y).tipped(tilt)
    lines.add("M {from.x} {from.y} Q {via.x} {via.y} {to.x} {to.y} ")
    y += gap
  }

  lines
}

// An even tone.
pub fn hatch(
  pen: Pen,
  path: Str,
  tilt: F64 = -0.9,
  gap: F64 = 4.0,
  width: F64 = 0.9,
  ink: Ink = :black,
) {
  pen.inside(path, () => pen.line(ruling(path, tilt, gap, 0.0), width: width, ink: ink))
}

// A solid that's lit from the upper left. Its lines swell over the last `depth` of its dark side,
// and are crossed where that's darkest.
pub fn carve(pen: Pen, path: Str, ink: Ink, depth: F64, tilt: F64 = -0.25) {
  toward_light = Point(-depth, depth * 0.3)
  lines = ruling(path, tilt, 5.0, 0.5)
  crossing = ruling(path, tilt - 0.9, 5.0, 0.2)
  pen.fill(path, ink)
  pen.inside(path, () => {
    pen.line(lines, width: 0.35, ink: :gray)
    for step in 0..5 {
      shift = toward_light * (1.0 - 0.2 * F64(step))
      pen.outside(path, shift, () => pen.line(lines, width: 0.3 + 0.3 * F64(step)))
    }

    pen.outside(path, toward_light * 0.5, () => pen.line(crossing, width: 0.6))
  })

  pen.line(path, width: 2.2)
}
