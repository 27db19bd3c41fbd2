// Reads an SVG path as runs of short straight lines, so that tests can measure it.
import math { tau }
import ../rules/point { Point }

pub type Contour = List<Point>

const lines_per_curve = 12

table argument_count(command: Str) -> Size? {
  "z"        => 0
  "h" or "v" => 1
  "m" or "l" => 2
  "q"        => 4
  "c"        => 6
  "a"        => 7
  else       => none
}

// A browser would quietly stop at a mistake in a path. This panics.
pub fn contours_of(path: Str) -> List<Contour> {
  var contours = List<Contour>(), command = "M", numbers = List<F64>()
  for word in path.words() {
    if word.to_float() is some(number) {
      numbers.push(number)
    } else {
      if not numbers.is_empty() { panic("too few numbers in {path}") }
      command = word
    }

    count = argument_count(command.lower_ascii()) else panic("can't read {word} in {path}")
    if numbers.size == count {
      follow(edit contours, command, numbers)
      numbers.clear()

      // Any more points after a move are lines.
      if command is "M" | "m" {
        command = if command == "M" { "L" } else { "l" }
      }
    }
  }

  if not numbers.is_empty() { panic("too few numbers in {path}") }
  contours
}

fn follow(edit contours: List<Contour>, command: Str, numbers: [F64]) {
  here = contours.last()?.last() else Point {}
  kind = command.lower_ascii()
  base = if command == kind { here } else { Point {} }
  if kind == "m" { contours.push([]) }
  edit contour = contours[contours.size - 1]
  match kind {
    "z" => contour.push(contour[0])
    "h" => contour.push(Point(base.x + numbers[0], here.y))
    "v" => contour.push(Point(here.x, base.y + numbers[0]))
    "m" | "l" => contour.push(base + Point(numbers[0], numbers[1]))
    "a" => contour.extend(arc(here, numbers[..5], base + Point(numbers[5], numbers[6])))
    else => {
      controls = [here] + numbers.chunks(2).map(pair => base + Point(pair[0], pair[1]))
      contour.extend(shares().map(share => curve_at(controls, share)))
    }
  }
}

fn shares() -> List<F64> {
  List.filled_by(lines_per_curve, i => F64(i + 1) / F64(lines_per_curve))
}

fn curve_at(take controls: List<Point>, share: F64) -> Point {
  for count in reverse 1..controls.size {
    for i in 0..count { controls[i] = controls[i].toward(controls[i + 1], share) }
  }

  controls[0]
}

// This works in units of the two radii, in which the arc is part of a unit circle.
fn arc(from: Point, form: [F64], to: Point) -> List<Point> {
  if form[2] != 0.0 { panic("can't read a tilted arc") }
  (is_large, turn) = (form[3] == 1.0, 2.0 * form[4] - 1.0)
  chord = Point((to.x - from.x) / form[0], (to.y - from.y) / form[1])

  // Radii that are too small to span the chord grow until they do.
  growth = max(1.0, chord.length() / 2.0)
  half = min(1.0, chord.length() / 2.0)
  rise = (1.0 - half * half).sqrt() * if is_large { -turn } else { turn }
  center = chord.with_length(half) + Point(-chord.y, chord.x).with_length(rise)
  angle = if is_large { tau - 2.0 * half.asin() } else { 2.0 * half.asin() }
  shares().map(share => {
    offset = (center - center.tipped(-turn * angle * share)) * growth
    from + Point(offset.x * form[0], offset.y * form[1])
  })
}

// Whether filling the contours would cover a point.
pub fn encloses(contours: [Contour], point: Point) -> Bool {
  var winding = 0
  for contour in contours {
    for i, from in contour {
      to = contour[(i + 1) % contour.size]
      if (from.y <= point.y) == (to.y <= point.y) { continue }
      crossing = from.x + (to.x - from.x) * (point.y - from.y) / (to.y - from.y)
      if crossing > point.x {
        winding += if from.y < to.y { 1 } else { -1 }
      }
    }
  }

  winding != 0
}

pub fn passes_near(contours: [Contour], point: Point, distance: F64) -> Bool {
  for contour in contours {
    for i in 1..contour.size {
      (along, offset) = (contour[i] - contour[i - 1], point - contour[i - 1])
      share = (along.x * offset.x + along.y * offset.y) / max(along.length().powi(2), 1e-12)
      if offset.distance_to(along * share.clamp(0.0, 1.0)) <= distance { return true }
    }
  }

  false
}

test "straight lines may be absolute or relative" {
  expect contours_of("M 1 1 3 1 v 2 H 0 Z m 4 4 l 1 0") == [
    [Point(1.0, 1.0), Point(3.0, 1.0), Point(3.0, 3.0), Point(0.0, 3.0), Point(1.0, 1.0)],
    [Point(5.0, 5.0), Point(6.0, 5.0)],
  ]
}

test "each kind of curve bulges as far as it should" {
  (path, middle) = each(
    ("M 2 0 q 4 8 8 0", Point(6.0, 4.0)),
    ("M 0 0 C 0 8 8 8 8 0", Point(4.0, 6.0)),
    ("M 0 0 A 5 5 0 0 1 8 0", Point(4.0, -2.0)),
    ("M 0 0 A 5 5 0 1 0 8 0", Point(4.0, 8.0)),
    ("M 2 0 a 2 1 0 0 0 8 0", Point(6.0, 2.0)),
  )
  expect contours_of(path)[0][lines_per_curve / 2].distance_to(middle) < 1e-9
}

test "a point is inside a square, near its edge or neither" {
  square = contours_of("M 0 0 h 10 v 10 h -10 Z")
  points = [Point(5.0, 5.0), Point(-1.0, 5.0), Point(12.0, 12.0)]
  expect points.map(point => encloses(square, point)) == [true, false, false]
  expect points.map(point => passes_near(square, point, 2.0)) == [false, true, false]
}
