// The sky, the far side of the square and the pavement. They're pale, so that the tower stands out.
import random
import ../rules/point { Point }
import ./hatching { hatch }
import ./pen { Pen, box, circle, oval, segment }

// Fills the picture from `bottom` to `top`, and out to `reach` on each side.
pub fn draw_town(pen: Pen, reach: F64, bottom: F64, top: F64) {
  draw_sky(pen, reach, top)
  draw_street(pen, reach, 9)
  pen.placed(Point {}, facing: -1.0, () => draw_street(pen, reach, 2))
  pen.faded(0.6, () => pen.fill(box(-reach, 0.0, 2.0 * reach, top), :paper))
  draw_pavement(pen, reach, bottom)
}

fn draw_sky(pen: Pen, reach: F64, top: F64) {
  pen.fill(box(-reach, 0.0, 2.0 * reach, top), :sky)
  var y = 150.0
  while y < top {
    pen.line(segment(Point(-reach, y), Point(reach, y)), width: 2.0 * y / top, ink: :blue)
    y += 5.5
  }

  for (x, height, size) in [
    (-1150.0, 640.0, 1.4), (-690.0, 760.0, 1.2), (-40.0, 640.0, 0.8), (760.0, 620.0, 1.3),
    (980.0, 930.0, 1.0), (-560.0, 1080.0, 0.9), (90.0, 1300.0, 1.2),
  ] {
    pen.placed(Point(x, height), size: size, () => draw_cloud(pen))
  }
}

fn draw_cloud(pen: Pen) {
  cloud = "M -170 0 Q -150 26 -112 20 Q -108 58 -62 52 Q -44 100 8 84 Q 50 92 60 54 "
    + "Q 104 62 114 24 Q 160 26 185 0 Q 0 -14 -170 0 Z"
  pen.fill(cloud, :white)
  pen.outside(cloud, Point(-10.0, 18.0), () => hatch(pen, cloud, tilt: -0.3, ink: :gray))
  pen.line("{cloud} M -62 52 Q -40 50 -32 34 M 60 54 Q 52 36 30 34", ink: :slate)
}

// A row of houses, outward from the middle, so that a wider window only adds to its ends.
fn draw_street(pen: Pen, reach: F64, seed: Int) {
  var rng = random.new(seed), x = 0.0, number = 0
  while x < reach {
    (bays, floors) = (2 + rng.below(3), 3 + rng.below(3))
    pen.placed(Point(x, 0.0), () => draw_house(pen, bays, floors, (number + seed) % 4))
    x += F64(bays) * 44.0 + 16.0
    number += 1
  }
}

fn draw_house(pen: Pen, bays: Int, floors: Int, style: Int) {
  (width, height) = (F64(bays) * 44.0 + 16.0, F64(floors) * 62.0 + 30.0)
  pen.placed(Point(width / 2.0, height), () => draw_roof(pen, width / 2.0, style))
  pen.shape(box(0.0, 0.0, width, height), if style % 2 == 0 { :plaster } else { :paper })
  hatch(pen, box(0.0, height - 16.0, width, 16.0))
  for bay in 0..bays {
    x = 20.0 + F64(bay) * 44.0
    pen.shape("M {x - 5.0} 0 v 48 a 15 15 0 0 0 30 0 v -48 Z", :haze)
    for floor in 1..floors {
      y = 26.0 + F64(floor) * 62.0
      pen.shape(box(x, y, 20.0, 34.0), :haze)
      pen.line("M {x + 10.0} {y} v 34 M {x} {y + 20.0} h 20 M {x - 4.0} {y - 3.0} h 28")
    }
  }
}

fn draw_roof(pen: Pen, half: F64, style: Int) {
  roof = match style {
    0 => "M {-half} 0 L 0 {half} {half} 0 Z"
    3 => "M {-half} 0 C {-half} 90 -14 96 -8 124 L 0 170 8 124 C 14 96 {half} 90 {half} 0 Z"
    else => "M {-half - 5.0} 0 L {22.0 - half} 48 {half - 22.0} 48 {half + 5.0} 0 Z"
  }

  if style != 3 { pen.shape(box(half - 44.0, 0.0, 16.0, 72.0), :plaster) }
  pen.shape(roof, if style == 3 { :verdigris } else { :tile })
  hatch(pen, roof, tilt: 1.57, gap: 6.0)
}

// The cobbles grow toward the front.
fn draw_pavement(pen: Pen, reach: F64, bottom: F64) {
  pen.fill(box(-reach, bottom, 2.0 * reach, 14.0 - bottom), :plaster)
  var rng = random.new(1), cobbles = "", y = 8.0, width = 16.0
  while y > bottom - width {
    var x = -reach - width * rng.float()
    while x < reach {
      if rng.chance(0.75) {
        cobbles.add("M {x} {y} q {width * 0.4} {-width * 0.25} {width * 0.8} 0 ")
      }

      x += width
    }

    y -= width * 0.4
    width += 2.0
  }

  pen.line(cobbles, width: 0.9, ink: :gray)
  pen.line(segment(Point(-reach, 14.0), Point(reach, 14.0)), ink: :gray)
}

// The backs of the people who got here first, and who are the reason for the tower.
pub fn draw_crowd(pen: Pen) {
  var rng = random.new(5)
  for row in 0..2 {
    for i in 0..15 {
      spot =
        Point(140.0 + 36.0 * F64(i) + 18.0 * F64(row) + 8.0 * rng.float(), 18.0 - 14.0 * F64(row))
      has_top_hat = rng.chance(0.5)
      pen.placed(spot, size: 0.85 + 0.25 * rng.float(), () => draw_bystander(pen, has_top_hat))
    }
  }
}

fn draw_bystander(pen: Pen, has_top_hat: Bool) {
  coat = if has_top_hat {
    "M -12 0 L -13 22 -19 22 -18 60 Q 0 76 18 60 L 19 22 13 22 12 0 3 0 0 20 -3 0 Z"
  } else {
    "M -23 0 Q -22 30 -11 42 L -15 60 Q 0 74 15 60 L 11 42 Q 22 30 23 0 Z"
  }

  hat = if has_top_hat {
    "M -15 82 h 30 v 3 h -6 l 1 18 h -20 l 1 -18 h -6 Z"
  } else {
    oval(0.0, 83.0, 17.0, 8.0)
  }

  for part in [coat, circle(0.0, 77.0, 10.0), hat] {
    pen.fill(part, :stone)
    pen.line(part, ink: :slate)
  }

  hatch(pen, coat, tilt: if has_top_hat { -0.9 } else { 1.5 }, gap: 3.5, ink: :slate)
}
