// The yellow things. Each is drawn facing right, with the origin at the spot that tourists look at.
import math { tau }
import ../rules/lure { Lure, Thing }
import ../rules/point { Point }
import ../rules/sight { Leader }
import ../rules/ticks { to_seconds }
import ./hotel { pulley_of }
import ./paper { Paper }
import ./pen { Pen, box, circle, oval }
import ./yellow { gild }

// The player's own has a blue ribbon, to match the sightlines of those who follow it.
pub fn draw_umbrella(pen: Pen) {
  claim Paper.gild called

  pen.limb("M 0 32 V -50 a 7 7 0 0 0 -14 0", 2.4, :navy)
  gild(
    pen,
    "M -44 -10 C -40 36 40 36 44 -10 q -11 8 -22 -2 q -11 8 -22 -1 q -11 9 -22 1 q -11 10 -22 2 Z",
    true,
  )
  pen.line("M -22 -12 Q -20 16 0 24 Q 20 16 22 -12", width: 0.9)
  pen.line(
    "M 27 -7 q -1 14 -10 24 M 31 -6 q -1 11 -8 20 M 35 -6 q -1 8 -6 16 M 39 -7 l -3 10",
    width: 0.5,
  )
  pen.shape("M 0 -26 l -14 6 v -12 l 28 12 v -12 Z", :navy)
}

pub fn draw_lure(pen: Pen, lure: Lure) {
  proved require lure.route.thing != :umbrella
  claim (Paper.gild called) == lure.is_yellow()

  if lure.route.thing == :cheese {
    pulley = pulley_of(lure.route)
    pen.line("M {pulley.x} {pulley.y - 12.0} V {lure.position.y + 38.0}")
    pen.shape(circle(pulley.x, pulley.y - 12.0, 6.0), :gray)
  }

  pen.placed(lure.position, facing: lure.facing(), () => {
    draw_thing(pen, lure.route.thing, to_seconds(lure.age), lure.is_yellow())
  })
}

// A picture of what someone was following, for a study on a plate.
pub fn draw_likeness(pen: Pen, leader: Leader) { draw_thing(pen, leader.thing, 0.0, true) }

fn draw_thing(pen: Pen, thing: Thing, seconds: F64, is_yellow: Bool) {
  match thing {
    :rival => draw_parasol(pen, is_yellow)
    :marigolds => draw_marigolds(pen, seconds, is_yellow)
    :canary => draw_canary(pen, seconds, is_yellow)
    :weathercock => draw_weathercock(pen, seconds, is_yellow)
    :cheese => draw_cheese(pen, is_yellow)
    :butterfly => draw_butterfly(pen, seconds, is_yellow)
    :umbrella => draw_umbrella(pen)
  }
}

// The rival himself is drawn apart from his parasol, so that he can pass behind the tower.
pub fn draw_rival(pen: Pen, lure: Lure) {
  step = 15.0 * (lure.position.x / 11.0).sin()
  pen.placed(Point(lure.position.x, 4.0), facing: lure.facing(), () => {
    for foot in [-30.0 - step, -30.0 + step] {
      pen.limb("M -30 58 L {foot} 5", 7.0, :gray)
      pen.fill(oval(foot + 5.0, 2.0, 11.0, 3.5), :black)
    }

    pen.shape("M -42 108 Q -20 116 -15 92 L -18 56 -36 56 -56 30 Q -44 70 -42 108 Z", :scarlet)
    pen.line("M -43 58" + " l 9 3 m -9 1".repeat(12), width: 0.6)
    pen.limb("M 0 84 V {lure.position.y - 10.0}", 1.6, :leather)
    pen.limb("M -28 102 Q -18 80 -4 98", 6.0, :scarlet)
    pen.shape(circle(0.0, 100.0, 4.5), :white)
    pen.shape("M -18 126 l 11 -3 -11 -5 A 12 13 0 1 0 -18 126 Z", :fair)
    pen.line("M -30 121 q 2 -9 11 -4 q 8 -5 11 1 M -25 127 h 4", width: 2.0)
    pen.shape("M -48 129 l 34 6 v 3 l -7 -1 -3 26 -22 -4 5 -25 -7 -2 Z", :black)
  })
}

fn draw_parasol(pen: Pen, is_yellow: Bool) {
  if not is_yellow {
    return gild(pen, "M 0 34 L 9 -24 0 -32 -9 -24 Z M 0 34 L 2 -30", false)
  }

  pen.dashes("M -38 -18 Q 0 -25 39 -18", 0.1, 9.4, 6.0, :scarlet)
  gild(pen, "M -42 -12 Q -10 2 0 34 Q 10 2 42 -12 Q 0 -22 -42 -12 Z", true)
  pen.line("M -17 -16 Q -4 4 0 34 Q 4 4 17 -16 M 23 -14 l -11 15 M 29 -13 l -9 9", width: 0.8)
}

fn draw_marigolds(pen: Pen, seconds: F64, is_yellow: Bool) {
  for (x, y) in [(-12.0, 17.0), (13.0, 18.0), (-23.0, -2.0), (23.0, -1.0), (0.0, 3.0)] {
    bloom = Point(x + 2.0 * (seconds * 2.0 + x).sin(), y)
    pen.line("M 0 -24 Q {x * 0.3} -8 {bloom.x} {bloom.y}", width: 2.4, ink: :green)
    pen.placed(bloom, size: if is_yellow { 1.0 } else { 0.6 }, () => {
      gild(pen, petals(), is_yellow)
      pen.dashes(circle(0.0, 0.0, 6.0), 1.5, 2.7, 0.8, :black)
    })
  }

  pen.shape("M -15 -26 L -11 -46 11 -46 15 -26 Z {box(-18.0, -26.0, 36.0, 7.0)}", :leather)
}

fn petals() -> Text {
  var path = "M 0 11"
  for i in 1..=10 {
    notch = Point(0.0, 11.0).tipped(tau * F64(i) / 10.0)
    path.add(" A 3.6 3.6 0 0 0 {notch.x} {notch.y}")
  }

  path
}

fn draw_canary(pen: Pen, seconds: F64, is_yellow: Bool) {
  flap = 28.0 * (seconds * 16.0).sin()
  pen.line("M -2 -12 l -2 -9 h 5 M 5 -12 l -1 -9 h 5")
  pen.shape("M 23 14 l 11 -3 -11 -4 Z", :rose)
  gild(
    pen,
    "M -40 4 L -16 4 Q -4 8 4 12 C 8 26 28 22 24 6 C 20 -18 -6 -18 -18 -4 L -38 -6 -33 -1 Z",
    is_yellow,
  )
  gild(pen, "M 8 4 Q 2 {6.0 + flap} -22 {2.0 + flap} Q -16 -8 0 -5 Z", is_yellow)
  pen.fill(circle(17.0, 13.0, 1.9), :black)
}

fn draw_weathercock(pen: Pen, seconds: F64, is_yellow: Bool) {
  pen.placed(Point {}, facing: 0.85 + 0.15 * (seconds * 1.3).cos(), () => {
    pen.shape(
      "M -34 -26 H 28 v 4 l 10 -4 -10 -4 v 4 M -34 -26 l -6 6 h 10 l 6 -6 -6 -6 h -10 Z",
      :slate,
    )
    pen.shape("M 13 30 q -3 10 4 6 q 3 9 6 0 q 8 2 3 -7 Z M 26 22 q 5 -9 -2 -9 Z", :scarlet)
    gild(
      pen,
      "M 0 -25 L -3 -14 Q -14 -12 -18 -2 Q -28 0 -32 -12 Q -38 2 -26 8 Q -38 10 -43 2 "
        + "Q -42 20 -26 18 Q -32 26 -41 22 C -26 42 -10 24 -8 9 Q 8 4 11 24 Q 16 36 27 28 L 35 24 26 21 "
        + "C 28 0 20 -12 5 -14 Z",
      is_yellow,
    )
    pen.line("M -9 -3 Q 6 -14 14 1 M -26 18 q 10 -2 13 -13 M -26 8 l 9 -5", width: 0.8)
    pen.fill(circle(21.0, 25.0, 1.6), :black)
  })
}

fn draw_cheese(pen: Pen, is_yellow: Bool) {
  pen.line("M 0 38 L -34 -18 M 0 38 L 34 -18")
  pen.shape(box(-36.0, -22.0, 72.0, 5.0), :leather)
  gild(pen, "M -30 -17 H 30 V 10 Q 24 24 4 25 L -30 6 Z", is_yellow)
  pen.line(
    "M -30 6 L 30 10 {circle(-16.0, -6.0, 4.5)} {circle(10.0, -9.0, 3.0)} {circle(20.0, 0.0, 4.0)}",
    width: 0.9,
  )
}

fn draw_butterfly(pen: Pen, seconds: F64, is_yellow: Bool) {
  spread = 0.75 + 0.25 * (seconds * 11.0).cos()
  for side in [-1.0, 1.0] {
    pen.placed(Point {}, tilt: 0.3, facing: side * spread, () => {
      gild(pen, "M 0 4 Q 12 30 36 26 Q 32 4 20 -1 Q 32 -10 22 -24 Q 4 -24 0 -4 Z", is_yellow)
      pen.line("M 20 -1 H 2 L 28 20 M 2 -2 L 18 -18 M 0 10 q 2 12 8 16", width: 0.7)
      pen.fill(circle(20.0, 9.0, 2.2), :scarlet)
      pen.line("M 0 10 V -12", width: 3.4)
    })
  }
}
