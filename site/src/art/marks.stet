// What the player steers by: the trunk and its plumb line, the warnings, and the statue's eye.
import math { tau }
import ../rules/lure { Lure, warning_ticks }
import ../rules/point { Point }
import ../rules/tour { Tour, dangerous_strain, viewpoint_radius }
import ../rules/tower { trunk_half_width, trunk_height }
import ./ink { Ink }
import ./pen { Pen, box, circle, oval, segment }

// The trunk has a scale along its front, which is red toward each end.
pub fn draw_trunk(pen: Pen) {
  (half, safe) = (trunk_half_width, trunk_half_width * dangerous_strain)
  pen.shape(box(-half, 0.0, 2.0 * half, trunk_height), :leather, outline: 1.8)
  pen.line("M {-half} 2" + " h {2.0 * half} m {-2.0 * half} 3".repeat(17), width: 0.4)
  for x in [-58.0, 48.0] { pen.shape(box(x, 0.0, 10.0, trunk_height), :slate) }
  pen.shape(box(-7.0, 36.0, 14.0, 11.0), :stone)
  pen.shape(box(-half, 6.0, 2.0 * half, 22.0), :scarlet)
  pen.shape(box(-safe, 6.0, 2.0 * safe, 22.0), :white)
  for i in -4..=4 {
    pen.line("M {F64(i) * safe / 5.0} 6 v {if i == 0 { 22 } else { 8 }}")
  }
}

// It hangs from the center of weight.
pub fn draw_plumb_line(pen: Pen, tour: Tour) {
  center = tour.center_of_weight()
  ink: Ink = if tour.is_in_danger() { :scarlet } else { :black }
  cord = segment(center, Point(center.x, 30.0))
  bob = "M {center.x} 8 l 10 22 a 10.5 10.5 0 1 1 -20 0 Z"
  pen.line("{cord} {bob}", width: 4.6, ink: :white)
  pen.line(cord, width: 1.8, ink: ink)
  pen.shape(bob, ink)
  pen.shape(circle(center.x, center.y, 6.0), :white)
  pen.fill(circle(center.x, center.y, 3.0), ink)
}

// A ring closes round a distraction, which turns yellow when it has.
pub fn draw_warning(pen: Pen, lure: Lure) {
  draw_dial(pen, lure.position, 46.0, F64(lure.ticks_in_view) / F64(warning_ticks), :scarlet)
}

pub fn draw_goal(pen: Pen, tour: Tour) {
  draw_dial(pen, tour.monument.viewpoint(), viewpoint_radius, tour.share_seen(), :navy)
  pen.placed(tour.monument.viewpoint() + Point(-20.0, viewpoint_radius + 28.0), () => {
    pen.shape(box(-58.0, -16.0, 116.0, 32.0), :navy)
    pen.write("Hold here", Point(0.0, -7.0), 23.0, face: :italic, ink: :white, room: 106.0)
  })
}

// Rays burst from the statue's eye when it has been met.
pub fn draw_glory(pen: Pen, eye: Point) {
  for i in 0..24 {
    ray = "M 0 48 L -3.5 64 0 {if i % 2 == 0 { 140 } else { 98 }} 3.5 64 Z"
    pen.placed(eye, tilt: tau * F64(i) / 24.0, () => pen.shape(ray, :white, outline: 0.9))
  }
}

// A climber who has stopped to stare says so.
pub fn draw_ooh(pen: Pen, eye: Point) {
  pen.placed(eye + Point(-46.0, 58.0), () => {
    pen.shape(oval(0.0, 0.0, 32.0, 18.0), :white)
    pen.shape("M 6 -16.5 L 24 -32 19 -13.5", :white)
    pen.write("Ooh!", Point(0.0, -7.0), 22.0, face: :italic, ink: :scarlet)
  })
}

fn draw_dial(pen: Pen, center: Point, radius: F64, share: F64, ink: Ink) {
  ring = circle(0.0, 0.0, radius)
  pen.placed(center, tilt: -tau / 4.0, facing: -1.0, () => {
    pen.line(ring, width: 9.0, ink: :white)
    pen.dashes(ring, 5.0, 6.0, 2.4, ink)
    if share > 0.0 {
      pen.dashes(ring, share * tau * radius, tau * radius, 7.0, ink)
    }
  })
}
