// The hotel and the steeple on the near side of the square. They're built to fit the distractions,
// so that each has something to stand on.
import ../rules/climb { queue_spot, stair_center, stair_radius }
import ../rules/lure { Route }
import ../rules/point { Point }
import ./hatching { carve, hatch }
import ./pen { Pen, box, circle }

const wall = -236.0
const width = 300.0

pub fn draw_hotel(pen: Pen, routes: [Route]) {
  for route in reverse routes {
    spot = route.stops[0]
    match route.thing {
      :weathercock => pen.placed(spot, () => draw_steeple(pen, spot.y))
      :marigolds => draw_front(pen, spot)
      :cheese => draw_bracket(pen, pulley_of(route))
      :umbrella | :rival | :canary | :butterfly => {}
    }
  }
}

// The cheese is hoisted from here.
pub fn pulley_of(route: Route) -> Point { route.stops[route.stops.size - 1] + Point(0.0, 90.0) }

// The origin is at the weathercock.
fn draw_steeple(pen: Pen, height: F64) {
  pen.line("M 0 -20 V -80 M -22 -48 h 44", width: 2.4)
  pen.write("W", Point(-32.0, -53.0), 14.0)
  pen.write("E", Point(30.0, -53.0), 14.0)
  carve(pen, box(-34.0, 10.0 - height, 68.0, height - 190.0), :plaster, 20.0)
  carve(
    pen,
    "M 0 -66 C -6 -120 -46 -128 -40 -164 L -44 -182 44 -182 40 -164 C 46 -128 6 -120 0 -66 Z",
    :verdigris,
    26.0,
  )
  pen.shape(circle(0.0, -68.0, 6.0), :verdigris)
  pen.shape(circle(0.0, -214.0, 21.0), :white)
  pen.dashes(circle(0.0, -214.0, 17.0), 0.1, 8.8, 2.0, :black)
  pen.line("M 0 -200 v -14 l 9 -5", width: 1.6)
}

fn draw_front(pen: Pen, pot: Point) {
  eaves = pot.y + 56.0
  left = wall - width
  carve(
    pen,
    "M {left - 12.0} {eaves} L {left + 40.0} {eaves + 70.0} {wall - 90.0} {eaves + 70.0} {wall + 12.0} {eaves} Z",
    :tile,
    50.0,
    tilt: 1.3,
  )
  pen.shape(box(left, 10.0, width, eaves - 10.0), :plaster, outline: 1.8)
  hatch(pen, box(left, 10.0, width, eaves - 10.0), tilt: 0.0, gap: 5.0, width: 0.35, ink: :gray)
  hatch(pen, box(left, eaves - 14.0, width, 14.0))
  hatch(pen, box(wall - 12.0, 10.0, 12.0, eaves - 10.0))
  for bay in 0..3 {
    x = left + 56.0 + 90.0 * F64(bay)
    arch = "M {x - 30.0} 10 L {x - 30.0} 110 C {x - 30.0} 150 {x + 30.0} 150 {x + 30.0} 110 L {x + 30.0} 10"
    hatch(pen, arch, tilt: 1.57, ink: :gray)
    pen.line(arch, ink: :slate)
    var sill = pot.y - 40.0
    while sill > 195.0 {
      pen.placed(Point(x, sill), () => draw_window(pen))
      sill -= 110.0
    }
  }

  pen.shape(box(left + 14.0, 146.0, width - 36.0, 26.0), :paper)
  pen.write("HOTEL BELLEVUE", Point(left + width / 2.0, 153.0), 17.0, face: :spaced, room: 240.0)
  draw_bracket(pen, pot - Point(0.0, 46.0))
  draw_balcony(pen)
}

// The back of the longest queue stands on it, and comes down by a winding stair.
fn draw_balcony(pen: Pen) {
  (newel, end) = (stair_center.x, queue_spot(9.0))
  var edge = "M {newel - 30.0} 0"
  for step in 1..=8 {
    rise = stair_radius * (F64(step) / 4.0 - 1.0)
    reach = 30.0 + (stair_radius * stair_radius - rise * rise).sqrt()
    pen.shape(box(newel - reach, stair_center.y + rise - 5.0, reach, 5.0), :leather)
    edge.add(" L {newel - reach} {stair_center.y + rise - 3.0}")
  }

  pen.line(edge, width: 2.4)
  pen.shape(box(newel - 3.0, 0.0, 6.0, end.y), :leather)
  pen.shape(box(newel, end.y - 6.0, wall - newel, 6.0), :leather)
  draw_bracket(pen, end)
}

fn draw_window(pen: Pen) {
  pen.shape(box(-15.0, 0.0, 30.0, 60.0), :haze)
  hatch(pen, "M -15 20 L 15 44 15 60 -15 60 Z", gap: 3.0, ink: :slate)
  pen.line("M 0 0 v 60 M -15 38 h 30 M -21 -3 h 42")
  for x in [-29.0, 15.0] {
    pen.shape(box(x, 0.0, 14.0, 60.0), :verdigris)
    hatch(pen, box(x, 0.0, 14.0, 60.0), tilt: 0.0, gap: 5.0, width: 0.7)
  }
}

// A shelf that reaches from the wall to just past `end`.
fn draw_bracket(pen: Pen, end: Point) {
  pen.line(
    "M {wall} {end.y - 50.0} Q {wall + 10.0} {end.y - 10.0} {end.x} {end.y - 6.0}",
    width: 2.4,
  )
  pen.line(circle(wall + 10.0, end.y - 15.0, 7.0), width: 1.6)
  pen.shape(box(wall, end.y - 6.0, end.x - wall + 26.0, 6.0), :leather)
}
