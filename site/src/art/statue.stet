import ../rules/monument { Monument }
import ./hatching { carve }
import ./ink { Ink }
import ./pen { Pen, box, circle, oval }
import ./statues/cat { draw_cat, far_eye }
import ./statues/head { draw_head }
import ./statues/minerva { draw_minerva }

table material(monument: Monument) -> Ink {
  :head    => :stone
  :cat     => :verdigris
  :minerva => :marble
}

// All but its eyes, which move.
pub fn draw_statue(pen: Pen, monument: Monument) {
  pen.placed(monument.eye(), () => match monument {
    :head => draw_head(pen)
    :cat => draw_cat(pen)
    :minerva => draw_minerva(pen)
  })

  width = if monument == :head { 410.0 } else { 500.0 }
  carve(pen, box(160.0, 10.0, width, 114.0), :stone, 100.0, tilt: 0.0)
  carve(pen, box(146.0, 124.0, width + 28.0, 20.0), :stone, 24.0, tilt: 0.0)
}

// The statue is half asleep at an `interest` of 0, and stares back at the tower at 1.
pub fn draw_statue_eyes(pen: Pen, monument: Monument, interest: F64) {
  pen.placed(monument.eye(), () => {
    draw_eye(pen, monument, interest)
    if monument == :cat { pen.placed(far_eye, () => draw_eye(pen, monument, interest)) }
  })
}

fn draw_eye(pen: Pen, monument: Monument, interest: F64) {
  almond = "M -33 -2 C -20 26 18 26 35 -2 C 18 -22 -18 -22 -33 -2 Z"
  x = 8.0 - 23.0 * interest
  lid = 3.0 + 23.0 * interest
  pen.fill(almond, :white)
  pen.inside(almond, () => {
    pen.shape(circle(x, 1.0, 14.0), :haze, outline: 1.6)
    pen.fill(
      if monument == :cat { oval(x, 1.0, 3.0 + 5.0 * interest, 13.0) } else { circle(x, 1.0, 7.5) },
      :black,
    )
    pen.fill(circle(x - 4.0, 6.0, 2.5), :white)
    pen.shape("M -33 -2 C -20 {lid} 18 {lid} 35 -2 V 30 H -33 Z", material(monument), outline: 3.0)
  })

  pen.line(almond, width: 2.4)
}
