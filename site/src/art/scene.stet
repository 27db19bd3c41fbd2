// Everything that moves, from back to front.
import ../rules/figure { Figure }
import ../rules/tour { Tour, look_ticks }
import ./pen { Pen }
import ./statue { draw_statue_eyes }
import ./tourist { draw_body, draw_face, draw_pointing_arm, draw_sightline }

pub fn draw_scene(pen: Pen, tour: Tour, figures: [Figure]) {
  draw_statue_eyes(pen, tour.monument, F64(tour.ticks_looking) / F64(look_ticks))
  draw_party(pen, tour, figures)
}

// Sightlines cross the bodies, and faces go on last, so that every gaze can be read.
fn draw_party(pen: Pen, tour: Tour, figures: [Figure]) {
  for figure in reverse figures {
    stride = if figure.role == :climbing { (tour.progress * 50.0).sin() } else { 0.0 }
    if figure.role != :standing { draw_body(pen, figure, stride: stride) }
  }

  for figure in figures {
    if figure.role == :standing { draw_body(pen, figure) }
  }

  for figure in figures {
    pen.faded(if figure.role == :queueing { 0.3 } else { 1.0 }, () => draw_sightline(pen, figure))
    draw_pointing_arm(pen, figure)
  }

  is_alarmed = tour.is_in_danger()
  for figure in reverse figures { draw_face(pen, figure, is_alarmed: is_alarmed) }
}
