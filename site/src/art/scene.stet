// Everything that moves, from back to front.
import ../rules/figure { Figure }
import ../rules/tour { Tour }
import ./marks { draw_glory, draw_goal, draw_ooh, draw_plumb_line, draw_trunk, draw_warning }
import ./paper { Paper }
import ./pen { Pen }
import ./statue { draw_statue_eyes }
import ./things { draw_lure, draw_rival, draw_umbrella }
import ./tourist { draw_body, draw_eyes, draw_halo, draw_head, draw_pointing_arm, draw_sightline }

// The title's tour has no goal to aim for, and a plate has no prompts at all.
pub type Purpose = play | title | plate

pub fn draw_scene(pen: Pen, tour: Tour, figures: [Figure], purpose: Purpose) {
  // Only the umbrella and the tour's own distractions can be yellow.
  claim never uses Paper.gild except [draw_lure, draw_umbrella]
  claim before draw_lure(_, drawn) {
    any lure in tour.sights.lures { identical(lure, drawn) }
  }

  // None is left out, and while a tour goes on, each that's about to turn yellow has its ring.
  claim every lure in tour.sights.lures { draw_lure(lure: lure) called }
  claim if purpose != :plate and tour.ending() is none {
    every lure in tour.sights.lures { not lure.is_warning() or draw_warning(lure: lure) called }
  }

  draw_statue_eyes(pen, tour.monument, tour.share_seen())
  for lure in tour.sights.lures {
    if lure.route.thing == :rival { draw_rival(pen, lure) }
  }

  if purpose != :plate { draw_halos(pen, figures) }
  draw_trunk(pen)
  draw_bodies(pen, tour, figures)
  if purpose != :plate { draw_heads(pen, tour, figures) }
  if purpose != :plate and tour.ending() is none { draw_prompts(pen, tour, figures, purpose) }
  if tour.ending() == :saw { draw_glory(pen, tour.monument.eye()) }

  // In play, nothing may hide a lure. A plate is a portrait, so there the heads go in front.
  for lure in tour.sights.lures { draw_lure(pen, lure) }
  pen.placed(tour.sights.umbrella, () => draw_umbrella(pen))
  if purpose == :plate { draw_heads(pen, tour, figures) }

  // Eyes are too small to hide a lure, and go over everything so that every gaze can be read.
  for figure in figures { draw_eyes(pen, figure) }
}

fn draw_halos(pen: Pen, figures: [Figure]) {
  for figure in figures {
    if figure.is_loyal() and figure.role is :standing | :climbing { draw_halo(pen, figure) }
  }
}

fn draw_prompts(pen: Pen, tour: Tour, figures: [Figure], purpose: Purpose) {
  if figures.first_where(figure => figure.role == :climbing) is some(climber) {
    if not climber.is_loyal() { draw_ooh(pen, climber.pose.eye()) }
  } else if purpose == :play {
    draw_goal(pen, tour)
  }

  for lure in tour.sights.lures {
    if lure.is_warning() { draw_warning(pen, lure) }
  }
}

// The sightlines and the plumb line cross the bodies.
fn draw_bodies(pen: Pen, tour: Tour, figures: [Figure]) {
  for figure in reverse figures {
    stride = if figure.role == :climbing { (tour.progress * 50.0).sin() } else { 0.0 }
    if figure.role != :standing { draw_body(pen, figure, stride: stride) }
  }

  for figure in figures {
    if figure.role == :standing { draw_body(pen, figure) }
  }

  // The queue's faint lines go underneath, or they would wash out the tower's.
  for figure in reverse figures {
    pen.faded(if figure.role == :queueing { 0.3 } else { 1.0 }, () => draw_sightline(pen, figure))
    draw_pointing_arm(pen, figure)
  }

  if figures.any(figure => figure.role == :standing) { draw_plumb_line(pen, tour) }
}

// Heads go on from the back of the queue, and then upward, so that no hat hides the face above.
fn draw_heads(pen: Pen, tour: Tour, figures: [Figure]) {
  is_alarmed = tour.is_in_danger()
  upward = figures.reversed().sorted_by(figure => {
    if figure.role == :queueing { figure.pose.feet.y } else { figure.pose.eye().y }
  })

  for figure in upward { draw_head(pen, figure, is_alarmed) }
}
