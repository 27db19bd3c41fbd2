// The outlines are sized by hand, so these hold them against tracings of the drawings.
import math { tau }
import ../rules/figure { Role, all_figures }
import ../rules/lure { Lure }
import ../rules/monument { Monument }
import ../rules/samples { erratic_tours }
import ../rules/species { Species }
import ../rules/tower { Pose }
import ./marks { draw_glory, draw_plumb_line, draw_trunk }
import ./paper { Paper }
import ./scene { draw_scene }
import ./statue { draw_statue_eyes }
import ./things { draw_lure, draw_rival, draw_umbrella }
import ./tourist { draw_body, draw_face, draw_pointing_arm, draw_sightline }
import ./tracing { Mark, Tracing, traced }

with Paper = Tracing()

const far_off = Point(0.0, 5000.0)

// This is negative for a point that's inside one of the discs.
fn distance_outside(discs: [Disc], point: Point) -> F64 {
  discs.map(disc => point.distance_to(disc.center) - disc.radius).min() else panic("no discs")
}

// The ink that lies farthest outside an outline, and how far outside, if any does.
fn stray_ink(marks: [Mark], outline: [Disc]) -> (Point, F64)? {
  if marks.is_empty() { panic("nothing was drawn") }
  var strays = List<(Point, F64)>()
  for mark in marks {
    nib = mark.half_width()
    for point in mark.points() {
      if outline.any(disc => point.distance_to(disc.center) + nib <= disc.radius) { continue }
      for turn in 0..12 {
        edge = point + Point(0.0, nib).tipped(tau * F64(turn) / 12.0)
        distance = distance_outside(outline, edge)
        if distance > 0.0 and mark.can_show_at(edge) { strays.push((edge, distance)) }
      }
    }
  }

  strays.max_by(stray => stray.1)
}

fn expect_covered_in_any_direction(pose: Pose, role: Role, stride: F64) {
  for turn in 0..16 {
    for distance in [25.0, 300.0] {
      umbrella = pose.eye() + Point(0.0, distance).tipped(tau * F64(turn) / 16.0)
      figure = Figure(pose, role, Sights { umbrella })
      marks = traced(pen => {
        draw_body(pen, figure, stride: stride)
        draw_pointing_arm(pen, figure)
        draw_face(pen, figure, is_alarmed: turn % 2 == 0)
      })

      expect stray_ink(marks, outline_of(figure)) is none
    }
  }
}

test "an outline covers any species in the tower, however it leans and wherever it looks" {
  set_time_limit(120s)
  (tilt, foothold_tilt) = each((0.0, 0.0), (1.2, 1.1), (0.1, -1.2), (-0.7, 0.0), (0.0, 1.0))
  pose = Pose { species: each(Species.all), feet: Point {}, tilt, foothold_tilt }
  expect_covered_in_any_direction(pose, :standing, 0.0)
}

test "an outline covers any species as it climbs" {
  set_time_limit(120s)
  pose = Pose { species: each(Species.all), feet: Point {}, tilt: 0.16 }
  expect_covered_in_any_direction(pose, :climbing, each(-1.0, 1.0))
}

test "an outline covers the umbrella" {
  marks = traced(pen => pen.placed(far_off, () => draw_umbrella(pen)))
  expect stray_ink(marks, outline_of_things(Sights { umbrella: far_off })) is none
}

test "an outline covers the trunk" {
  marks = traced(pen => draw_trunk(pen))
  expect stray_ink(marks, outline_of_things(Sights { umbrella: far_off })) is none
}

test "an outline covers each distraction, white or yellow, all along its route" {
  set_time_limit(120s)
  monument = each(Monument.all)
  var lure = Lure(monument.routes()[each(0..monument.routes().size)])
  for _ in 0..120 {
    marks = traced(pen => {
      draw_lure(pen, lure)
      if lure.route.thing == :rival { draw_rival(pen, lure) }
    })

    expect stray_ink(marks, outline_of_things(Sights { umbrella: far_off, lures: [lure] })) is none
    for _ in 0..43 { lure.advance(monument.stage()) }
  }
}

test "outlines cover a plate's scene, but for its sightlines, plumb line and statue's eyes" (
  monument: Monument,
  seed: u16,
) {
  set_time_limit(120s)
  tour = erratic_tours(monument, seed).last() else panic("a tour has an instant")
  figures = all_figures(tour)
  coverable = traced(pen => {
    for figure in figures { draw_sightline(pen, figure) }
    draw_plumb_line(pen, tour)
    draw_statue_eyes(pen, monument, tour.share_seen())
    draw_glory(pen, monument.eye())
  })

  var marks = traced(pen => draw_scene(pen, tour, figures, :plate))
  marks.retain(mark => not coverable.any(other => other.contours == mark.contours))
  expect stray_ink(marks, figures.flat_map(outline_of) + outline_of_things(tour.sights)) is none
}

test "two discs overlap only if they do more than touch" {
  disc = Disc(Point(1.0, 1.0), 2.0)
  expect not disc.overlaps(Disc(Point(4.0, 5.0), 3.0))
  expect disc.overlaps(Disc(Point(4.0, 5.0), 3.01)) and disc.overlaps(Disc(Point(1.0, 1.0), 0.5))
}
