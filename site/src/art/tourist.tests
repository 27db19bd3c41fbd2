// These read each gaze back from a tracing of the whole scene.
import math { tau }
import random
import ../rules/figure { all_figures }
import ../rules/monument { Monument }
import ../rules/samples { erratic_aim, erratic_tours, left_alone }
import ../rules/sight { Sights }
import ../rules/tour { Tour }
import ../rules/tower { Pose }
import ../rules/tumble { Tumble }
import ./camera { Camera }
import ./paper { Paper }
import ./scene { Purpose, draw_scene }
import ./tracing { Mark, Paint, Tracing, hinged_at, paint_at, traced }

with Paper = Tracing()

fn is_along(direction: Point, other: Point) -> Bool {
  direction.with_length(1.0).distance_to(other.with_length(1.0)) < 0.01
}

fn farthest(marks: [Mark], from: Point) -> Point {
  points = marks.flat_map(mark => mark.contours[0])
  points.max_by(point => point.distance_to(from)) else panic("nothing was drawn")
}

// The middles of each eyeball and its pupil, which is a black spot inside a white one.
fn eyes_in(face: [Mark]) -> List<(Point, Point)> {
  face.filter(mark => mark.fills_with(:white)).filter_map(ball => {
    pupil = try face.first_where(mark => {
      mark.fills_with(:black) and mark.contours[0].all(point => ball.covers(point, margin: 0.2))
    })

    (ball.center(), pupil.center())
  })
}

// How many of a tourist's pupils have nothing drawn over their middles.
fn pupils_in_view(figure: Figure, marks: [Mark]) -> Int {
  pupils = eyes_in(hinged_at(marks, figure.pose.eye())).map(eye => eye.1)
  pupils.count(pupil => marks.last_where(mark => mark.covers(pupil))?.center() == pupil)
}

fn expect_face_toward(leader: Point, pose: Pose, marks: [Mark]) {
  gaze = leader - pose.eye()
  face = hinged_at(marks, pose.eye())
  eyes = eyes_in(face)
  expect eyes.size == 2
  for (ball, pupil) in eyes {
    expect is_along(pupil - ball, gaze) and pupil.distance_to(ball) > 3.0

    // No hat, nose or pair of spectacles hides it.
    expect face.last_where(mark => mark.covers(pupil))?.center() == pupil
  }

  // The nose sticks out on the leader's side, and the head is never upside down.
  skin = face.filter(mark => mark.fills_with(plumage_of(pose.species).skin))
  nose = farthest(skin, pose.eye()) - pose.eye()
  expect nose.length() > 22.0 and nose.x * gaze.x >= 0.0
  expect nose.with_length(1.0).distance_to(gaze.with_length(1.0)) < 0.85
  expect face[0].frame.up.y > 0.7
}

fn expect_arm_toward(leader: Point, figure: Figure, marks: [Mark]) {
  (pose, shoulder) = (figure.pose, pointing_shoulder(figure))
  expect shoulder.distance_to(pose.shoulders()) < 22.0
  fingertip = farthest(hinged_at(marks, shoulder), shoulder)
  expect is_along(fingertip - shoulder, leader - shoulder)
    and fingertip.distance_to(shoulder) > 40.0
}

fn expect_sightline_to(leader: Point, eye: Point, is_loyal: Bool, marks: [Mark]) {
  lines = marks.filter(mark => mark.contours[0][0] == eye and mark.paint != :ink(:white))
  expect lines.size == 1 and lines[0].contours == [[eye, leader]] and lines[0].opacity >= 0.3
  expect lines[0].paint == Paint.ink(if is_loyal { :navy } else { :scarlet })

  // The umbrella's is dotted, and any other is dashed.
  expect lines[0].form is :line(width, [dash, _]) and width > 2.0 and (dash < 1.0) == is_loyal
}

fn halos_in(marks: [Mark]) -> List<Point> {
  marks.filter(mark => mark.fills_with(:blue) and mark.opacity < 1.0).map(mark => mark.center())
}

fn expect_plain_gazes(tour: Tour, figures: [Figure], purpose: Purpose) {
  marks = traced(pen => draw_scene(pen, tour, figures, purpose))
  var haloed = List<Point>()
  for figure in figures {
    (leader, eye) = (figure.leader.position, figure.pose.eye())
    is_loyal = leader == tour.sights.umbrella
    expect_face_toward(leader, figure.pose, marks)
    expect_arm_toward(leader, figure, marks)
    expect_sightline_to(leader, eye, is_loyal, marks)

    // Those who fall land in a heap.
    expect figure.role == :falling or pupils_in_view(figure, marks) == 2
    if is_loyal and purpose != :plate and figure.role is :standing | :climbing { haloed.push(eye) }
  }

  halos = halos_in(marks)
  expect halos.size == haloed.size
  for i, eye in haloed { expect halos[i].distance_to(eye) < 10.0 }
}

test "everyone's eyes, nose, arm, sightline and halo show what it follows" (
  monument: Monument,
  seed: u16,
  purpose: Purpose,
) {
  set_time_limit(120s)
  for tour in erratic_tours(monument, seed) { expect_plain_gazes(tour, all_figures(tour), purpose) }
}

// A head and its nose.
fn skin_of(figure: Figure) -> List<Mark> {
  skin = plumage_of(figure.pose.species).skin
  traced(pen => draw_face(pen, figure)).filter(mark => mark.fills_with(skin))
}

fn expect_whole_faces_waiting(tour: Tour, camera: Camera) {
  figures = all_figures(tour)
  faces = figures.map(figure => skin_of(figure))
  for i, figure in figures {
    if figure.role != :queueing { continue }
    others = (faces[..i] + faces[i + 1..])
      .flat_map(face => face)
      .filter(mark => mark.center().distance_to(figure.pose.eye()) < 100.0)
    for point in faces[i].flat_map(mark => mark.points()) {
      pixel = camera.to_picture(point)
      expect 0.0 <= pixel.x <= camera.width and 0.0 <= pixel.y <= camera.height
      expect not others.any(mark => mark.covers(point))
    }
  }
}

test "on any screen, everyone who's waiting has a whole face in the picture, clear of the rest" (
  monument: Monument,
  seed: u16,
  across: u16,
  down: u16,
) {
  set_time_limit(120s)
  camera = Camera(monument.stage(), F64(across) + 1.0, F64(down) + 1.0)
  var rng = random.new(seed), tour = Tour(monument, seed)
  for _ in 0..60 {
    expect_whole_faces_waiting(tour, camera)
    aim = erratic_aim(tour, edit rng)
    for _ in 0..rng.below(60) { tour.advance(aim) }
  }
}

test "a climber's eyes show as it steps onto the trunk behind the lowest tourist" {
  tour = left_alone(:head, 120)
  figures = all_figures(tour)
  expect pupils_in_view(figures[2], traced(pen => draw_scene(pen, tour, figures, :play))) == 2
}

test "a tourist's eyes show when the umbrella is held right up to them" {
  var tour = Tour(:head, 3)
  for _ in 0..60 { tour.advance(Point(0.0, 235.0)) }
  (figures, purpose) = (all_figures(tour), each(Purpose.all))
  expect pupils_in_view(figures[1], traced(pen => draw_scene(pen, tour, figures, purpose))) == 2
}

test "they go on gazing at the nearest yellow thing as they fall" {
  set_time_limit(120s)
  var tour = Tour(:minerva, 1, aloft: 9)
  for _ in 0..400 { tour.advance(Point(0.0, 400.0)) }
  while tour.ending() is none { tour.advance(Point(-380.0, 400.0)) }
  var tumble = Tumble(tour)
  expect tumble.figures().size == 12 and not tumble.figures().all(figure => figure.is_loyal())
  for _ in 0..12 {
    for _ in 0..30 { tumble.advance() }
    expect_plain_gazes(tour, tumble.figures(), :play)
    for figure in tumble.figures() {
      expect figure.role == :queueing or figure.leader == tour.sights.leader_for(figure.pose.eye())
    }
  }
}

test "every species can look and point in every direction, calm or alarmed" {
  set_time_limit(120s)
  pose = Pose { species: each(Species.all), feet: Point(30.0, 200.0), tilt: each(-0.8, 0.0, 0.5) }
  for turn in 0..24 {
    umbrella = pose.eye() + Point(0.0, 200.0).tipped(tau * F64(turn) / 24.0)
    figure = Figure(pose, :standing, Sights { umbrella })
    expect_arm_toward(umbrella, figure, traced(pen => draw_pointing_arm(pen, figure)))
    for is_alarmed in [false, true] {
      expect_face_toward(
        umbrella,
        pose,
        traced(pen => draw_face(pen, figure, is_alarmed: is_alarmed)),
      )
    }
  }
}
