import ./commentary { commentary }
import ./samples { erratic_aim, erratic_tours, half_built }
import ./ticks { clock_text }
import ./veteran { Veteran }

// The middle of the ring before the Head's eye.
const ring = Point(190.0, 724.0)

fn hold(edit tour: Tour, aim: Point, seconds: Int) {
  for _ in 0..seconds * ticks_per_second { tour.advance(aim) }
}

test "a climber who follows the umbrella is up in five seconds" {
  var tour = Tour(:head, 1)
  third = tour.queue[0]
  hold(edit tour, Point(0.0, 300.0), 4)
  expect tour.tower.floors.size == 2
  hold(edit tour, Point(0.0, 300.0), 2)
  expect tour.tower.floors.size == 3 and tour.tower.floors[2].species == third
}

test "the umbrella can't leave the stage" {
  var tour = Tour(:head, 1)
  hold(edit tour, Point(9000.0, -9000.0), 2)
  expect tour.sights.umbrella.distance_to(Point(380.0, 0.0)) < 0.001
}

test "the umbrella is the only yellow thing at first" {
  var tour = Tour(each(Monument.all), 1)
  hold(edit tour, Point(0.0, 300.0), 8)
  expect not tour.sights.lures.any(lure => lure.is_yellow())
}

test "a climber stops to stare at the marigolds, and goes on when it's fetched" {
  var tour = Tour(:head, 1)
  hold(edit tour, Point(0.0, 300.0), 24)

  // It has stopped just where the two are equally near, so back away to leave it in no doubt.
  hold(edit tour, Point(0.0, 260.0), 1)
  progress = tour.progress
  hold(edit tour, Point(0.0, 260.0), 2)
  eye = (tour.climber() else panic("someone is climbing")).eye()
  expect tour.sights.leader_for(eye).thing == :marigolds
  expect tour.progress == progress and tour.tower.floors.size == 5
  hold(edit tour, eye + Point(0.0, 60.0), 2)
  expect tour.tower.floors.size == 6
}

// This works the weight out again from nothing but the leans, and shares no code with the tower.
fn weight_offset(tour: Tour) -> F64 {
  var x = 0.0, tilt = 0.0, moment = 0.0, weight = 0.0
  for floor in tour.tower.floors {
    tilt = floor.lean + 0.48 * tilt
    moment += floor.species.weight * (x + 58.8 * tilt.sin())
    weight += floor.species.weight
    x += 84.0 * tilt.sin()
  }

  if tour.climber() is some(climber) {
    borne = climber.species.weight * min(tour.progress * 5.0, 1.0)
    moment += borne * climber.feet.x
    weight += borne
  }

  moment / weight
}

test "the center of weight agrees with a second calculation, in any tour" (
  monument: Monument,
  seed: u16,
) {
  set_time_limit(120s)
  for tour in erratic_tours(monument, seed) {
    expect tour.center_of_weight().x.is_near(weight_offset(tour), 1e-9)
  }
}

test "a tower that doesn't lean doesn't fall, even when the heaviest climbs the lightest" {
  for aloft in 2..12 {
    tower = Tower { floors: List.filled(aloft, Floor { species: :fidget }) }
    queue = List.filled(12 - aloft, Species.luncher)
    for percent in 0..100 {
      tour = Tour { ..Tour(:minerva, 1), tower, queue, progress: F64(percent) / 100.0 }
      expect tour.ending() is none and not tour.is_in_danger()
    }
  }
}

test "the tower falls on the very tick that its weight passes the end of the trunk" {
  side = each(-1.0, 1.0)
  var tour = Tour(:head, 1), guide = Veteran { is_ambitious: false }
  while tour.queue.size > 1 { guide.lead(edit tour) }
  while tour.ending() is none and tour.ticks < 20_000 {
    expect weight_offset(tour).abs() <= 100.0
    tour.advance(tour.tower.poses()[2].eye() + Point(side * 120.0, 0.0))
  }

  expect tour.ending() == :fell and weight_offset(tour) * side > 100.0
}

test "the look counts only while the umbrella is in the ring" {
  var tour = Tour(:head, 1, aloft: 8)
  for _ in 0..40 { tour.advance(Point(125.0, 724.0)) }
  expect tour.ticks_looking == 0
  for _ in 0..20 { tour.advance(Point(190.0, 724.0)) }
  expect tour.ticks_looking > 15
}

test "the look doesn't count while the top tourist is watching the weathercock" {
  var tour = Tour(:head, 1, aloft: 8)
  hold(edit tour, Point(-20.0, 300.0), 5)
  for _ in 0..50 { tour.advance(Point(230.0, 724.0)) }
  expect tour.ending() is none and tour.sights.umbrella.distance_to(Point(190.0, 724.0)) < 56.0
  expect tour.sights.leader_for(tour.tower.poses()[7].eye()).thing == :weathercock
  expect tour.ticks_looking == 0
}

// The Head's whole party is aloft with these leans, and the umbrella is in the middle of the ring.
fn at_the_ring(leans: [F64]) -> Tour {
  var tour = Tour(:head, 1, aloft: 8)
  tour.sights.umbrella = ring
  for i, lean in leans { tour.tower.floors[i].lean = lean }
  tour
}

// Left to itself, the tower would follow the umbrella past the ring, and fall.
fn hold_propped_up(edit tour: Tour, aim: Point, ticks: Int) {
  upright = tour.tower
  for _ in 0..ticks {
    tour.advance(aim)
    tour.tower = upright
  }
}

test "the statue is seen after three seconds in the ring, and not a tick sooner" {
  var tour = at_the_ring([])
  hold_propped_up(edit tour, ring, 359)
  expect tour.ending() is none
  tour.advance(ring)
  expect tour.ending() == :saw and clock_text(tour.ticks) == "0:03"
}

test "the look so far is kept while the umbrella darts away" {
  var tour = at_the_ring([])
  hold_propped_up(edit tour, ring, 120)
  hold_propped_up(edit tour, Point(0.0, 300.0), 240)

  // It takes the umbrella five ticks to leave the ring.
  expect tour.ticks_looking == 124
}

test "the look doesn't count while the tower is too bent to reach the statue's eye" {
  var tour = at_the_ring([1.0, -1.48, 1.48, -1.48, 0.48])
  tour.advance(ring)
  eye = tour.tower.poses()[7].eye()
  expect tour.ending() is none and eye.x.abs() < 1.0 and eye.y < 724.0 - 90.0
  expect tour.sights.leader_for(eye).thing == :umbrella and tour.ticks_looking == 0
}

// The Head's whole party is aloft and undistracted, and bends in the middle to put its top eye
// here.
fn gazing(from: Point, at: Point) -> Tour {
  (lower, upper, reach) = (4.0 * 84.0, 4.0 * 84.0 + 19.0, from - Point(0.0, 52.0))
  span = reach.length()
  bend = ((lower * lower + span * span - upper * upper) / (2.0 * lower * span)).acos()
  low_tilt = reach.x.atan2(reach.y) - bend
  rest = reach - Point(0.0, lower).tipped(low_tilt)
  tilts = List.filled(4, low_tilt) + List.filled(4, rest.x.atan2(rest.y))
  var tour = at_the_ring([low_tilt] + List.filled_by(7, i => tilts[i + 1] - 0.48 * tilts[i]))
  tour.sights = Sights { umbrella: at }
  expect tour.tower.poses()[7].eye().distance_to(from) < 1e-6
  tour
}

test "a tick counts with the gaze 18 degrees off the statue's eye, and not with it 22 off" {
  (height, counted, remark) = each(
    (754.0, 1, "Hold it there. The statue is stirring…"),
    (694.0, 1, "Hold it there. The statue is stirring…"),
    (760.0, 0, "Lower the umbrella a little."),
    (688.0, 0, "Raise the umbrella a little."),
  )
  var tour = gazing(Point(100.0, 724.0), Point(190.0, height))
  tour.advance(tour.sights.umbrella)
  expect tour.ticks_looking == counted
  expect commentary(tour) == remark
}

test "the look so far is kept while the gaze is too high, even at the ring's very center" {
  var tour = Tour { ..gazing(Point(160.0, 664.0), ring), ticks: 240, ticks_looking: 240 }
  hold_propped_up(edit tour, ring, 60)
  expect tour.ticks_looking == 240
  expect commentary(tour) == "Lower the umbrella a little."
  tour.sights.umbrella = Point(220.0, 704.0)
  hold_propped_up(edit tour, Point(220.0, 704.0), 119)
  expect tour.ending() is none
  tour.advance(Point(220.0, 704.0))
  expect tour.ending() == :saw
}

// This works the angle out again from three distances, and shares no code with the rule.
fn degrees_off(eye: Point, umbrella: Point, statue: Point) -> F64 {
  (a, b, c) = (eye.distance_to(umbrella), eye.distance_to(statue), umbrella.distance_to(statue))
  ((a * a + b * b - c * c) / (2.0 * a * b)).clamp(-1.0, 1.0).acos().to_degrees()
}

test "all over the ring, a gaze counts within 20 degrees, and the advice brings any other nearer" (
  across: u8,
  up: u8,
) {
  set_time_limit(120s)
  (eye, statue) = (Point(60.0 + F64(across % 100), 640.0 + F64(up % 85)), Point(260.0, 724.0))
  var tour = gazing(eye, ring)
  for i in 0..225 {
    umbrella = ring + Point(F64(i % 15 - 7), F64(i / 15 - 7)) * 7.9
    tour.sights.umbrella = umbrella
    is_placed = umbrella.distance_to(ring) <= 56.0 and eye.x < umbrella.x
    miss = degrees_off(eye, umbrella, statue)
    expect tour.is_eye_to_eye() == (is_placed and miss <= 20.0)
    nudge = match commentary(tour) {
      "Raise the umbrella a little." => 0.1
      "Lower the umbrella a little." => -0.1
      else => 0.0
    }

    expect (nudge != 0.0) == (is_placed and miss > 20.0 and weight_offset(tour).abs() <= 65.0)
    expect nudge == 0.0 or degrees_off(eye, umbrella + Point(0.0, nudge), statue) < miss
  }
}

test "the limit is 20 degrees on either side" {
  (degrees, side) = (each(19.999999, 20.000001), each(-1.0, 1.0))
  eye = Point(100.0, 724.0)
  tour = gazing(eye, eye + Point(90.0, 0.0).tipped(side * degrees.to_radians()))
  expect tour.is_eye_to_eye() == (degrees < 20.0)
}

test "a warning of a distraction or of danger comes before advice on the gaze" {
  var tour = gazing(Point(100.0, 724.0), Point(190.0, 760.0))
  tour.sights.lures = Tour(:head, 1).sights.lures
  tour.advance(Point(190.0, 760.0))
  expect commentary(tour) == "The sun is about to catch the weathercock."

  tour = gazing(Point(156.0, 724.0), Point(190.0, 760.0))
  expect tour.gaze_error() is some(degrees) and degrees > 20.0
  expect commentary(tour) == "Too much weight on the right! Lead the lower floors left."
}

test "with all aloft, the commentary points to the ring, unless the top tourist has to be won back" {
  over_the_trunk = Point(0.0, 300.0)
  var tour = Tour(:head, 1, aloft: 8)
  weathercock = tour.sights.lures.filter(lure => lure.route.thing == :weathercock)
  tour.sights = Sights { umbrella: over_the_trunk }
  expect commentary(tour) == "Now lead that gaze to the ring before the statue’s eye."

  tour.sights.lures = weathercock
  for _ in 0..359 { tour.advance(over_the_trunk) }
  expect commentary(tour) == "The sun is about to catch the weathercock."
  tour.advance(over_the_trunk)
  expect commentary(tour) == "All aloft! Win the top tourist back from the weathercock."
}

test "the commentary says when a balanced tower is too bent to reach the statue's eye" {
  tour = at_the_ring([1.0, -1.48, 1.48, -1.48, 0.48])
  expect not tour.is_in_danger() and tour.tower.poses()[7].eye().y < 724.0 - 90.0
  expect commentary(tour) == "The tower is too bent to reach. Straighten it!"
}

test "a tower that's led too far to the left is told to go right" {
  var tour = Tour(:head, 1, aloft: 8)
  tour.sights.lures = []
  while not tour.is_in_danger() { tour.advance(Point(-380.0, 400.0)) }
  expect commentary(tour) == "Too much weight on the left! Lead the lower floors right."
}

// The proof about one tick has limits on leans, swings and distances, which tours have to stay in.
test "on every tick of a tour, everyone is drawn toward the nearest yellow thing" (
  monument: Monument,
  seed: u16,
) {
  set_time_limit(120s)
  var rng = random.new(seed), tour = half_built(monument, seed, edit rng), aim = Point {}
  while tour.ending() is none and tour.ticks < 10 * ticks_per_second {
    if tour.ticks % 90 == 0 { aim = erratic_aim(tour, edit rng) }
    before = tour.tower
    tour.advance(aim)
    yellow = tour.sights.lures.filter(lure => lure.ticks_in_view >= 360).map(lure => lure.position)
    spots = [tour.sights.umbrella] + yellow
    for i, pose in before.poses() {
      (was, now, eye) = (before.floors[i], tour.tower.floors[i], pose.eye())
      offset = spots.sorted_by(spot => eye.distance_to(spot))[0] - eye
      expect now.lean.abs() < 1.0 and now.swing.abs() < 2.0 and offset.length() < 2000.0
      side = offset.x.sign()
      if offset.x.abs() >= 0.001 and was.lean * side <= 0.0 {
        expect now.swing * side > min(was.swing * side, 0.0)
      }
    }
  }
}
