import random
import ./monument { Monument }
import ./steering { Steering }
import ./tour { Ending }

test "every monument can be seen, and nobody is lured without three seconds' warning" {
  set_time_limit(120s)
  monument = each(Monument.all)
  var tour = Tour(monument, each(0, 1, 2, 4)), veteran = Veteran { is_ambitious: true }
  var ticks_shown = List.filled(tour.sights.lures.size, 0), followed = Set<Text>()
  while tour.ending() is none and tour.ticks < 300 * ticks_per_second {
    veteran.lead(edit tour)
    leaders = tour.tower.poses().map(pose => tour.sights.leader_for(pose.eye()).thing)
    for i, lure in tour.sights.lures {
      is_shown = (lure.is_warning() or lure.is_yellow()) and monument.stage().has(lure.position)
      ticks_shown[i] = if is_shown { ticks_shown[i] + 1 } else { 0 }
      if leaders.has(lure.route.thing) {
        expect ticks_shown[i] >= 360
        followed.add(lure.route.thing.name)
      }
    }
  }

  expect tour.ending() == Ending.saw
  expect followed.size == tour.sights.lures.size
}

// The veteran picks its aims as usual, and presses or lets go of keys twenty times a second.
fn played_by_keys(monument: Monument, seed: Int) -> Tour {
  var tour = Tour(monument, seed), veteran = Veteran { is_ambitious: true }, steering = Steering()
  while tour.ending() is none and tour.ticks < 400 * ticks_per_second {
    if tour.ticks % ticks_per_decision == 0 { veteran.aim = veteran.choose_aim(tour) }
    if tour.ticks % 6 == 0 {
      press_toward(edit steering, veteran.aim - tour.sights.umbrella)
    }

    tour.advance(steering.next_aim(tour.sights.umbrella))
  }

  tour
}

// It lets go first, so that it turns back slowly if it has overshot.
fn press_toward(edit steering: Steering, gap: Point) {
  keys = [("ArrowRight", gap.x), ("ArrowLeft", -gap.x), ("ArrowUp", gap.y), ("ArrowDown", -gap.y)]
  for (code, distance) in keys {
    if distance <= 20.0 { steering.release(code) }
  }

  for (code, distance) in keys {
    if distance > 20.0 { steering.hold(code) }
  }
}

// The veteran plans as if the umbrella arrived at once, so the keys' slow start can cost it a tour.
test "every monument can be seen by the keys alone, with at least three parties in four" {
  set_time_limit(120s)
  monument = each(Monument.all)
  endings = List.filled_by(8, seed => played_by_keys(monument, seed).ending())
  expect endings.count(ending => ending == Ending.saw) >= 6
}

test "no monument can be seen by holding the umbrella still" {
  set_time_limit(120s)
  monument = each(Monument.all)
  aim = each(Point(0.0, 300.0), Point(0.0, 600.0), monument.viewpoint())
  var tour = Tour(monument, 1)
  for _ in 0..90 * ticks_per_second { tour.advance(aim) }
  expect tour.ending() != Ending.saw
}

test "wherever the umbrella is parked, in the ring or out of it, no monument is seen" (
  monument: Monument,
  seed: u16,
  is_near_ring: Bool,
) {
  set_time_limit(120s)
  var rng = random.new(seed), tour = Tour(monument, seed)
  (across, up, stage) = (2.0 * rng.float() - 1.0, 2.0 * rng.float() - 1.0, monument.stage())
  aim = if is_near_ring {
    monument.viewpoint() + Point(across, up) * viewpoint_radius
  } else {
    Point(across * stage.half_width, up.abs() * stage.height)
  }

  while tour.ending() is none and tour.ticks < 120 * ticks_per_second { tour.advance(aim) }
  expect tour.ending() != Ending.saw
}
