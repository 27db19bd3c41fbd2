import random
import ./monument { Monument }
import ./samples { erratic_aim, half_built }
import ./ticks { ticks_per_second }
import ./veteran { Veteran }

// A face is 36 across.
test "on every tick, no two faces overlap, and the climber is drawn near its true place" (
  monument: Monument,
  seed: u16,
) {
  set_time_limit(120s)
  var rng = random.new(seed), tour = half_built(monument, seed, edit rng), aim = Point {}
  while tour.ending() is none and tour.ticks < 10 * ticks_per_second {
    if tour.ticks % 90 == 0 { aim = erratic_aim(tour, edit rng) }
    tour.advance(aim)
    poses = all_figures(tour).map(figure => figure.pose)
    eyes = poses.map(pose => pose.eye())
    for i, eye in eyes { expect eyes[..i].all(other => eye.distance_to(other) > 36.0) }
    aloft = tour.tower.floors.size
    expect poses[..aloft] == tour.tower.poses()
    if tour.climber() is some(climber) {
      expect poses[aloft].feet.distance_to(climber.feet) < 42.01
    }
  }
}

fn ground_party(tour: Tour) -> List<Pose> {
  all_figures(tour)[tour.tower.floors.size..].map(figure => figure.pose)
}

test "the queue moves up smoothly, in a single file where each stands next to the one ahead" {
  set_time_limit(120s)
  var tour = Tour(:minerva, 1), veteran = Veteran { is_ambitious: true }
  while tour.queue.size > 1 and tour.ending() is none {
    before = ground_party(tour)
    veteran.lead(edit tour)
    waiting = ground_party(tour)[1..]
    for i, pose in waiting {
      expect before.any(
        was => was.species == pose.species and was.feet.distance_to(pose.feet) < 1.0
      )
      for j, ahead in waiting[..i] {
        gap = pose.feet.distance_to(ahead.feet)
        expect if j == i - 1 { gap < 65.0 } else { gap > 85.0 }
      }
    }
  }

  expect tour.queue.size == 1
}
