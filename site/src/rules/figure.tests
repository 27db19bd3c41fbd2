import random
import ./monument { Monument }
import ./samples { erratic_aim, half_built }
import ./ticks { ticks_per_second }

// A face is 36 across.
test "on every tick, no two faces overlap, and the climber is drawn near its true place" (
  monument: Monument,
  seed: u16,
) {
  set_time_limit(120s)
  var rng = random.new(seed), tour = half_built(monument, seed, edit rng), aim = Point {}
  while tour.ending() is none and tour.ticks < 10 * ticks_per_second {
    if tour.ticks % 90 == 0 { aim = erratic_aim(tour, edit rng) }
    tour.advance(aim)
    poses = all_figures(tour).map(figure => figure.pose)
    eyes = poses.map(pose => pose.eye())
    for i, eye in eyes { expect eyes[..i].all(other => eye.distance_to(other) > 36.0) }
    aloft = tour.tower.floors.size
    expect poses[..aloft] == tour.tower.poses()
    if tour.climber() is some(climber) {
      expect poses[aloft].feet.distance_to(climber.feet) < 42.01
    }
  }
}
