// A guide who plays by itself. It runs the tour behind the title, and shows in tests that every
// monument can be seen. It decides only twice a second, as a person might.
import ./point { Point }
import ./sight { Sights }
import ./ticks { ticks_per_second }
import ./tour { Tour, viewpoint_radius }
import ./tower { center_of }

const ticks_per_decision = ticks_per_second / 2

// With `is_ambitious` it goes for the statue's eye, and without, it just keeps the tower up.
pub data Veteran { is_ambitious: Bool, aim: Point = Point {} }

pub fn Veteran.lead(edit self, edit tour: Tour) {
  if tour.ticks % ticks_per_decision == 0 { @aim = @choose_aim(tour) }
  tour.advance(@aim)
}

// A tour that's already well under way, for the title page.
pub fn showpiece() -> Tour {
  var tour = Tour(:head, 6, aloft: 7), veteran = Veteran { is_ambitious: false }
  for _ in 0..7 * ticks_per_second { veteran.lead(edit tour) }
  tour
}

fn Veteran.choose_aim(self, tour: Tour) -> Point {
  var aims: List<Point> = [@aim, tour.monument.viewpoint()]
  for pose in tour.tower.poses() {
    for side in [-120.0, -50.0, 50.0, 120.0] { aims.push(pose.eye() + Point(side, 0.0)) }
  }

  aims.min_by(aim => @cost(tour, aim)) else @aim
}

// Balance comes first, then getting on with the tour, and last of all a short flight.
fn Veteran.cost(self, tour: Tour, aim: Point) -> F64 {
  sights = Sights { ..tour.sights, umbrella: aim }
  danger = (drift(tour, sights) / 12.0).powi(2)
  danger - 8.0 * @usefulness(tour, sights) + 0.004 * aim.distance_to(@aim)
}

// It's useful to lead the climber, or once they're all up, to lead the top one toward the eye.
fn Veteran.usefulness(self, tour: Tour, sights: Sights) -> F64 {
  follower = tour.climber() else tour.tower.poses().last() else return 0.0
  if sights.leader_for(follower.eye()).thing != :umbrella { return 0.0 }
  if not tour.queue.is_empty() { return 1.0 }
  if sights.umbrella.distance_to(tour.monument.viewpoint()) <= viewpoint_radius {
    return if @is_ambitious { 2.0 } else { -9.0 }
  }

  if @is_ambitious and sights.umbrella.x > follower.eye().x { 1.0 } else { 0.0 }
}

// How far off center the weight would be after a second and a half of these sights.
fn drift(tour: Tour, sights: Sights) -> F64 {
  var tower = copy tour.tower
  for _ in 0..12 { tower.sway(sights, seconds: 0.12) }
  center_of(tower.poses().map(pose => pose.load())).x.abs()
}
