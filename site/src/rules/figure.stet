// Everyone in the party, as they should be drawn.
import ./climb { boarded, queue_spot }
import ./point { Point }
import ./sight { Leader, Sights }
import ./tour { Tour }
import ./tower { Pose, storey, wanted_lean }

// The tower's faces are at least a storey apart, so a climber can always keep this far from them.
const face_clearance = storey / 2.0

pub type Role = standing | climbing | queueing | falling

// Only this file can make one, so a gaze can't be drawn toward anything but the tourist's leader.
pub type Figure { pub readonly pose: Pose, pub readonly role: Role, pub readonly leader: Leader }

pub fn Figure.new(pose: Pose, role: Role, sights: Sights) -> Figure {
  claim identical(result.leader, sights.leader_for(result.pose.eye()))

  Figure { pose, role, leader: sights.leader_for(pose.eye()) }
}

pub fn Figure.is_loyal(self) -> Bool { @leader.thing == :umbrella }

pub fn Figure.gaze(self) -> Point { @leader.position - @pose.eye() }

// This is -1 for left, and 1 for right.
pub fn Figure.facing(self) -> F64 {
  if @gaze().x < 0.0 { -1.0 } else { 1.0 }
}

// The party's order is the tower from the bottom up, then the climber, and then the queue.
pub spec fn Figure.is_member(self, i: Int, tour: Tour) -> Bool {
  aloft = tour.tower.floors.size
  if i < aloft {
    @pose.species == tour.tower.floors[i].species and @role == :standing
  } else {
    @pose.species == tour.queue[i - aloft]
      and @role == if i == aloft { Role.climbing } else { Role.queueing }
  }
}

// It follows what the tour says it does. The tour takes anyone who isn't aloft to be upright.
pub spec fn Figure.has_true_leader(self, i: Int, tour: Tour) -> Bool {
  pose = match @role {
    :standing => tour.tower.poses().get(i)
    :climbing => tour.climber()
    else => some(Pose { species: @pose.species, feet: @pose.feet })
  }

  pose is some(actual) and identical(@leader, tour.sights.leader_for(actual.eye()))
}

pub fn all_figures(tour: Tour) -> List<Figure> {
  claim result.size == tour.monument.party_size
  claim every i, figure in result {
    figure.is_member(i, tour) and figure.has_true_leader(i, tour)
  }

  var figures = tour.tower.poses().map(pose => Figure(pose, :standing, tour.sights))
  climber = tour.climber() else return figures
  figures.push(Figure(climber, :climbing, tour.sights).craning().peeping(tour.tower.poses()))
  for i, species in tour.queue[1..] {
    invariant figures.size == tour.tower.floors.size + 1 + i
    invariant every j, figure in figures { figure.is_member(j, tour) }
    invariant every j, figure in figures { figure.has_true_leader(j, tour) }

    feet = queue_spot(F64(i) + 1.0 - boarded(tour.progress))
    figures.push(Figure(Pose { species, feet }, :queueing, tour.sights).craning())
  }

  figures
}

// Those who aren't in the tower yet lean too, though only for show, so it never changes a leader.
fn Figure.craning(self) -> Figure {
  Figure { ..self, pose: Pose { ..@pose, tilt: 0.25 * wanted_lean(@pose.species, @gaze(), 0.0) } }
}

// A climber passes behind the tower, so it's drawn peeping round any face that would hide its own.
// That's only for show too.
fn Figure.peeping(self, tower: [Pose]) -> Figure {
  eye = @pose.eye()
  hider = tower.first_where(pose => pose.eye().distance_to(eye) < face_clearance) else return self
  gap = eye - hider.eye()
  step = Point(0.0, face_clearance).tipped(gap.x.atan2(gap.y)) - gap
  Figure { ..self, pose: Pose { ..@pose, feet: @pose.feet + step } }
}

test "the whole party is there, and at first they all watch the umbrella" {
  tour = Tour(:head, 1)
  figures = all_figures(tour)
  expect figures.map(figure => figure.role)[..4] == [:standing, :standing, :climbing, :queueing]
  expect figures.size == 8 and figures.all(figure => figure.leader.position == tour.sights.umbrella)
  expect figures[2..].all(figure => figure.pose.tilt > 0.0)
}
