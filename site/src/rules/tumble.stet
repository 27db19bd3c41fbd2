// What happens after a tower has overbalanced. It's only for show, and decides nothing.
import math { pi }
import ./figure { Figure, all_figures }
import ./point { Point }
import ./sight { Sights }
import ./ticks { tick_seconds }
import ./tour { Tour }
import ./tower { Pose }

const gravity = 900.0

// A tourist spins about a point this far above its feet, which ends up this far off the ground.
const waist = 60.0
const resting_height = 16.0

data Faller { pose: Pose, velocity: Point, spin: F64 }

pub type Tumble { fallers: List<Faller>, onlookers: List<Figure>, sights: Sights }

// Everyone goes over on the heavy side, and the higher up they were, the further they go.
pub fn Tumble.new(tour: Tour) -> Tumble {
  side = tour.strain().sign()
  var fallers = List<Faller>(), onlookers = List<Figure>()
  for figure in all_figures(tour) {
    height = figure.pose.feet.y
    if figure.role == :queueing {
      onlookers.push(figure)
    } else {
      velocity = Point(side * (110.0 + 0.08 * height), 260.0 - 0.2 * height)
      fallers.push(Faller { pose: figure.pose, velocity, spin: side * (1.5 + height / 150.0) })
    }
  }

  Tumble { fallers, onlookers, sights: tour.sights }
}

pub fn Tumble.advance(edit self) {
  for edit faller in @fallers { faller.advance() }
}

pub fn Tumble.figures(self) -> List<Figure> {
  @fallers.map(faller => Figure(faller.pose, :falling, @sights)) + @onlookers
}

fn Faller.advance(edit self) {
  @velocity.y -= gravity * tick_seconds
  var middle = @pose.above_feet(waist) + @velocity * tick_seconds
  if middle.y < resting_height and @velocity.y < 0.0 {
    middle.y = resting_height
    @velocity = Point(@velocity.x * 0.6, @velocity.y * -0.38)

    // Each bounce turns it toward lying flat, whichever way round is nearer.
    @spin = 4.0 * (pi / 2.0 - @pose.tilt.floor_mod(pi))
  }

  tilt = @pose.tilt + @spin * tick_seconds
  @pose = Pose { ..@pose, feet: middle - Point(0.0, waist).tipped(tilt), tilt, foothold_tilt: tilt }
}

test "they all end up lying on the ground, on the side where the weight was" {
  side = each(-1.0, 1.0)
  var tour = Tour(:head, 1, aloft: 8)
  while tour.ending() is none { tour.advance(Point(side * 380.0, 400.0)) }
  var tumble = Tumble(tour)
  for _ in 0..720 { tumble.advance() }
  expect tumble.figures().size == 8
  for figure in tumble.figures() {
    expect figure.pose.eye().y.is_near(16.0, 2.0) and figure.pose.above_feet(waist).x * side > 0.0
  }
}
