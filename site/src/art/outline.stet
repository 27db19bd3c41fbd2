// The room that drawings take up in the square, as discs.
import ../rules/figure { Figure }
import ../rules/point { Point }
import ../rules/sight { Sights }
import ./tourist { pointing_shoulder }

pub data Disc { center: Point, radius: F64 }

pub fn Disc.new(center: Point, radius: F64) -> Disc { Disc { center, radius } }

pub fn Disc.grown(self, by: F64) -> Disc { Disc(@center, @radius + by) }

pub fn Disc.overlaps(self, other: Disc) -> Bool {
  @center.distance_to(other.center) < @radius + other.radius
}

pub fn face_of(figure: Figure) -> Disc { Disc(figure.pose.eye(), 18.0) }
pub fn coat_of(figure: Figure) -> Disc { Disc(figure.pose.above_feet(62.0), 14.0) }

// All of a tourist of any species, with its hat, its belongings and its pointing hand.
pub fn outline_of(figure: Figure) -> List<Disc> {
  pose = figure.pose
  shoulder = pointing_shoulder(figure)
  [
    Disc(pose.eye(), 51.0),
    Disc(pose.above_feet(58.0), 64.0),
    Disc(shoulder + (figure.leader.position - shoulder).with_length(34.0), 13.0),
    Disc(pose.feet + Point(-23.0, 2.0).tipped(pose.foothold_tilt), 12.0),
    Disc(pose.feet + Point(23.0, 2.0).tipped(pose.foothold_tilt), 12.0),
  ]
}

// The umbrella, the trunk, each distraction whether or not it's yellow, and the rival himself.
pub fn outline_of_things(sights: Sights) -> List<Disc> {
  var discs: List<Disc> = [Disc(sights.umbrella, 60.0)]
  for x in [-75.0, -25.0, 25.0, 75.0] { discs.push(Disc(Point(x, 26.0), 32.0)) }
  for lure in sights.lures {
    discs.push(Disc(lure.position, 60.0))
    if lure.route.thing == :rival {
      x = lure.position.x - 30.0 * lure.facing()
      discs.extend([Disc(Point(x, 45.0), 52.0), Disc(Point(x, 125.0), 48.0)])
    }
  }

  discs
}
