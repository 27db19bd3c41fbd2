// The room that drawings take up in the square, as discs.
import ../rules/figure { Figure }
import ../rules/lure { Lure }
import ../rules/point { Point }
import ../rules/sight { Sights }
import ./hotel { pulley_of }
import ./tourist { pointing_shoulder }

pub data Disc { center: Point, radius: F64 }

pub fn Disc.new(center: Point, radius: F64) -> Disc { Disc { center, radius } }

pub fn Disc.grown(self, by: F64) -> Disc { Disc(@center, @radius + by) }

pub fn Disc.overlaps(self, other: Disc) -> Bool {
  @center.distance_to(other.center) < @radius + other.radius
}

pub fn face_of(figure: Figure) -> Disc { Disc(figure.pose.eye(), 18.0) }

// It fits inside the narrowest waist.
pub fn coat_of(figure: Figure) -> Disc { Disc(figure.pose.above_feet(62.0), 12.0) }

// All of a tourist of any species, with its hat, its belongings and its pointing hand.
pub fn outline_of(figure: Figure) -> List<Disc> {
  pose = figure.pose
  shoulder = pointing_shoulder(figure)
  left_foot = pose.feet + Point(-23.0, 2.0).tipped(pose.foothold_tilt)
  right_foot = pose.feet + Point(23.0, 2.0).tipped(pose.foothold_tilt)

  // A shin swings clear of the rest when a tourist leans hard against the slope of its foothold.
  shin = Point(0.0, 13.0).tipped(pose.tilt)
  [
    Disc(pose.eye(), 51.5),
    Disc(pose.above_feet(58.0), 64.5),
    Disc(shoulder + (figure.leader.position - shoulder).with_length(34.0), 13.0),
    Disc(left_foot, 12.0),
    Disc(right_foot, 12.0),
    Disc(left_foot + shin, 12.0),
    Disc(right_foot + shin, 12.0),
  ]
}

pub fn outline_of_thing(position: Point) -> Disc { Disc(position, 60.0) }

// The umbrella, the trunk, each distraction whether or not it's yellow, the rival himself, and the
// cheese's hoist.
pub fn outline_of_things(sights: Sights) -> List<Disc> {
  var discs: List<Disc> = [outline_of_thing(sights.umbrella)]
  for x in [-75.0, -25.0, 25.0, 75.0] { discs.push(Disc(Point(x, 26.0), 37.5)) }
  for lure in sights.lures {
    discs.push(outline_of_thing(lure.position))
    if lure.route.thing == :rival {
      x = lure.position.x - 30.0 * lure.facing()
      discs.extend([Disc(Point(x, 45.0), 52.0), Disc(Point(x, 125.0), 50.0)])
    }

    if lure.route.thing == :cheese { discs.extend(outline_of_hoist(lure)) }
  }

  discs
}

// The pulley, and the rope that hangs from it.
fn outline_of_hoist(cheese: Lure) -> List<Disc> {
  pulley = pulley_of(cheese.route) - Point(0.0, 12.0)
  List.filled_by(16, i => Disc(pulley.toward(cheese.position, F64(i) / 16.0), 10.0))
}
