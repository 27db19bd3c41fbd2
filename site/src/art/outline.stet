// The room that drawings take up in the square, as discs that cover them.
import ../rules/figure { Figure }
import ../rules/point { Point }
import ./tourist { pointing_shoulder }

pub data Disc { center: Point, radius: F64 }

pub fn Disc.new(center: Point, radius: F64) -> Disc { Disc { center, radius } }

// All of a tourist of any species, with its hat, its belongings and its pointing hand.
pub fn outline_of(figure: Figure) -> List<Disc> {
  pose = figure.pose
  shoulder = pointing_shoulder(figure)
  [
    Disc(pose.eye(), 51.0),
    Disc(pose.above_feet(58.0), 64.0),
    Disc(shoulder + (figure.leader.position - shoulder).with_length(34.0), 13.0),
    Disc(pose.feet + Point(-23.0, 2.0).tipped(pose.foothold_tilt), 12.0),
    Disc(pose.feet + Point(23.0, 2.0).tipped(pose.foothold_tilt), 12.0),
  ]
}
