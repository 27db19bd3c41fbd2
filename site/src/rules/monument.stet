// The three sights of the town, and the distractions that lie in wait at each.
import json { Json }
import ./lure { Route, Stops, Thing }
import ./point { Point }
import ./stage { Stage }
import ./tower { storey, trunk_height }

pub table Monument | title: Str                     | party_size: Size {
  head             | "The Great Disapproving Head"  | 8
  cat              | "The Cat of Nine Dynasties"    | 10
  minerva          | "Minerva Awaiting the Omnibus" | 12
}

pub Monument is Json

// The statue's eye is level with the top tourist's when the full tower is gently bent.
pub fn Monument.eye(self) -> Point { Point(260.0, trunk_height + F64(@party_size) * storey) }

// The spot just before its eye, where the umbrella has to be held at the end.
pub fn Monument.viewpoint(self) -> Point { @eye() - Point(70.0, 0.0) }

pub fn Monument.stage(self) -> Stage { Stage { half_width: 380.0, height: @eye().y + 130.0 } }

pub fn Monument.next(self) -> Monument? { Monument.all.get(Int(self) + 1) }

pub fn Monument.routes(self) -> List<Route> {
  match self {
    :head => [
      rival(cue: 3, from: 440.0, seconds: 22.0),
      fixed(:marigolds, 5, Point(-175.0, 420.0)),
      roaming(:canary, 6, 4.0, [Point(176.0, 522.0), Point(-190.0, 540.0), Point(170.0, 400.0)]),
      fixed(:weathercock, 7, Point(-270.0, 750.0)),
    ]
    :cat => [
      rival(cue: 3, from: -440.0, seconds: 19.0),
      roaming(:butterfly, 4, 5.0, [Point(215.0, 300.0), Point(140.0, 480.0), Point(-150.0, 330.0)]),
      fixed(:marigolds, 6, Point(-175.0, 520.0)),
      roaming(:canary, 8, 4.0, [Point(212.0, 722.0), Point(-170.0, 720.0), Point(140.0, 560.0)]),
      fixed(:weathercock, 9, Point(-270.0, 920.0)),
    ]
    :minerva => [
      rival(cue: 3, from: 440.0, seconds: 17.0),
      roaming(:cheese, 4, 7.0, [Point(-150.0, 290.0), Point(-150.0, 490.0)]),
      roaming(:butterfly, 6, 5.0, [Point(230.0, 400.0), Point(150.0, 660.0), Point(130.0, 320.0)]),
      fixed(:marigolds, 8, Point(-175.0, 700.0)),
      roaming(:canary, 10, 4.0, [Point(184.0, 810.0), Point(-180.0, 840.0), Point(190.0, 920.0)]),
      fixed(:weathercock, 11, Point(-270.0, 1090.0)),
    ]
  }
}

// The rival strolls right across the stage and off the other side, and then back again.
fn rival(cue: Int, from: F64, seconds: F64) -> Route {
  roaming(:rival, cue, seconds, [Point(from, 205.0), Point(-from, 205.0)])
}

fn fixed(thing: Thing, cue: Int, position: Point) -> Route {
  Route { thing, cue, stops: [position] }
}

fn roaming(thing: Thing, cue: Int, seconds_per_leg: F64, take stops: Stops) -> Route {
  Route { thing, cue, stops, seconds_per_leg }
}
