// Who follows what. Both the leaning and the drawing of each gaze ask this file.
import json { Json }
import ./lure { Lure, Thing }
import ./point { Point }

// A yellow thing that someone is following.
pub data Leader { thing: Thing, position: Point }

// All that there is to look at.
pub data Sights { umbrella: Point, lures: List<Lure> = [] }
pub Sights is Json

// Something yellow is nearer to an eye than the umbrella is.
pub spec fn Sights.distract(self, eye: Point) -> Bool {
  opaque

  any lure in @lures {
    lure.is_yellow() and eye.distance_to(lure.position) < eye.distance_to(@umbrella)
  }
}

// The nearest yellow thing to an eye. The umbrella wins a tie.
pub fn Sights.leader_for(self, eye: Point) -> Leader {
  spec distance = eye.distance_to(result.position)
  claim not (eye.distance_to(@umbrella) < distance)
  claim every lure in @lures {
    not (lure.is_yellow() and eye.distance_to(lure.position) < distance)
  }

  // Nobody is ever led off by something that hasn't given its warning.
  claim identical(result, Leader { thing: :umbrella, position: @umbrella }) or any lure in @lures {
    lure.is_yellow()
      and identical(result, Leader { thing: lure.route.thing, position: lure.position })
  }

  claim if every lure in @lures { lure.route.thing != :umbrella } {
    (result.thing == :umbrella) == not @distract(eye)
  }

  var leader = Leader { thing: :umbrella, position: @umbrella }
  for lure in @lures {
    if lure.is_yellow() and eye.distance_to(lure.position) < eye.distance_to(leader.position) {
      leader = Leader { thing: lure.route.thing, position: lure.position }
    }
  }

  leader
}
