// How the tower bends, and where its weight is. Nothing here is random, and nothing pushes on it.
import json { Json }
import ./point { Point }
import ./sight { Sights }
import ./species { Species }
import ./ticks { tick_seconds }

// The tower stands on a trunk, which tips once the weight is beyond either end.
pub const trunk_half_width = 100.0
pub const trunk_height = 52.0

// From a tourist's feet to the shoulders, and from there to the eyes.
pub const storey = 84.0
pub const eye_rise = 19.0

// Whoever stands on tilted shoulders inherits this share of their tilt, which smooths the curve.
const inherited_tilt = 0.48

// A leader that's closer than this draws only a gentle lean, so that nobody shivers about it.
const arms_length = 100.0

// Carrying this many stone halves a lean, so the lower floors stiffen as the tower grows.
const halving_burden = 100.0

// Where a tourist is. Both angles are clockwise from upright.
pub data Pose { species: Species, feet: Point, tilt: F64 = 0.0, foothold_tilt: F64 = 0.0 }

pub fn Pose.above_feet(self, distance: F64) -> Point { @feet + Point(0.0, distance).tipped(@tilt) }
pub fn Pose.shoulders(self) -> Point { @above_feet(storey) }
pub fn Pose.eye(self) -> Point { @above_feet(storey + eye_rise) }

pub data Load { weight: F64, position: Point }

pub fn Pose.load(self) -> Load {
  Load { weight: @species.weight, position: @above_feet(storey * 0.7) }
}

pub fn center_of(loads: [Load]) -> Point {
  claim identical(
    result.x,
    loads.sum(load => load.position.x * load.weight) / loads.sum(load => load.weight),
  )

  var moment = Point {}, weight = 0.0
  for load in loads {
    moment += load.position * load.weight
    weight += load.weight
  }

  moment / weight
}

// The lean that a tourist wants, when its leader is at `offset` from its eye and it carries
// `burden` stone.
pub fn wanted_lean(species: Species, offset: Point, burden: F64) -> F64 {
  spec is_in_town = offset.x.abs() <= 1e4 and offset.y.abs() <= 1e4 and 0.0 <= burden <= 1e3
  claim if is_in_town and offset.x >= 0.001 { result > 0.0 }
  claim if is_in_town and offset.x <= -0.001 { result < 0.0 }

  // Height counts for little, so that an umbrella far overhead can still steer the ground floor.
  reach = (offset.x * offset.x + 0.1 * (offset.y * offset.y) + arms_length * arms_length).sqrt()
  species.keenness * (offset.x / reach) / (1.0 + burden / halving_burden)
}

// One tourist in the tower. `swing` is how fast the lean is changing.
pub data Floor { species: Species, lean: F64 = 0.0, swing: F64 = 0.0 }
pub Floor is Json

// A lean follows its wish as a spring would, overshooting a little.
spec fn Floor.sprung(self, wanted: F64, seconds: F64) -> Floor {
  pull = @species.briskness * @species.briskness * (wanted - @lean)
  drag = 1.4 * @species.briskness * @swing
  swing = @swing + (pull - drag) * seconds
  Floor { species: @species, lean: @lean + swing * seconds, swing }
}

fn Floor.lean_toward(edit self, wanted: F64, seconds: F64) {
  claim identical(self, (old self).sprung(wanted, seconds))

  briskness = @species.briskness
  @swing += (briskness * briskness * (wanted - @lean) - 1.4 * briskness * @swing) * seconds
  @lean += @swing * seconds
}

// Whoever isn't yet leaning toward its leader is, a tick later, either swinging toward it or
// swinging away more slowly than it was.
pub proof fn nobody_ignores_a_leader(floor: Floor, offset: Point, burden: F64) {
  require offset.x.abs() <= 1e4 and offset.y.abs() <= 1e4 and 0.0 <= burden <= 1e3
  require floor.lean.abs() <= 10.0 and floor.swing.abs() <= 10.0

  spec next = floor.sprung(wanted_lean(floor.species, offset, burden), tick_seconds)
  claim if offset.x >= 0.001 and floor.lean <= 0.0 { next.swing > min(floor.swing, 0.0) }
  claim if offset.x <= -0.001 and floor.lean >= 0.0 { next.swing < max(floor.swing, 0.0) }
}

// The floors go from the bottom up.
pub data Tower { floors: List<Floor> }
pub Tower is Json

spec fn Pose.bears(self, feet: Point, foothold_tilt: F64) -> Bool {
  opaque

  identical(feet, @shoulders()) and identical(foothold_tilt, @tilt)
}

// Each stands on the trunk or on the shoulders below, and is tilted by nothing but the leans.
spec fn Tower.is_stacked_as(self, poses: [Pose]) -> Bool {
  require poses.size <= @floors.size

  every i, pose in poses {
    is_on_trunk = pose.feet == Point(0.0, trunk_height) and pose.foothold_tilt == 0.0
    is_borne = if i == 0 { is_on_trunk } else { poses[i - 1].bears(pose.feet, pose.foothold_tilt) }
    is_borne and identical(pose.tilt, @floors[i].lean + inherited_tilt * pose.foothold_tilt)
  }
}

pub fn Tower.poses(self) -> List<Pose> {
  claim result.size == @floors.size
  claim every i, pose in result { pose.species == @floors[i].species }
  claim @is_stacked_as(result)

  var poses = List<Pose>(), feet = Point(0.0, trunk_height), foothold_tilt = 0.0
  for i, floor in @floors {
    invariant poses.size == i and @is_stacked_as(poses)
    invariant if i == 0 { feet == Point(0.0, trunk_height) and foothold_tilt == 0.0 }
    invariant if i > 0 { poses[i - 1].bears(feet, foothold_tilt) }

    tilt = floor.lean + inherited_tilt * foothold_tilt
    pose = Pose { species: floor.species, feet, tilt, foothold_tilt }
    feet = pose.shoulders()
    foothold_tilt = tilt
    poses.push(pose)
  }

  poses
}

pub fn Tower.top_eye(self) -> Point? {
  claim identical(result, @poses().last()?.eye())

  @poses().last()?.eye()
}

// What becomes of a floor, given its own leader and the weight of those above it.
pub spec fn Tower.led_floor(self, i: Int, sights: Sights, seconds: F64) -> Floor {
  require 0 <= i < @floors.size

  eye = @poses()[i].eye()
  offset = sights.leader_for(eye).position - eye
  burden = @poses()[i + 1..].sum(above => above.species.weight)
  @floors[i].sprung(wanted_lean(@floors[i].species, offset, burden), seconds)
}

pub fn Tower.sway(edit self, sights: Sights, seconds: F64 = tick_seconds) {
  claim @floors.size == old @floors.size
  claim every i, floor in @floors { identical(floor, (old self).led_floor(i, sights, seconds)) }

  poses = @poses()
  for i, pose in poses {
    eye = pose.eye()
    burden = poses[i + 1..].sum(above => above.species.weight)
    wanted = wanted_lean(pose.species, sights.leader_for(eye).position - eye, burden)
    @floors[i].lean_toward(wanted, seconds)
  }
}
