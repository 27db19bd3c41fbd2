// One attempt at a monument, from the first two tourists to a fall or a good look.
import json { Json }
import random
import ./climb
import ./lure { Lure, Route }
import ./monument { Monument }
import ./point { Point }
import ./sight { Sights }
import ./species { Species, party_of }
import ./ticks { tick_seconds, ticks_per_second }
import ./tower { Floor, Load, Pose, Tower, center_of, storey, trunk_half_width }

const climb_seconds = 5.0

// The umbrella's speed is this many times its distance from its aim, up to a top speed.
pub const umbrella_eagerness = 18.0
pub const umbrella_speed = 1600.0

// For a good look, the umbrella has to be this near the viewpoint, the top tourist this near the
// level of the statue's eye, and its gaze within this many degrees of it, for this long in all.
pub const viewpoint_radius = 56.0
const level_tolerance = 90.0
const gaze_tolerance = 20.0
pub const look_ticks = 3 * ticks_per_second

// Past this share of the way to the trunk's end, everyone looks alarmed.
pub const dangerous_strain = 0.65

pub type Ending = fell | saw

pub type Tour {
  pub readonly monument: Monument,
  pub readonly tower: Tower,
  pub readonly sights: Sights,
  // Those who aren't up yet. The first is on its way, and `progress` is how far it has got.
  pub readonly queue: List<Species>,
  pub readonly progress: F64 = 0.0,
  pub readonly ticks: Int = 0,
  pub readonly ticks_looking: Int = 0,
}
  // Nobody is lost on the way up, and the statue can't be seen until they're all there.
  claim @tower.floors.size + @queue.size == @monument.party_size
  claim @ticks_looking == 0 or @queue.is_empty()
  // A look takes the tour's own time.
  claim 0 <= @ticks_looking <= @ticks
  // No distraction can pass for the umbrella.
  claim every lure in @sights.lures { lure.route.thing != :umbrella }
  // Nothing gives its warning or lures from off the stage.
  claim every lure in @sights.lures {
    lure.ticks_in_view == 0 or @monument.stage().has(lure.position)
  }
  claim every lure in @sights.lures { not lure.is_yellow() or @monument.stage().has(lure.position) }

pub Tour is Json

// The seed picks the party and the distractions' pace. Nothing after that is left to chance.
pub fn Tour.new(monument: Monument, seed: Int, aloft: Size = 2) -> Tour {
  claim every lure in result.sights.lures { lure.ticks_in_view == 0 }
  claim every floor in result.tower.floors { floor.lean == 0.0 and floor.swing == 0.0 }
  claim result.ticks == 0 and result.ticks_looking == 0

  var rng = random.new(seed), lures = List<Lure>()
  party = party_of(monument.party_size, edit rng)
  for route in monument.routes() {
    pace = 0.85 + 0.3 * rng.float()
    lures.push(Lure(Route { ..route, seconds_per_leg: route.seconds_per_leg * pace }))
  }

  Tour {
    monument,
    tower: Tower { floors: party[..aloft].map(species => Floor { species }) },
    sights: Sights { umbrella: Point(70.0, 330.0), lures },
    queue: party[aloft..],
  }
}

// Every real tour is, by a wide margin. One that was damaged in storage may not be, and then
// couldn't be drawn.
pub fn Tour.is_plausible(self) -> Bool {
  lures = @sights.lures
  spots = lures.flat_map(lure => lure.route.stops + [lure.position]) + [@sights.umbrella]
  not @tower.floors.is_empty()
    and @tower.floors.all(floor => floor.lean.abs() <= 10.0)
    and 0.0 <= @progress <= 1.0
    and @ticks_looking <= look_ticks
    and spots.all(spot => spot.length() <= 1e4)
    and lures.all(lure => lure.age <= @ticks and lure.route.seconds_per_leg >= tick_seconds)
}

pub fn Tour.climber(self) -> Pose? {
  Pose { species: try @queue.first(), feet: climb.feet_at(@progress, @tower.poses()) }
}

// A climber follows the nearest yellow thing like anyone else, and stops to stare unless that's the
// umbrella. This is what keeps a guide from parking in one safe spot.
pub fn Tour.is_climbing(self) -> Bool {
  climber = @climber() else return false
  @sights.leader_for(climber.eye()).thing == :umbrella
}

// All that the trunk bears: everyone aloft, and the climber as far as it has boarded.
fn Tour.loads(self) -> List<Load> {
  spec aloft = @tower.floors.size
  claim result.size == aloft + min(@queue.size, 1)
  claim every i, pose in @tower.poses() {
    result[i].weight == @tower.floors[i].species.weight
      and identical(result[i].position, pose.above_feet(0.7 * storey))
  }

  claim if @climber() is some(climber) {
    identical(result[aloft].weight, @queue[0].weight * climb.boarded(@progress))
      and identical(result[aloft].position, climber.above_feet(0.7 * storey))
  }

  var loads = @tower.poses().map(pose => pose.load())
  if @climber() is some(climber) {
    load = climber.load()
    loads.push(Load { ..load, weight: load.weight * climb.boarded(@progress) })
  }

  loads
}

pub fn Tour.center_of_weight(self) -> Point {
  spec moment = @loads().sum(load => load.position.x * load.weight)
  claim identical(result.x, moment / @loads().sum(load => load.weight))

  center_of(@loads())
}

// Where the weight is, from -1 at the trunk's left end to 1 at its right.
pub fn Tour.strain(self) -> F64 { @center_of_weight().x / trunk_half_width }

pub fn Tour.is_in_danger(self) -> Bool { @strain().abs() > dangerous_strain }

// How much of a good look the top tourist has had, from 0 to 1.
pub fn Tour.share_seen(self) -> F64 { F64(@ticks_looking) / F64(look_ticks) }

pub fn Tour.ending(self) -> Ending? {
  claim (result == some(Ending.fell)) == (@center_of_weight().x.abs() > trunk_half_width)
  claim if result == some(Ending.saw) { @tower.floors.size == @monument.party_size }
  claim if result != some(Ending.fell) {
    (result == some(Ending.saw)) == (@ticks_looking >= 3 * ticks_per_second)
  }

  if @center_of_weight().x.abs() > trunk_half_width { return :fell }
  if @ticks_looking >= look_ticks { :saw } else { none }
}

// The umbrella is in the ring, and an eye is level with the statue's and is led toward it. The
// sizes are written out, so that a slip in a constant can't change this too.
spec fn lines_up(eye: Point, umbrella: Point, statue: Point) -> Bool {
  opaque

  umbrella.distance_to(statue - Point(70.0, 0.0)) <= 56.0
    and eye.x < umbrella.x
    and (eye.y - statue.y).abs() <= 90.0
    and (umbrella - eye).degrees_from(statue - eye).abs() <= 20.0
}

spec fn Tour.is_having_a_look(self) -> Bool {
  eye = @tower.top_eye() else return false
  @tower.floors.size == @monument.party_size
    and not @sights.distract(eye)
    and lines_up(eye, @sights.umbrella, @monument.eye())
}

// The top tourist looks only at what's yellow, so the umbrella has to lead its gaze to the eye.
pub fn Tour.is_eye_to_eye(self) -> Bool {
  claim if result { @queue.is_empty() }
  claim result == @is_having_a_look()

  @gaze_error() is some(degrees) and degrees.abs() <= gaze_tolerance
}

// How many degrees too high the top tourist is gazing, once all else is right for a good look.
pub fn Tour.gaze_error(self) -> F64? {
  eye = try @tower.top_eye()
  is_in_place = @queue.is_empty()
    and @sights.leader_for(eye).thing == :umbrella
    and @sights.umbrella.distance_to(@monument.viewpoint()) <= viewpoint_radius
    and eye.x < @sights.umbrella.x
    and @is_at_eye_level(eye)
  if not is_in_place { return none }
  (@sights.umbrella - eye).degrees_from(@monument.eye() - eye)
}

pub fn Tour.is_at_eye_level(self, eye: Point) -> Bool {
  (eye.y - @monument.eye().y).abs() <= level_tolerance
}

// Moves on by one tick, in which the umbrella flies toward `aim`.
pub fn Tour.advance(edit self, aim: Point) {
  claim if old @ending() is not none { identical(self, old self) }

  // A tick counts toward the look exactly when it ends with the top tourist having one.
  claim if old @ending() is none {
    @ticks == old @ticks + 1
      and @ticks_looking == old @ticks_looking + if @is_having_a_look() { 1 } else { 0 }
  }

  // Nobody wins while looking elsewhere.
  claim if old @ending() is none and @ending() == some(Ending.saw) { @is_having_a_look() }

  // No warning is hurried.
  claim @sights.lures.size == old @sights.lures.size
  claim every i, lure in old @sights.lures {
    @sights.lures[i].ticks_in_view <= lure.ticks_in_view + 1
  }

  // Nothing changes a lean but the tourist's own leader, and a climber arrives upright and at rest.
  spec before = old @tower
  claim before.floors.size <= @tower.floors.size
  claim if old @ending() is none {
    every i in 0..before.floors.size {
      identical(@tower.floors[i], before.led_floor(i, @sights, tick_seconds))
    }
  }

  claim every floor in @tower.floors[before.floors.size..] {
    floor.lean == 0.0 and floor.swing == 0.0
  }

  // Only the head of the queue can join the tower, and the rest keep their order.
  claim @queue == old @queue
    or (@tower.floors.size == before.floors.size + 1
      and [@tower.floors[before.floors.size].species] + @queue == old @queue)

  if @ending() is not none { return }
  @ticks += 1
  @fly_umbrella(aim)
  @move_lures()
  @tower.sway(@sights)
  if @is_climbing() { @climb() }
  if @is_eye_to_eye() { @ticks_looking += 1 }
}

fn Tour.fly_umbrella(edit self, aim: Point) {
  gap = @monument.stage().nearest_to(aim) - @sights.umbrella
  speed = min(gap.length() * umbrella_eagerness, umbrella_speed)
  @sights.umbrella += gap.with_length(speed * tick_seconds)
}

fn Tour.move_lures(edit self) {
  stage = @monument.stage()
  floors = @tower.floors.size
  for edit lure in @sights.lures {
    if floors >= lure.route.cue { lure.advance(stage) }
  }
}

fn Tour.climb(edit self) {
  if @queue.is_empty() { return }
  @progress += tick_seconds / climb_seconds
  if @progress >= 1.0 {
    @tower.floors.push(Floor { species: @queue.remove(0) })
    @progress = 0.0
  }
}
