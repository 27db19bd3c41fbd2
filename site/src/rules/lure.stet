// The distractions. Each one is drawn in plain ink until it has been on the stage for a full
// warning, and only then turns yellow.
import json { Json }
import ./point { Point }
import ./stage { Stage }
import ./ticks { ticks_per_second, to_seconds }

pub const warning_ticks = 3 * ticks_per_second

// Everything that can be yellow.
pub table Thing | title: Str {
  umbrella      | "the umbrella"
  rival         | "the rival guide"
  marigolds     | "the marigolds"
  canary        | "the canary"
  weathercock   | "the weathercock"
  cheese        | "the cheese"
  butterfly     | "the butterfly"
}

pub Thing is Json

pub type Stops = List<Point> where it.size >= 1

// A distraction waits at its first stop until the tower has `cue` tourists. From then on it goes
// round its stops for ever.
pub data Route { thing: Thing, cue: Int, stops: Stops, seconds_per_leg: F64 = 1.0 }
pub Route is Json

pub fn Route.position_at(self, seconds: F64) -> Point {
  legs = seconds / @seconds_per_leg
  leg = legs.floor().to_int_clamped(0) % @stops.size
  share = legs - legs.floor()
  eased = share * share * (3.0 - 2.0 * share)
  @stops[leg].toward(@stops[(leg + 1) % @stops.size], eased)
}

pub type Lure {
  pub readonly route: Route,
  pub readonly position: Point,
  // The ticks since its cue.
  pub readonly age: Int = 0,
  // For how many of those it has been on the stage without a break.
  pub readonly ticks_in_view: Int = 0,
}
  claim 0 <= @ticks_in_view <= @age

pub Lure is Json

pub fn Lure.new(route: Route) -> Lure {
  claim result.ticks_in_view == 0

  Lure { route, position: route.stops[0] }
}

pub fn Lure.is_yellow(self) -> Bool {
  claim result == (@ticks_in_view >= 3 * ticks_per_second)

  @ticks_in_view >= warning_ticks
}

pub fn Lure.is_warning(self) -> Bool {
  claim result == (@ticks_in_view > 0 and not @is_yellow())

  0 < @ticks_in_view < warning_ticks
}

// This is -1 if it's heading left, and otherwise 1.
pub fn Lure.facing(self) -> F64 {
  if @route.position_at(to_seconds(@age + 1)).x < @position.x { -1.0 } else { 1.0 }
}

pub fn Lure.advance(edit self, stage: Stage) {
  claim @ticks_in_view == if stage.has(@position) { old @ticks_in_view + 1 } else { 0 }

  @age += 1
  @position = @route.position_at(to_seconds(@age))
  @ticks_in_view = if stage.has(@position) { @ticks_in_view + 1 } else { 0 }
}
