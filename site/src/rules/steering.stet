// Turns the pointer and the keys into a place for the umbrella to fly to.
import ./point { Point }
import ./ticks { to_seconds }
import ./tour { umbrella_eagerness, umbrella_speed }

// The keys start at this many units a second, so that a tap is fine. Between these two times, they
// gather speed evenly until they're as quick as the mouse.
const tap_speed = 504.0
const tap_seconds = 0.15
const full_speed_seconds = 0.4

// These are physical keys, so W, A, S and D keep their shape on any layout.
pub table direction_of(code: Str) -> Point? {
  "ArrowLeft" or "KeyA"  => Point(-1.0, 0.0)
  "ArrowRight" or "KeyD" => Point(1.0, 0.0)
  "ArrowUp" or "KeyW"    => Point(0.0, 1.0)
  "ArrowDown" or "KeyS"  => Point(0.0, -1.0)
  else                   => none
}

pub type Steering {
  pointer: Point? = none,
  held_keys: Set<Text> = Set(),
  // For how long some key or other has been down.
  ticks_held: Int = 0,
}
  // Once the keys are let go, the umbrella has nowhere to fly to, and the next press starts slowly.
  claim @held_keys.is_empty() or @pointer is none
  claim not @held_keys.is_empty() or @ticks_held == 0

pub fn Steering.new() -> Steering { Steering {} }

pub fn Steering.point_at(edit self, spot: Point) {
  if @held_keys.is_empty() { @pointer = spot }
}

pub fn Steering.hold(edit self, code: Str) {
  @held_keys.add(code)
  @pointer = none
}

pub fn Steering.release(edit self, code: Str) {
  @held_keys.swap_remove(code)
  if @held_keys.is_empty() { @ticks_held = 0 }
}

// Call this once for each tick. The keys set the umbrella's speed by how far ahead of it they aim.
pub fn Steering.next_aim(edit self, umbrella: Point) -> Point {
  if @held_keys.is_empty() { return @pointer else umbrella }
  var heading = Point {}
  for code in @held_keys { heading += direction_of(code) else continue }
  speed = key_speed(to_seconds(@ticks_held))
  @ticks_held += 1
  umbrella + heading.with_length(speed / umbrella_eagerness)
}

fn key_speed(seconds_held: F64) -> F64 {
  gathered = (seconds_held - tap_seconds) / (full_speed_seconds - tap_seconds)
  tap_speed + (umbrella_speed - tap_speed) * gathered.clamp(0.0, 1.0)
}
