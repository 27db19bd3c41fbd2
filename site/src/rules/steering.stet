// Turns the pointer and the keys into a place for the umbrella to fly to.
import ./point { Point }

// A held key keeps the aim this far ahead of the umbrella, and so sets its speed.
const key_lead = 28.0

// These are physical keys, so W, A, S and D keep their shape on any layout.
pub table direction_of(code: Str) -> Point? {
  "ArrowLeft" or "KeyA"  => Point(-1.0, 0.0)
  "ArrowRight" or "KeyD" => Point(1.0, 0.0)
  "ArrowUp" or "KeyW"    => Point(0.0, 1.0)
  "ArrowDown" or "KeyS"  => Point(0.0, -1.0)
  else                   => none
}

pub type Steering { pointer: Point? = none, held_keys: Set<Text> = Set() }

pub fn Steering.new() -> Steering { Steering {} }

pub fn Steering.point_at(edit self, spot: Point) { @pointer = spot }

pub fn Steering.hold(edit self, code: Str) {
  @held_keys.add(code)
  @pointer = none
}

pub fn Steering.release(edit self, code: Str) { @held_keys.swap_remove(code) }

// Call this once for each tick.
pub fn Steering.next_aim(edit self, umbrella: Point) -> Point {
  if @held_keys.is_empty() { return @pointer else umbrella }
  var heading = Point {}
  for code in @held_keys { heading += direction_of(code) else continue }
  umbrella + heading.with_length(key_lead)
}
