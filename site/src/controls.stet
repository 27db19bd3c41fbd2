// Turns the pointer and the keys into a place for the umbrella to fly to.
import ./art/camera { Camera }
import ./rules/point { Point }
import ./rules/stage { Stage }

// The umbrella rides this many pixels above a finger, which would otherwise hide it.
const finger_clearance = 56.0

// A held key keeps the aim this far ahead of the umbrella, and so sets its speed.
const key_lead = 28.0

var pointer: Point? = none
var held_keys = Set<Text>()

// These are physical keys, so W, A, S and D keep their shape on any layout.
table direction_of(code: Str) -> Point? {
  "ArrowLeft" or "KeyA"  => Point(-1.0, 0.0)
  "ArrowRight" or "KeyD" => Point(1.0, 0.0)
  "ArrowUp" or "KeyW"    => Point(0.0, 1.0)
  "ArrowDown" or "KeyS"  => Point(0.0, -1.0)
  else                   => none
}

pub fn is_pause_key(event: KeyEvent) -> Bool { event.key is " " | "Escape" }

pub fn aim_from(umbrella: Point) -> Point {
  if @held_keys.is_empty() { return @pointer else umbrella }
  var heading = Point {}
  for code in @held_keys { heading += direction_of(code) else continue }
  umbrella + heading.with_length(key_lead)
}

pub fn follow_pointer(event: PointerEvent, stage: Stage) {
  lift = if event.touch { finger_clearance } else { 0.0 }
  @pointer = Camera(stage, event.width, event.height).to_square(Point(event.x, event.y - lift))
}

pub fn hold_key(event: KeyEvent) {
  if direction_of(event.code) is none or event.ctrl or event.meta or event.alt { return }
  event.prevent_default()
  @held_keys.add(event.code)
  @pointer = none
}

pub fn release_key(event: KeyEvent) { @held_keys.swap_remove(event.code) }

pub fn release_all() {
  @held_keys = Set<Text>()
  @pointer = none
}
