// Passes the pointer and the keys on to the steering.
import ./art/camera { Camera }
import ./rules/point { Point }
import ./rules/stage { Stage }
import ./rules/steering { Steering, direction_of }

// The umbrella rides this many pixels above a finger, which would otherwise hide it.
const finger_clearance = 56.0

var helm = Steering()

pub fn is_pause_key(event: KeyEvent) -> Bool { event.key is " " | "Escape" }

pub fn next_aim(umbrella: Point) -> Point { @helm.next_aim(umbrella) }

pub fn follow_pointer(event: PointerEvent, stage: Stage) {
  lift = if event.touch { finger_clearance } else { 0.0 }
  @helm.point_at(Camera(stage, event.width, event.height).to_square(Point(event.x, event.y - lift)))
}

pub fn hold_key(event: KeyEvent) {
  if direction_of(event.code) is none or event.ctrl or event.meta or event.alt { return }
  event.prevent_default()
  @helm.hold(event.code)
}

pub fn release_key(event: KeyEvent) { @helm.release(event.code) }

pub fn release_all() { @helm = Steering() }
