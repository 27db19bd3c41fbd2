import ./tour { Tour }

table Key | code: Str    | x: F64 | y: F64 {
  left    | "ArrowLeft"  | -1.0   | 0.0
  right   | "ArrowRight" | 1.0    | 0.0
  up      | "ArrowUp"    | 0.0    | 1.0
  w       | "KeyW"       | 0.0    | 1.0
  s       | "KeyS"       | 0.0    | -1.0
}

// A key that's pressed while it's down is repeating.
type Step = press(Key) | release(Key) | release_all | move_mouse

// In units a second, after this long with some key down.
fn due_speed(seconds: F64) -> F64 {
  if seconds <= 0.15 { return 504.0 }
  if seconds >= 0.4 { return 1600.0 }
  504.0 + (1600.0 - 504.0) * (seconds - 0.15) / 0.25
}

// How fast the umbrella flies for a tick, well away from the edges of the stage.
fn next_velocity(edit steering: Steering) -> Point {
  var tour = Tour(:minerva, 1)
  start = tour.sights.umbrella
  tour.advance(steering.next_aim(start))
  (tour.sights.umbrella - start) * 120.0
}

test "whatever is pressed and let go, the umbrella flies at the speed that's due" (
  steps: List<(Step, u8)>,
) {
  set_time_limit(120s)
  var steering = Steering(), down = List<Key>(), ticks_down = 0, follows_mouse = false
  for (step, wait) in steps {
    match step {
      :press(key) => {
        if down.is_empty() { ticks_down = 0 }
        if not down.has(key) { down.push(key) }
        follows_mouse = false
        steering.hold(key.code)
      }
      :release(key) => {
        down.retain(other => other != key)
        steering.release(key.code)
      }
      :release_all => {
        for key in down { steering.release(key.code) }
        down.clear()
      }
      :move_mouse => {
        follows_mouse = down.is_empty()
        steering.point_at(Point(70.0, 900.0))
      }
    }

    heading = Point(down.sum(key => key.x), down.sum(key => key.y))
    for _ in 0..wait % 64 {
      by_keys = heading.with_length(due_speed(F64(ticks_down) / 120.0))
      due = if follows_mouse { Point(0.0, 1600.0) } else { by_keys }
      expect next_velocity(edit steering).distance_to(due) < 1e-6
      ticks_down += 1
    }
  }
}

test "letting go stops the umbrella, even if the mouse was nudged meanwhile" {
  var steering = Steering()
  steering.hold("ArrowUp")
  steering.point_at(Point(-300.0, 100.0))
  steering.release("ArrowUp")
  expect next_velocity(edit steering) == Point {}
}
