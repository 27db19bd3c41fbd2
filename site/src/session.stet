// The tour that's on the screen.
import ./rules/ticks { tick_seconds }
import ./rules/tour { Tour }
import ./rules/veteran { Veteran }

pub var current = Tour(:head, 1)
var guide = Veteran { is_ambitious: false }

task keep_time {
  var last_frame = await Window.next_frame(), owed = 0.0
  loop {
    now = await Window.next_frame()

    // A long gap counts as a short one, so that a stutter can't swallow a warning.
    owed += min(now - last_frame, 100.0) / 1000.0
    last_frame = now
    while owed >= tick_seconds {
      owed -= tick_seconds
      @guide.lead(edit @current)
    }
  }
}
