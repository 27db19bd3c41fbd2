// What the pen draws on. On the page that's a canvas, and a test can put a tracing in its place.
import ../rules/point { Point }
import ./ink { Ink }

pub table Face | css: Str     | spacing: F64 {
  roman        | "normal"     | 0.0
  italic       | "italic"     | 0.0
  capitals     | "small-caps" | 0.03
  spaced       | "normal"     | 0.2
}

// An ink is laid on as flat color, or as an engraver's fine lines.
pub type Finish = flat | engraved

pub port Paper {
  fill(path: Str, ink: Ink, finish: Finish)
  stroke(path: Str, width: F64, ink: Ink, finish: Finish)

  // The text is centered on the origin, and narrowed if it's wider than `room`.
  write(text: Str, size: F64, face: Face, ink: Ink, room: F64)

  // Fills a path with yellow, which no other operation can make.
  gild(path: Str)

  // Drains half of the color from what has been drawn in a path so far.
  bleach(path: Str)

  // The rest change how later marks are made. `restore` undoes all that followed its `save`.
  save()
  restore()
  place(origin: Point, tilt: F64, size: F64, facing: F64)
  fade(opacity: F64)
  set_dashes(pattern: [F64])
  clip_inside(path: Str)
  clip_outside(path: Str, shift: Point)
}
