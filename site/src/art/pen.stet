// The engraver's pen. Shapes are SVG paths with y pointing up, as it does in the rules.
import ../rules/point { Point }
import ./ink { Ink }
import ./paper { Face, Finish, Paper }

// Its finish is for shapes and limbs. Lines are always flat. With `only_ink`, it draws silhouettes.
pub data Pen { finish: Finish = :flat, only_ink: Ink? = none }

// The pen for the tourists on a plate, and for the species' studies.
pub const burin = Pen { finish: :engraved }

pub fn Pen.fill(self, path: Str, ink: Ink) { Paper.fill(path, @only_ink else ink, @finish) }

pub fn Pen.line(self, path: Str, width: F64 = 1.2, ink: Ink = :black) {
  Paper.stroke(path, width, @only_ink else ink, :flat)
}

pub fn Pen.dashes(self, path: Str, dash: F64, gap: F64, width: F64, ink: Ink) {
  Paper.set_dashes([dash, gap])
  @line(path, width: width, ink: ink)
  Paper.set_dashes([])
}

// A filled shape with a black outline.
pub fn Pen.shape(self, path: Str, ink: Ink, outline: F64 = 1.2) {
  @fill(path, ink)
  @line(path, width: outline)
}

// A thick line with a black outline, such as an arm.
pub fn Pen.limb(self, path: Str, width: F64, ink: Ink) {
  @line(path, width: width + 2.4)
  Paper.stroke(path, width, @only_ink else ink, @finish)
}

// Writes a line of text that's centered on `point`, and narrowed if it's wider than `room`.
pub fn Pen.write(
  self,
  text: Str,
  point: Point,
  size: F64,
  face: Face = :roman,
  ink: Ink = :black,
  room: F64 = 5000.0,
) {
  @placed(point, () => Paper.write(text, size, face, ink, room))
}

// Draws with the origin at `point`, tipped clockwise by `tilt`. A `facing` of -1 mirrors it.
pub fn Pen.placed(
  self,
  point: Point,
  tilt: F64 = 0.0,
  size: F64 = 1.0,
  facing: F64 = 1.0,
  draw: fn(),
) {
  Paper.save()
  Paper.place(point, tilt, size, facing)
  draw()
  Paper.restore()
}

pub fn Pen.faded(self, opacity: F64, draw: fn()) {
  Paper.save()
  Paper.fade(opacity)
  draw()
  Paper.restore()
}

pub fn Pen.inside(self, path: Str, draw: fn()) {
  Paper.save()
  Paper.clip_inside(path)
  draw()
  Paper.restore()
}

// Draws only outside a copy of `path` that has been moved by `shift`.
pub fn Pen.outside(self, path: Str, shift: Point, draw: fn()) {
  Paper.save()
  Paper.clip_outside(path, shift)
  draw()
  Paper.restore()
}

pub fn box(left: F64, bottom: F64, width: F64, height: F64) -> Text {
  "M {left} {bottom} L {left + width} {bottom} {left + width} {bottom + height} {left} {bottom + height} Z"
}

pub fn oval(x: F64, y: F64, across: F64, up: F64) -> Text {
  "M {x - across} {y} A {across} {up} 0 0 1 {x + across} {y} A {across} {up} 0 0 1 {x - across} {y} Z"
}

pub fn circle(x: F64, y: F64, radius: F64) -> Text { oval(x, y, radius, radius) }

pub fn segment(from: Point, to: Point) -> Text { "M {from.x} {from.y} L {to.x} {to.y} " }
