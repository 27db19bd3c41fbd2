// The engraver's pen. Shapes are SVG paths with y pointing up, as it does in the rules.
import browser
import ../rules/point { Point }
import ./ink { Ink }

const typefaces =
  `"Iowan Old Style", "Palatino Linotype", Palatino, Georgia, "Liberation Serif", serif`

pub table Face | css: Str     | spacing: F64 {
  roman        | "normal"     | 0.0
  italic       | "italic"     | 0.0
  capitals     | "small-caps" | 0.03
  spaced       | "normal"     | 0.2
}

// An ink that has a tone fills shapes and limbs with that, in place of flat color.
pub data Pen { context: CanvasRenderingContext2D, tones: Map<Ink, CanvasPattern> = Map() }

pub fn Pen.fill(self, path: Str, ink: Ink) {
  if @tones.get(ink) is some(tone) {
    @context.fill_style = tone
  } else {
    @context.fill_style = ink.css()
  }

  @context.fill(Path2D(path))
}

pub fn Pen.line(self, path: Str, width: F64 = 1.2, ink: Ink = :black) {
  @context.stroke_style = ink.css()
  @context.line_width = width
  @context.stroke(Path2D(path))
}

pub fn Pen.dashes(self, path: Str, dash: F64, gap: F64, width: F64, ink: Ink) {
  @context.set_line_dash([dash, gap])
  @line(path, width: width, ink: ink)
  @context.set_line_dash(List<F64>())
}

// A filled shape with a black outline.
pub fn Pen.shape(self, path: Str, ink: Ink, outline: F64 = 1.2) {
  @fill(path, ink)
  @line(path, width: outline)
}

// A thick line with a black outline, such as an arm.
pub fn Pen.limb(self, path: Str, width: F64, ink: Ink) {
  @line(path, width: width + 2.4)
  tone = @tones.get(ink) else return @line(path, width: width, ink: ink)
  @context.stroke_style = tone
  @context.line_width = width
  @context.stroke(Path2D(path))
}

// Writes a line of text that's centered on `point`, and narrowed if it's wider than `room`.
pub fn Pen.write(
  self,
  text: Str,
  point: Point,
  size: F64,
  face: Face = :roman,
  ink: Ink = :black,
  room: F64 = 5000.0,
) {
  @placed(point, () => {
    @context.scale(1, -1)
    @context.font = "{face.css} {size}px {typefaces}"
    @context.letter_spacing = "{face.spacing * size}px"
    @context.text_align = :center
    @context.fill_style = ink.css()
    @context.fill_text(text, 0, 0, max_width: room)
  })
}

// Draws with the origin at `point`, tipped clockwise by `tilt`. A `facing` of -1 mirrors it.
pub fn Pen.placed(
  self,
  point: Point,
  tilt: F64 = 0.0,
  size: F64 = 1.0,
  facing: F64 = 1.0,
  draw: fn(),
) {
  @context.save()
  @context.translate(point.x, point.y)
  @context.rotate(-tilt)
  @context.scale(size * facing, size)
  draw()
  @context.restore()
}

pub fn Pen.faded(self, opacity: F64, draw: fn()) {
  @context.save()
  @context.global_alpha = @context.global_alpha * opacity
  draw()
  @context.restore()
}

pub fn Pen.inside(self, path: Str, draw: fn()) {
  @context.save()
  @context.clip(Path2D(path), :nonzero)
  draw()
  @context.restore()
}

// Draws only outside a copy of `path` that has been moved by `shift`.
pub fn Pen.outside(self, path: Str, shift: Point, draw: fn()) {
  stencil = Path2D(box(-9000.0, -9000.0, 18000.0, 18000.0))
  stencil.add_path(Path2D(path), e: shift.x, f: shift.y)
  @context.save()
  @context.clip(stencil, :evenodd)
  draw()
  @context.restore()
}

pub fn box(left: F64, bottom: F64, width: F64, height: F64) -> Text {
  "M {left} {bottom} L {left + width} {bottom} {left + width} {bottom + height} {left} {bottom + height} Z"
}

pub fn oval(x: F64, y: F64, across: F64, up: F64) -> Text {
  "M {x - across} {y} A {across} {up} 0 0 1 {x + across} {y} A {across} {up} 0 0 1 {x - across} {y} Z"
}

pub fn circle(x: F64, y: F64, radius: F64) -> Text { oval(x, y, radius, radius) }

pub fn segment(from: Point, to: Point) -> Text { "M {from.x} {from.y} L {to.x} {to.y} " }
