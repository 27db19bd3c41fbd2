// A browser's canvas, as paper. Every color in the pictures is chosen here.
import browser
import ../rules/point { Point }
import ./ink { Ink }
import ./paper { Face, Finish, Paper }

const yellow = "rgb(255 208 0)"

const typefaces =
  `"Iowan Old Style", "Palatino Linotype", Palatino, Georgia, "Liberation Serif", serif`

const tile_pixels = 12.0
const line_gap = 2.3

// An ink's tone is how it looks when it's engraved.
pub type CanvasPaper { context: CanvasRenderingContext2D, tones: Map<Ink, CanvasPattern> = Map() }

pub fn CanvasPaper.new(context: CanvasRenderingContext2D) -> CanvasPaper { CanvasPaper { context } }

// Tones take a while to make, so only a plate and the species' studies have them. On other paper,
// an engraved finish comes out flat.
pub fn CanvasPaper.with_tones(self) -> CanvasPaper {
  var tones = Map<Ink, CanvasPattern>()
  for ink in Ink.all {
    if @tone_of(ink) is some(tone) { tones[ink] = tone }
  }

  CanvasPaper { ..self, tones }
}

// Fine lines over a pale wash. The darker an ink is, the thicker they are. Black and white stay
// solid.
fn CanvasPaper.tone_of(self, ink: Ink) -> CanvasPattern? {
  if ink is :black | :white { return none }
  darkness = 1.0 - F64(ink.r + ink.g + ink.b) / 765.0
  tile = OffscreenCanvas(tile_pixels, tile_pixels)

  // Like the engraving, it stays off the GPU, whose restart would leave a hole for each tone.
  context = try tile.get_context("2d", will_read_frequently: true)
  for (color, opacity, share) in [
    (Ink.paper, 1.0, 1.0),
    (ink, 0.55, 1.0),
    (Ink.black, 1.0, 0.7 * darkness * darkness),
  ] {
    context.fill_style = color.css()
    context.global_alpha = opacity
    context.fill_rect(0, 0, tile_pixels, tile_pixels * share)
  }

  tone = try @context.create_pattern(tile, "repeat")
  scale = line_gap / tile_pixels
  tone.set_transform(a: 0.8 * scale, b: 0.6 * scale, c: -0.6 * scale, d: 0.8 * scale)
  tone
}

pub CanvasPaper is Paper {
  fn fill(self, path: Str, ink: Ink, finish: Finish) {
    if finish == :engraved and @tones.get(ink) is some(tone) {
      @context.fill_style = tone
    } else {
      @context.fill_style = ink.css()
    }

    @context.fill(Path2D(path))
  }

  fn stroke(self, path: Str, width: F64, ink: Ink, finish: Finish) {
    if finish == :engraved and @tones.get(ink) is some(tone) {
      @context.stroke_style = tone
    } else {
      @context.stroke_style = ink.css()
    }

    @context.line_width = width
    @context.stroke(Path2D(path))
  }

  fn write(self, text: Str, size: F64, face: Face, ink: Ink, room: F64) {
    @context.save()
    @context.scale(1, -1)
    @context.font = "{face.css} {size}px {typefaces}"
    @context.letter_spacing = "{face.spacing * size}px"
    @context.text_align = :center
    @context.fill_style = ink.css()
    @context.fill_text(text, 0, 0, max_width: room)
    @context.restore()
  }

  fn gild(self, path: Str) {
    @context.fill_style = yellow
    @context.fill(Path2D(path))
  }

  fn bleach(self, path: Str) {
    @context.save()
    @context.global_alpha = 0.55
    @context.global_composite_operation = :color
    @context.fill_style = Ink.paper.css()
    @context.fill(Path2D(path))
    @context.restore()
  }

  fn save(self) { @context.save() }
  fn restore(self) { @context.restore() }

  fn place(self, origin: Point, tilt: F64, size: F64, facing: F64) {
    @context.translate(origin.x, origin.y)
    @context.rotate(-tilt)
    @context.scale(size * facing, size)
  }

  fn fade(self, opacity: F64) { @context.global_alpha = @context.global_alpha * opacity }
  fn set_dashes(self, pattern: [F64]) { @context.set_line_dash(pattern) }
  fn clip_inside(self, path: Str) { @context.clip(Path2D(path), :nonzero) }

  fn clip_outside(self, path: Str, shift: Point) {
    stencil = Path2D("M -9000 -9000 H 9000 V 9000 H -9000 Z")
    stencil.add_path(Path2D(path), e: shift.x, f: shift.y)
    @context.clip(stencil, :evenodd)
  }
}
