// A pen for the plates, which lays in each color as fine lines over a pale wash.
import browser
import ./ink { Ink }
import ./pen { Pen }

const tile_pixels = 12.0
const line_gap = 2.3

pub fn burin_for(pen: Pen) -> Pen {
  var tones = Map<Ink, CanvasPattern>()
  for ink in Ink.all {
    if tone_of(pen, ink) is some(tone) { tones[ink] = tone }
  }

  Pen { ..pen, tones }
}

// The darker an ink is, the thicker its lines are. Black and white stay solid.
fn tone_of(pen: Pen, ink: Ink) -> CanvasPattern? {
  if ink is :black | :white { return none }
  darkness = 1.0 - F64(ink.r + ink.g + ink.b) / 765.0
  tile = OffscreenCanvas(tile_pixels, tile_pixels)
  context = try tile.get_context("2d")
  for (color, opacity, share) in [
    (Ink.paper, 1.0, 1.0),
    (ink, 0.55, 1.0),
    (Ink.black, 1.0, 0.7 * darkness * darkness),
  ] {
    context.fill_style = color.css()
    context.global_alpha = opacity
    context.fill_rect(0, 0, tile_pixels, tile_pixels * share)
  }

  tone = try pen.context.create_pattern(tile, "repeat")
  scale = line_gap / tile_pixels
  tone.set_transform(a: 0.8 * scale, b: 0.6 * scale, c: -0.6 * scale, d: 0.8 * scale)
  tone
}

// Drains half of the color from what has been drawn in a path so far.
pub fn bleach(pen: Pen, path: Str) {
  pen.faded(0.55, () => {
    pen.context.global_composite_operation = :color
    pen.fill(path, :paper)
  })
}
