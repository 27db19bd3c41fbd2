// Gets a canvas ready to be drawn on, and reads its picture back.
import browser
import ./art/camera { Camera }
import ./art/canvas { CanvasPaper }
import ./rules/point { Point }

// Wipes a canvas and gives it `size` pixels. The paper's origin is at the pixel `origin`.
fn blank_sheet(canvas: HTMLCanvasElement, size: Point, origin: Point, scale: F64) -> CanvasPaper? {
  (width, height) = (size.x.round().to_int_clamped(), size.y.round().to_int_clamped())
  if canvas.width != width or canvas.height != height {
    canvas.width = width
    canvas.height = height
  }

  context = try canvas.get_context("2d")
  context.reset_transform()
  context.clear_rect(0, 0, width, height)
  context.set_transform(scale, 0, 0, -scale, origin.x, origin.y)
  context.line_cap = :round
  context.line_join = :round
  CanvasPaper(context)
}

// Wipes a canvas for an engraving of this size, with its origin at the bottom left. There are
// pixels to spare for zooming in, but not so many that a coarse screen makes them jagged.
fn blank_engraving(canvas: HTMLCanvasElement, size: Point) -> CanvasPaper? {
  // A canvas that's meant for reading stays off the GPU. A slow one takes seconds over hatching,
  // and doesn't draw it quite the same way twice.
  _ = canvas.get_context("2d", will_read_frequently: true)
  density = window.device_pixel_ratio.clamp(1.5, 2.0)
  blank_sheet(canvas, size * density, Point(0.0, size.y * density), density)
}

// Wipes a canvas for drawing in the square's own units, as the camera shows them.
pub fn blank_square(canvas: HTMLCanvasElement, camera: Camera, density: F64) -> CanvasPaper? {
  size = Point(camera.width, camera.height) * density
  blank_sheet(canvas, size, camera.to_picture(Point {}) * density, camera.scale * density)
}

// Draws an engraving after so many frames. A browser wipes its canvases when it restarts its
// graphics, so this draws it again each time that they return. Nothing else makes an engraving
// stale, so it can sleep until then. The square can't, and square.stet says why.
pub fn show_engraving(
  canvas: HTMLCanvasElement,
  size: Point,
  draw: fn(CanvasPaper),
  after_frames: Int = 0,
) {
  loop {
    for _ in 0..after_frames { _ = await Window.next_frame() }
    if blank_engraving(canvas, size) is some(paper) { draw(paper) }
    _ = await canvas.next_contextrestored()
  }
}

// It's none if the canvas has been wiped. That happens a little before the browser says so, so this
// looks in the PNG itself, at a corner that the picture has to cover.
pub fn png_of(canvas: HTMLCanvasElement) -> Blob? {
  png = try await canvas.blob("image/png")
  corner = await window.create_image_bitmap(png, 0, 0, 1, 1) catch _ { return none }
  context = try OffscreenCanvas(1, 1).get_context("2d", will_read_frequently: true)
  context.draw_image(corner, 0, 0)
  if context.get_image_data(0, 0, 1, 1).data.list() is [_, _, _, 0] { none } else { png }
}
