// Gets a canvas ready to be drawn on.
import browser
import ./art/camera { Camera }
import ./art/canvas { CanvasPaper }
import ./rules/point { Point }

// Wipes a canvas and gives it `size` pixels. The paper's origin is at the pixel `origin`.
pub fn blank_sheet(
  canvas: HTMLCanvasElement,
  size: Point,
  origin: Point,
  scale: F64,
) -> CanvasPaper? {
  (width, height) = (size.x.round().to_int_clamped(), size.y.round().to_int_clamped())
  if canvas.width != width or canvas.height != height {
    canvas.width = width
    canvas.height = height
  }

  context = try canvas.get_context("2d")
  context.reset_transform()
  context.clear_rect(0, 0, width, height)
  context.set_transform(scale, 0, 0, -scale, origin.x, origin.y)
  context.line_cap = :round
  context.line_join = :round
  CanvasPaper(context)
}

// The same, for an engraving of this size. There are pixels to spare for zooming in, but not so
// many that a coarse screen makes them jagged.
pub fn blank_print(canvas: HTMLCanvasElement, size: Point) -> CanvasPaper? {
  density = window.device_pixel_ratio.clamp(1.5, 2.0)
  blank_sheet(canvas, size * density, Point(0.0, size.y * density), density)
}

// The same, for drawing in the square's own units.
pub fn blank_square(canvas: HTMLCanvasElement, camera: Camera, density: F64) -> CanvasPaper? {
  size = Point(camera.width, camera.height) * density
  blank_sheet(canvas, size, camera.to_picture(Point {}) * density, camera.scale * density)
}

pub fn png_of(canvas: HTMLCanvasElement) -> Blob? { await canvas.blob("image/png") }
