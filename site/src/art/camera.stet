// Fits the whole stage into a picture of any shape.
import ../rules/point { Point }
import ../rules/stage { Stage }
import ./outline { Disc }

// There's room round the stage for all of a thing whose middle is on its edge.
const margin = 46.0

// Sizes are in the picture's own units, and `ground` is how far down it the ground is.
pub data Camera { width: F64, height: F64, scale: F64, ground: F64 }

pub fn Camera.new(stage: Stage, width: F64, height: F64) -> Camera {
  tall = stage.height + 2.0 * margin
  scale = min(width / (2.0 * (stage.half_width + margin)), height / tall)

  // On a tall screen, part of what's left over goes below the ground, as room for a thumb.
  spare = height - tall * scale
  Camera { width, height, scale, ground: height - margin * scale - 0.4 * spare }
}

// Stands back just far enough to show some discs as well as the stage, with a little room to spare.
pub fn Camera.showing(discs: [Disc], stage: Stage, width: F64, height: F64) -> Camera {
  var half_width = stage.half_width, top = stage.height, bottom = 0.0
  for disc in discs {
    reach = disc.radius + 10.0 - margin
    half_width = max(half_width, disc.center.x.abs() + reach)
    top = max(top, disc.center.y + reach)
    bottom = min(bottom, disc.center.y - reach)
  }

  camera = Camera(Stage { half_width, height: top - bottom }, width, height)
  Camera { ..camera, ground: camera.ground + bottom * camera.scale }
}

pub fn Camera.to_picture(self, point: Point) -> Point {
  Point(@width / 2.0 + point.x * @scale, @ground - point.y * @scale)
}

pub fn Camera.to_square(self, pixel: Point) -> Point {
  Point((pixel.x - @width / 2.0) / @scale, (@ground - pixel.y) / @scale)
}

test "all of the stage is in the picture, on any screen" (across: u16, down: u16) {
  (width, height) = (F64(across) + 1.0, F64(down) + 1.0)
  camera = Camera(Stage { half_width: 380.0, height: 1190.0 }, width, height)
  for corner in [Point(-420.0, -40.0), Point(420.0, 1230.0)] {
    pixel = camera.to_picture(corner)
    expect 0.0 <= pixel.x <= width and 0.0 <= pixel.y <= height
    expect camera.to_square(pixel).distance_to(corner) < 0.001
  }
}
