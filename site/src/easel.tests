// These hold the browser's own pixels against a tracing, which is what most tests of the art read.
import test_tabs { BrowserTab, TestColor, browser_only, css, wait }
import ./art/backdrop { draw_backdrop }
import ./art/camera { Camera }
import ./art/engraving { Sheet, landscape, portrait }
import ./art/paper { Paper }
import ./art/pen { Pen }
import ./art/tracing { Mark, Tracing }
import ./darkroom { Darkroom, Line }
import ./helpers {
  call_off, keep, make_plate, open_game, phone, tracing_of_plate, tracing_of_scene, yellow,
}
import ./picture { Picture, is_yellowish }
import ./rules/legend { Plate }
import ./rules/monument { Monument }
import ./rules/samples { left_alone }
import ./rules/species { Species }
import ./rules/ticks { ticks_per_second }
import ./rules/tour { Tour }

with test_tabs

// Leaves the page's first tour alone until the rival has unfurled, and returns a twin of it.
fn watch_first_tour(tab: BrowserTab, monument: Monument) -> Tour {
  wait(1s)
  tab.click(monument.title)
  wait(13s)
  left_alone(monument, 13 * ticks_per_second)
}

fn tracing_of_backdrop(monument: Monument, camera: Camera) -> List<Mark> {
  var tracing = Tracing()
  with Paper = edit tracing { draw_backdrop(Pen {}, monument, camera) }
  tracing.take_marks()
}

fn color_of(mark: Mark) -> TestColor {
  match mark.paint {
    :yellow => yellow
    :ink(ink) => TestColor { r: ink.r, g: ink.g, b: ink.b, a: 255 }
  }
}

// The color at a point, unless that's a blend, a tone or a dash, or is within `blur` of an edge.
fn solid_color_at(marks: [Mark], point: Point, blur: F64) -> TestColor? {
  top = marks.last_where(mark => mark.covers(point, margin: blur)) else return TestColor {}
  is_solid = top.form is :fill | :line(_, [])
    and top.opacity == 1.0
    and (top.finish == :flat or top.paint is :ink(:black | :white))
  if is_solid and top.covers(point, margin: -blur) { color_of(top) } else { none }
}

// A plate has this many pixels to the unit, on a screen that has one to the point.
const density = 1.5

fn spot_of(x: Int, y: Int, sheet: Sheet) -> Point {
  Point((F64(x) + 0.5) / density, sheet.height - (F64(y) + 0.5) / density)
}

fn pixel_of(spot: Point, sheet: Sheet) -> (Int, Int) {
  ((spot.x * density).to_int_clamped(), ((sheet.height - spot.y) * density).to_int_clamped())
}

fn expect_same_colors(picture: Picture, marks: [Mark], sheet: Sheet) {
  var pixels = marks.map(mark => pixel_of(mark.center(), sheet)), compared = 0
  for y in 0..picture.height by 23 {
    for x in 0..picture.width by 23 { pixels.push((x, y)) }
  }

  for (x, y) in pixels {
    if not (0 <= x < picture.width and 0 <= y < picture.height) { continue }
    expected = solid_color_at(marks, spot_of(x, y, sheet), 1.0) else continue
    expect picture.color_at(x, y) == expected
    compared += 1
  }

  expect compared > 3000
}

fn expect_no_stray_yellow(picture: Picture, marks: [Mark], sheet: Sheet) {
  (gilded, pixels) = (marks.filter(mark => mark.paint == :yellow), picture.yellow_pixels())
  expect pixels.size > 5000
  for (x, y) in pixels {
    expect gilded.any(mark => mark.covers(spot_of(x, y, sheet), margin: 1.0))
  }
}

// Words stand on their line, the right way up, and are centered and about as wide as their letters.
fn expect_written(words: Mark, picture: Picture, sheet: Sheet) {
  :words(text, size, _) = words.form else return

  // The corners of a number's box are outside its disc.
  reach = if text.to_int() is none { sheet.width } else { 0.55 * size }
  ((left, bottom), (right, top)) = (pixel_of(words.low, sheet), pixel_of(words.high, sheet))
  var low = Point(1e9, 1e9), high = Point(-1e9, -1e9)
  for y in top..=bottom {
    for x in left..=right {
      if picture.color_at(x, y).r > 150 { continue }
      if spot_of(x, y, sheet).distance_to(words.center()) > reach { continue }
      spot = spot_of(x, y, sheet) - words.frame.origin
      low = Point(min(low.x, spot.x), min(low.y, spot.y))
      high = Point(max(high.x, spot.x), max(high.y, spot.y))
    }
  }

  expect low.y < 0.1 * size and high.y > 0.4 * size and (low.x + high.x).abs() < 0.5 * size
  expect 0.2 < (high.x - low.x) / (size * F64(text.char_count())) < 0.9
}

// The signs in the town are too faint to read.
fn is_lettering(mark: Mark) -> Bool {
  mark.text() is some(text) and (mark.stencils.is_empty() or text.to_int() is not none)
}

test "the picture that's kept is the whole plate, even after zooming, with no stray yellow" {
  set_time_limit(5m)
  (monument, width, height, sheet) = each(
    (Monument.head, 1366, 768, landscape),
    (Monument.cat, 390, 800, portrait),
    (Monument.minerva, 1366, 768, landscape),
  )
  tab = open_game(window: (width, height))
  plate = Plate { number: 1, tour: watch_first_tour(tab, monument) }
  call_off(tab)
  tab.click("Zoom in")
  picture = keep(tab, 1)
  expect (picture.width, picture.height) == pixel_of(Point(sheet.width, 0.0), sheet)

  marks = tracing_of_plate(plate, sheet)
  expect_same_colors(picture, marks, sheet)
  expect_no_stray_yellow(picture, marks, sheet)
  for words in marks.filter(is_lettering) { expect_written(words, picture, sheet) }
}

const typefaces =
  `"Iowan Old Style", "Palatino Linotype", Palatino, Georgia, "Liberation Serif", serif`

fn line_of(words: Mark, sheet: Sheet) -> Line {
  (:words(text, size, face), :ink(ink)) = (words.form, words.paint) else panic("it isn't words")
  scale = words.frame.up.y
  Line {
    text,
    font: "{face.css} {size / scale}px {typefaces}",
    color: ink.css(),
    spacing: face.spacing * size / scale,
    room: (words.high.x - words.low.x) / scale,
    x: words.frame.origin.x * density,
    y: (sheet.height - words.frame.origin.y) * density,
    scale: scale * density,
  }
}

// Whether each pixel of some words is as dark as in the galley, wherever they have a blank ground.
fn matches_galley(
  words: Mark,
  shapes: [Mark],
  kept: Picture,
  galley: Picture,
  sheet: Sheet,
) -> Bool {
  expect is_blank_at(shapes, words.center())
  ((left, bottom), (right, top)) = (pixel_of(words.low, sheet), pixel_of(words.high, sheet))
  for y in top..=bottom {
    for x in left..=right {
      is_alike = (kept.color_at(x, y).r - galley.color_at(x, y).r).abs() <= 48
      if not is_alike and is_blank_at(shapes, spot_of(x, y, sheet)) { return false }
    }
  }

  true
}

fn is_blank_at(shapes: [Mark], spot: Point) -> Bool {
  solid_color_at(shapes, spot, 1.0) is some(color) and color.b >= 238
}

// Between them, these parties have every species. A party's seed is 2 more than its plate's number.
const proofread = [
  (Monument.head, 1, landscape),
  (Monument.cat, 4, landscape),
  (Monument.minerva, 10, portrait),
]

fn unstarted_plate(monument: Monument, number: Int) -> Plate {
  Plate { number, tour: Tour(monument, number + 2) }
}

test "every species is on a plate that's proofread" {
  specimens =
    proofread.flat_map(((monument, number, _)) => unstarted_plate(monument, number).specimens())
  expect Set.of(specimens.map(specimen => specimen.pose.species)).size == Species.all.size
}

// test/lettering.sh runs this.
test "a kept plate has the right digits and letters, pixel by pixel"
    with Darkroom = process("../drivers/darkroom.py") {
  browser_only()
  set_time_limit(5m)
  (monument, number, sheet) = each(proofread)
  tab = open_game(window: if sheet == portrait { phone } else { (1280, 800) })
  tab.store(:local, "journal", "\{\"plates\":{number - 1}}")
  make_plate(tab, monument)
  tab.click("Zoom in")
  kept = keep(tab, number)

  marks = tracing_of_plate(unstarted_plate(monument, number), sheet)
  (lettering, shapes) = (marks.filter(is_lettering), marks.filter(mark => mark.text() is none))
  lines = lettering.map(words => line_of(words, sheet))
  galley = Picture(Darkroom.typeset(kept.width, kept.height, lines))
  misprints = lettering.filter(words => not matches_galley(words, shapes, kept, galley, sheet))
  expect misprints.filter_map(words => words.text()) == []
}

fn color_in_square(tab: BrowserTab, canvas: Str, camera: Camera, spot: Point) -> TestColor {
  pixel = camera.to_picture(spot)
  tab.color_at(css(canvas), pixel.x, pixel.y)
}

// Looks at the middle of each shape and at a grid, and returns how many had a color to compare.
fn compare_canvas(tab: BrowserTab, canvas: Str, camera: Camera, marks: [Mark]) -> Int {
  var pixels =
    marks.filter(mark => mark.form == :fill).map(mark => camera.to_picture(mark.center()))
  for i in 0..225 {
    pixels.push(Point(F64(i % 15 + 1) * camera.width, F64(i / 15 + 1) * camera.height) / 16.0)
  }

  var compared = 0
  for pixel in pixels {
    if not (0.0 <= pixel.x < camera.width and 0.0 <= pixel.y < camera.height) { continue }
    spot = camera.to_square(Point(pixel.x.floor() + 0.5, pixel.y.floor() + 0.5))
    (color, blur) = (color_in_square(tab, canvas, camera, spot), 1.0 / camera.scale)
    if color.a > 100 and is_yellowish(color) {
      expect marks.any(mark => mark.paint == :yellow and mark.covers(spot, margin: blur))
    }

    expected = solid_color_at(marks, spot, blur) else continue
    expect color == expected
    compared += 1
  }

  compared
}

test "each monument's square is painted as it's traced, with no stray yellow" {
  set_time_limit(5m)
  tab = open_game(window: (1000, 1100))
  tour = watch_first_tour(tab, each(Monument.all))
  canvas = tab.bounding_box(css("#scene"))
  camera = Camera(tour.monument.stage(), canvas.width.round(), canvas.height.round())
  (backdrop, scene) = (tracing_of_backdrop(tour.monument, camera), tracing_of_scene(tour))
  expect compare_canvas(tab, "#backdrop", camera, backdrop) > 50
  expect compare_canvas(tab, "#scene", camera, scene) > 200

  // Each halo is translucent blue, where nothing else is over or under it.
  halos = scene.filter(mark => mark.fills_with(:blue) and mark.opacity < 1.0)
  expect not halos.is_empty()
  for halo in halos {
    rim = halo.points().map(point => point.toward(halo.center(), 0.08))
    clear = rim.first_where(spot => scene.count(mark => mark.covers(spot, margin: 2.0)) == 1)
    color = color_in_square(tab, "#scene", camera, clear else panic("a halo is hidden"))
    expect color.a is 127 | 128 and color.b is 195..=197
  }
}
