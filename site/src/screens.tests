// These read every pixel that the window shows, whoever painted it. Scripts in test/ run them.
import test_tabs { BrowserTab, browser_only, css, wait }
import ./art/camera { Camera }
import ./art/engraving { landscape, portrait, species_card, vignette }
import ./art/tracing { Mark }
import ./darkroom { Darkroom }
import ./helpers {
  click_each, open_game, remove, text_of, tracing_of_plate, tracing_of_scene, tracing_of_species,
  tracing_of_vignette,
}
import ./picture { Picture }
import ./rules/journal { Journal }
import ./rules/legend { Plate }
import ./rules/monument { Monument }
import ./rules/point { Point }
import ./rules/samples { left_alone, won_in }
import ./rules/species { heaviest_first }
import ./rules/ticks { ticks_per_second }
import ./rules/tour { Tour }
import ./rules/veteran { Veteran, showpiece }

with test_tabs
with Darkroom = process("../drivers/darkroom.py")

table Device  | width: Int | height: Int | is_dark: Bool {
  light_desk  | 800        | 500         | false
  dark_desk   | 800        | 500         | true
  light_phone | 390        | 800         | false
  dark_phone  | 390        | 800         | true
}

// Where a drawing's origin is in the window, how large it's drawn, and its patches of yellow.
data Shown { origin: Point, scale: F64, gilded: List<Mark> }

fn shown_square(tab: BrowserTab, tour: Tour) -> List<Shown> {
  canvas = tab.bounding_box(css("#scene"))
  camera = Camera(tour.monument.stage(), canvas.width.round(), canvas.height.round())
  origin = Point(canvas.x, canvas.y) + camera.to_picture(Point {})
  [Shown { origin, scale: camera.scale, gilded: gilded_in(tracing_of_scene(tour)) }]
}

fn gilded_in(marks: [Mark]) -> List<Mark> { marks.filter(mark => mark.paint == :yellow) }

// Each of the canvases is `width` units across, inside a frame that's so many pixels thick.
fn shown_prints(
  tab: BrowserTab,
  canvases: Str,
  width: F64,
  gilded: [List<Mark>],
  frame: F64 = 0.0,
) -> List<Shown> {
  boxes = tab.bounding_boxes(css(canvases))
  expect boxes.size == gilded.size
  List.filled_by(boxes.size, i => Shown {
    origin: Point(boxes[i].x + frame, boxes[i].y + boxes[i].height - frame),
    scale: (boxes[i].width - 2.0 * frame) / width,
    gilded: gilded[i],
  })
}

fn Shown.allows_yellow_at(self, x: Int, y: Int) -> Bool {
  spot = Point(F64(x) + 0.5 - @origin.x, @origin.y - F64(y) - 0.5) / @scale
  @gilded.any(mark => mark.covers(spot, margin: 2.0 / @scale))
}

// Returns how many yellow pixels there are.
fn expect_no_stray_yellow(tab: BrowserTab, device: Device, shown: [Shown]) -> ignorable Int {
  tab.screenshot(device.name)
  pixels = Picture(Darkroom.screenshot(device.name)).yellow_pixels()
  stray = pixels.first_where(((x, y)) => not shown.any(it => it.allows_yellow_at(x, y)))
  expect stray is none
  pixels.size
}

// A selection outlasts its screen and hides the color of its text, so it has a visit of its own.
type Manner = touching_controls | selecting_all

fn expect_clean_screen(
  tab: BrowserTab,
  device: Device,
  manner: Manner,
  controls: [Str],
  shown: fn() -> List<Shown>,
) {
  if manner == :selecting_all {
    tab.press("ctrl+a")
    expect_no_stray_yellow(tab, device, shown())
    return
  }

  // A dialog may hide the umbrella. Elsewhere, only a blind test would find no yellow.
  expect expect_no_stray_yellow(tab, device, shown()) > 0 or tab.count(css("dialog")) == 1
  for control in controls {
    // Only the keyboard's focus has a ring.
    tab.press("tab")
    tab.focus(control)
    tab.hover(control)
    expect_no_stray_yellow(tab, device, shown())
  }
}

// Storage is full in the dark, so that a plate's page is seen both with its notice and without.
fn Device.open(self, journal: Journal? = none) -> BrowserTab {
  tab = open_game(
    window: (@width, @height),
    journal: journal,
    is_storage_full: @is_dark,
    is_dark: @is_dark,
  )
  wait(1s)
  tab
}

fn expect_clean_visit(device: Device, manner: Manner) {
  tab = device.open()

  // Each twin is kept in step with the page.
  var twin = showpiece(), veteran = Veteran { is_ambitious: false }
  for _ in 0..120 { veteran.lead(edit twin) }
  tickets = [Monument.head.title, Monument.minerva.title]
  expect_clean_screen(tab, device, manner, tickets, () => shown_square(tab, twin))

  tab.click(Monument.head.title)
  twin = Tour(:head, 3)
  wait(250ms)
  for _ in 0..30 { twin.advance(twin.sights.umbrella) }
  expect_clean_screen(tab, device, manner, ["Mute"], () => shown_square(tab, twin))
  tab.click("Pause")
  expect_clean_screen(tab, device, manner, ["Call off the tour"], () => shown_square(tab, twin))

  tab.click("Call off the tour")
  sheet = if device.width > device.height { landscape } else { portrait }
  gilded = gilded_in(tracing_of_plate(Plate { number: 1, tour: twin }, sheet))
  controls = ["Try again", "Keep this plate", "Zoom in"]
  expect_clean_screen(
    tab,
    device,
    manner,
    controls,
    () => shown_prints(tab, "#plate", sheet.width, [gilded]),
  )
}

test "on the title, a tour, the pause and a plate, the window has no stray yellow" {
  browser_only()
  set_time_limit(5m)
  expect_clean_visit(each(Device.all), each(Manner.all))
}

test "through warnings, danger and a fall, the window has no stray yellow" {
  browser_only()
  set_time_limit(5m)
  tab = Device.light_desk.open()
  tab.click(Monument.head.title)
  var twin = Tour(:head, 3), remarks = Set<Text>()
  canvas = tab.bounding_box(css("#scene"))
  aim = Camera(twin.monument.stage(), canvas.width, canvas.height).to_square(Point(550.0, 250.0))
  tab.point_at(css("#scene"), 550.0, 250.0)
  while twin.ending() is none {
    wait(250ms)
    for _ in 0..30 { twin.advance(aim) }
    remark = text_of(tab, "#commentary")
    if not remarks.has(remark) {
      expect_no_stray_yellow(tab, :light_desk, shown_square(tab, twin))
    }

    remarks.add(remark)
  }

  expect remarks.has("A rival guide strolls up, and is about to unfurl.")
  expect remarks.has("Too much weight on the right! Lead the lower floors left.")
  expect remarks.has("Oh dear.")
}

// Plate I is a record, and on Plate II the rival has unfurled, but the marigolds are still white.
fn expect_clean_album(device: Device, manner: Manner) {
  var journal = Journal()
  for tour in [won_in(:head, 8520), left_alone(:head, 13 * ticks_per_second)] {
    journal.record(tour)
  }

  journal.set_pinned(1, true)
  plates = journal.album.leaves.map(leaf => leaf.plate)
  tab = device.open(journal: journal)
  click_each(tab, ["Album", "Species"])
  studies = heaviest_first().map(species => {
    if journal.described.has(species) { gilded_in(tracing_of_species(species)) } else { [] }
  })

  tab.focus(css("li:nth-child(5) button"))
  expect_clean_screen(tab, device, manner, [css("li:nth-child(5) button")], () => {
    shown_prints(tab, "canvas", species_card.x, studies)
  })

  click_each(tab, [css("li:nth-child(5) button"), "Pin"])
  sheet = if device.width > device.height { landscape } else { portrait }
  gilded = gilded_in(tracing_of_plate(plates[0], sheet))
  for (control, next) in [("Unpin", "Remove"), ("Remove it", "Leave it in")] {
    expect_clean_screen(tab, device, manner, [control], () => {
      shown_prints(tab, "#plate", sheet.width, [gilded])
    })

    tab.click(next)
  }

  tab.click("Back to the album")
  wait(1s)
  pictures = plates.map(plate => gilded_in(tracing_of_vignette(plate)))
  expect_clean_screen(tab, device, manner, [css("li:first-child .entry"), "Plates"], () => {
    shown_prints(tab, "canvas", vignette.x, pictures, frame: 4.0)
  })

  remove(tab, "Plate II")
  wait(1s)
  expect_clean_screen(tab, device, manner, ["Put it back"], () => {
    shown_prints(tab, "canvas", vignette.x, pictures[1..], frame: 4.0)
  })
}

test "the album has yellow only on things that lure, and their miniatures" {
  browser_only()
  set_time_limit(5m)
  expect_clean_album(each(Device.all), each(Manner.all))
}
