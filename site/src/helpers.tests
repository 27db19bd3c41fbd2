// What the page tests share.
import json
import test_tabs { BrowserTab, TestColor, becomes_true, css, open_blank_tab, wait }
import ./art/engraving { Sheet, draw_plate, draw_species, draw_vignette }
import ./art/paper { Paper }
import ./art/pen { Pen }
import ./art/scene { draw_scene }
import ./art/tracing { Mark, Tracing }
import ./picture { Picture }
import ./rules/figure { all_figures }
import ./rules/journal { Journal }
import ./rules/legend { Plate }
import ./rules/monument { Monument }
import ./rules/species { Species }
import ./rules/tour { Tour }
import ./rules/veteran { Veteran }

pub const yellow = TestColor { r: 255, g: 208, b: 0, a: 255 }
pub const black = TestColor { r: 38, g: 34, b: 44, a: 255 }
pub const white = TestColor { r: 255, g: 255, b: 255, a: 255 }

pub const phone = (390, 800)
pub const desk = (1366, 768)

pub const window_shapes = [
  (1366, 768), (2400, 700), (801, 800), (800, 390), (568, 320), (800, 800), (390, 800), (320, 1000),
  (320, 568),
]

// In these windows a tour is drawn at one pixel to the unit. The foot of the Head's trunk is at 426
// across and 900 down, which is what `aim_at` and `color_at` measure from.
pub const full_size_head = (852, 1002)
pub const full_size_minerva = (852, 1338)

// Opens a tab at the title page. Tabs share their storage, unless they're in different browsers. It
// has four frames a second, which makes a long tour quick to test, unless it's smooth.
pub fn open_game(
  window: (Int, Int) = (1280, 800),
  journal: Journal? = none,
  is_storage_full: Bool = false,
  has_touch_screen: Bool = false,
  is_dark: Bool = false,
  is_smooth: Bool = false,
  browser: Str = "tab",
) -> BrowserTab {
  tab = open_blank_tab(browser: browser)
  tab.resize(window.0, window.1)
  if journal is some(saved) { store(tab, saved) }
  if is_storage_full { tab.set_storage_full(true) }
  if has_touch_screen { tab.add_touch_screen() }
  if is_dark { tab.set_dark_mode(true) }
  if not is_smooth { tab.set_frame_rate(4) }
  tab.visit("/")
  tab
}

// To an open page, it's as if another tab had saved it.
pub fn store(tab: BrowserTab, journal: Journal, is_heard: Bool = true) {
  tab.store(:local, "journal", json.encode(journal), is_heard: is_heard)
}

pub fn begin_first_tour(window: (Int, Int) = full_size_head) -> BrowserTab {
  tab = open_game(window: window)
  tab.click("The Great Disapproving Head")
  tab
}

pub fn click_each(tab: BrowserTab, targets: [Str]) {
  for target in targets { tab.click(target) }
}

// A quick second tap in the same place would be taken for a slip, and ignored.
pub fn tap_each(tab: BrowserTab, targets: [Str]) {
  for target in targets {
    tab.tap(target)
    wait(600ms)
  }
}

pub fn tab_to(tab: BrowserTab, target: Str) {
  for _ in 0..12 {
    if tab.is_focused(target) { return }
    tab.press("tab")
  }

  panic("Tab doesn't reach {target}")
}

pub fn aim_at(tab: BrowserTab, x: F64, y: F64) { tab.point_at(css("#scene"), 426.0 + x, 900.0 - y) }

pub fn color_at(tab: BrowserTab, x: F64, y: F64) -> TestColor {
  tab.color_at(css("#scene"), 426.0 + x, 900.0 - y)
}

// How far down Minerva's picture the top of the umbrella is, if it has only moved up and down.
pub fn umbrella_depth(tab: BrowserTab) -> Int {
  is_yellow = List.filled_by(64, i => tab.color_at(css("#scene"), 504.0, F64(20 * i)) == yellow)
  var depth = 20 * (is_yellow.find(true) else panic("the umbrella has gone"))
  while tab.color_at(css("#scene"), 504.0, F64(depth - 1)) == yellow { depth -= 1 }
  depth
}

pub fn text_of(tab: BrowserTab, selector: Str) -> Text { tab.texts(css(selector)).join("|") }

pub fn inscription(tab: BrowserTab) -> Text { tab.name_of(css("#plate")) }

pub fn call_off(tab: BrowserTab) { click_each(tab, ["Pause", "Call off the tour"]) }

// Begins a tour and calls it off at once, which leaves its plate showing.
pub fn make_plate(tab: BrowserTab, monument: Monument) {
  tab.click(monument.title)
  call_off(tab)
}

// It leaves the title page showing.
pub fn call_off_at_once(tab: BrowserTab, monument: Monument) {
  make_plate(tab, monument)
  tab.click("All tours")
}

// Each of these tours was called off at once, at the three monuments in turn.
pub fn journal_of(plates: Int) -> Journal {
  var journal = Journal()
  for i in 0..plates { journal.record(Tour(Monument.all[i % 3], i + 3)) }
  journal
}

// Plates I to XII are pinned, which is as many as can be.
pub fn fully_pinned_journal_of(plates: Int) -> Journal {
  var journal = journal_of(plates)
  for number in 1..=12 { journal.set_pinned(number, true) }
  journal
}

pub const too_many_pins = "Twelve plates are pinned already. Unpin one first."

// The veteran plays a twin of the page's first tour, and the mouse copies each of its moves.
pub fn play_until(tab: BrowserTab, is_done: fn(Tour) -> Bool) {
  var twin = Tour(:head, 3), veteran = Veteran { is_ambitious: true }
  while not is_done(twin) and twin.ending() is none {
    for _ in 0..60 { veteran.lead(edit twin) }
    aim_at(tab, veteran.aim.x, veteran.aim.y)
    wait(500ms)
  }
}

// Builds most of the tower, and then drags it over to the right.
pub fn topple(tab: BrowserTab) {
  play_until(tab, twin => twin.tower.floors.size == 7)
  aim_at(tab, 170.0, 290.0)
  expect becomes_true(10s, () => text_of(tab, "#commentary").starts_with("Too much weight"))
  expect text_of(tab, "#commentary") == "Too much weight on the right! Lead the lower floors left."
  expect becomes_true(10s, () => text_of(tab, "#commentary") == "Oh dear.")
}

pub fn tracing_of_plate(plate: Plate, sheet: Sheet) -> List<Mark> {
  var tracing = Tracing()
  with Paper = edit tracing { draw_plate(Pen {}, plate, sheet) }
  tracing.take_marks()
}

pub fn tracing_of_vignette(plate: Plate) -> List<Mark> {
  var tracing = Tracing()
  with Paper = edit tracing { draw_vignette(Pen {}, plate) }
  tracing.take_marks()
}

pub fn tracing_of_species(species: Species) -> List<Mark> {
  var tracing = Tracing()
  with Paper = edit tracing { draw_species(Pen {}, species) }
  tracing.take_marks()
}

pub fn tracing_of_scene(tour: Tour) -> List<Mark> {
  var tracing = Tracing()
  with Paper = edit tracing { draw_scene(Pen {}, tour, all_figures(tour), :play) }
  tracing.take_marks()
}

pub fn listed(tab: BrowserTab) -> List<Text> { tab.texts(css(".entry .heading")) }

pub fn entry(heading: Str) -> Text { css(".entry .heading", text: heading) }

pub fn focused(tab: BrowserTab) -> Text { text_of(tab, ".entry:focus .heading") }

pub fn offered(tab: BrowserTab) -> List<Text> { tab.texts(css(".offer > *")) }

pub fn listed_after_reload(tab: BrowserTab) -> List<Text> {
  tab.reload()
  tab.click("Album")
  listed(tab)
}

// It begins and ends at the album's list.
pub fn remove(tab: BrowserTab, heading: Str) {
  click_each(tab, [entry(heading), "Remove", "Remove it"])
}

// Leaves the album to call off a tour, and comes back.
pub fn play_a_tour(tab: BrowserTab) {
  tab.click("All tours")
  call_off_at_once(tab, :head)
  tab.click("Album")
}

// Presses "Keep this plate" on the plate that has this number, and opens the file.
pub fn keep(tab: BrowserTab, number: Int) -> Picture {
  earlier = tab.downloads().size
  tab.click("Keep this plate")

  // The browser encodes the picture in real time, which the test's clock knows nothing of.
  while tab.downloads().size == earlier { wait(10ms) }
  file = tab.downloads()[earlier]
  expect file.name == "yellow-umbrella-plate-{number}.png" and file.body[1..4] == "PNG".bytes
  Picture(file.body)
}

pub fn expect_same_pixels(picture: Picture, other: Picture) {
  // A failure would otherwise print every pixel.
  is_same = picture == other
  expect is_same
}

// A plate's text alternative.
pub fn words_of_plate(tab: BrowserTab) -> List<Text> { [inscription(tab)] + tab.texts(css("li")) }

// The page has so many buttons, and they, the plate and any notices are in view and apart.
pub fn expect_all_in_view(tab: BrowserTab, buttons: Int, width: F64, height: F64) {
  expect tab.count(css("button")) == buttons
  boxes = tab.bounding_boxes(css("#plate, button, [role=alert]"))
  for i, box in boxes {
    expect 0.0 <= box.x <= width - box.width and 0.0 <= box.y <= height - box.height
    expect not boxes[..i].any(other => other.overlaps(box))
  }
}
