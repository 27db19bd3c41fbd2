import json
import test_tabs { BrowserTab, TestColor, becomes_true, css, open_blank_tab, open_tab, wait }
import ./art/engraving { Sheet, draw_plate, draw_species, draw_vignette }
import ./art/paper { Paper }
import ./art/pen { Pen }
import ./art/scene { draw_scene }
import ./art/tracing { Mark, Tracing }
import ./picture { Picture }
import ./rules/figure { all_figures }
import ./rules/journal { Journal }
import ./rules/legend { Plate }
import ./rules/monument { Monument }
import ./rules/species { Species }
import ./rules/tour { Tour }
import ./rules/veteran { Veteran }

pub const yellow = TestColor { r: 255, g: 208, b: 0, a: 255 }
pub const black = TestColor { r: 38, g: 34, b: 44, a: 255 }
pub const white = TestColor { r: 255, g: 255, b: 255, a: 255 }

// At this size the first tour is drawn at one pixel to the unit, with the foot of the trunk at 426
// across and 900 down.
pub fn begin_first_tour() -> BrowserTab {
  tab = open_tab("/")
  tab.resize(852, 1002)
  tab.set_frame_rate(4)
  tab.click("The Great Disapproving Head")
  tab
}

pub fn aim_at(tab: BrowserTab, x: F64, y: F64) { tab.point_at(css("#scene"), 426.0 + x, 900.0 - y) }

pub fn color_at(tab: BrowserTab, x: F64, y: F64) -> TestColor {
  tab.color_at(css("#scene"), 426.0 + x, 900.0 - y)
}

pub fn text_of(tab: BrowserTab, selector: Str) -> Text { tab.texts(css(selector)).join("|") }

pub fn inscription(tab: BrowserTab) -> Text { tab.name_of(css("#plate")) }

pub fn call_off(tab: BrowserTab) {
  tab.click("Pause")
  tab.click("Call off the tour")
}

// It leaves the title page showing.
pub fn call_off_at_once(tab: BrowserTab, monument: Monument) {
  tab.click(monument.title)
  call_off(tab)
  tab.click("All tours")
}

// Each of these tours was called off at once, at the three monuments in turn.
pub fn journal_of(plates: Int) -> Journal {
  var journal = Journal()
  for i in 0..plates { journal.record(Tour(Monument.all[i % 3], i + 3)) }
  journal
}

pub fn open_with(journal: Journal) -> BrowserTab {
  tab = open_blank_tab()
  tab.store(:local, "journal", json.encode(journal))
  tab.set_frame_rate(4)
  tab.visit("/")
  tab
}

// The veteran plays a twin of the page's first tour, and the mouse copies each of its moves.
pub fn play_until(tab: BrowserTab, is_done: fn(Tour) -> Bool) {
  var twin = Tour(:head, 3), veteran = Veteran { is_ambitious: true }
  while not is_done(twin) and twin.ending() is none {
    for _ in 0..60 { veteran.lead(edit twin) }
    aim_at(tab, veteran.aim.x, veteran.aim.y)
    wait(500ms)
  }
}

// Builds most of the tower, and then drags it over to the right.
pub fn topple(tab: BrowserTab) {
  play_until(tab, twin => twin.tower.floors.size == 7)
  aim_at(tab, 170.0, 290.0)
  expect becomes_true(10s, () => text_of(tab, "#commentary").starts_with("Too much weight"))
  expect text_of(tab, "#commentary") == "Too much weight on the right! Lead the lower floors left."
  expect becomes_true(10s, () => text_of(tab, "#commentary") == "Oh dear.")
}

pub fn tracing_of_plate(plate: Plate, sheet: Sheet) -> List<Mark> {
  var tracing = Tracing()
  with Paper = edit tracing { draw_plate(Pen {}, plate, sheet) }
  tracing.take_marks()
}

pub fn tracing_of_vignette(plate: Plate) -> List<Mark> {
  var tracing = Tracing()
  with Paper = edit tracing { draw_vignette(Pen {}, plate) }
  tracing.take_marks()
}

pub fn tracing_of_species(species: Species) -> List<Mark> {
  var tracing = Tracing()
  with Paper = edit tracing { draw_species(Pen {}, species) }
  tracing.take_marks()
}

pub fn tracing_of_scene(tour: Tour) -> List<Mark> {
  var tracing = Tracing()
  with Paper = edit tracing { draw_scene(Pen {}, tour, all_figures(tour), :play) }
  tracing.take_marks()
}

pub fn listed(tab: BrowserTab) -> List<Text> { tab.texts(css(".entry .heading")) }

pub fn entry(heading: Str) -> Text { css(".entry .heading", text: heading) }

pub fn listed_after_reload(tab: BrowserTab) -> List<Text> {
  tab.reload()
  tab.click("Album")
  listed(tab)
}

// The picture that's kept, and the words of the text alternative.
pub fn keep(tab: BrowserTab) -> (Picture, List<Text>) {
  earlier = tab.downloads().size
  tab.click("Keep this plate")
  while tab.downloads().size == earlier { wait(10ms) }
  expect tab.downloads()[earlier].name == "yellow-umbrella-plate-1.png"
  (Picture(tab.downloads()[earlier].body), [inscription(tab)] + tab.texts(css("li")))
}

pub fn tab_to(tab: BrowserTab, target: Str) {
  for _ in 0..12 {
    if tab.is_focused(target) { return }
    tab.press("tab")
  }

  panic("Tab doesn't reach {target}")
}
