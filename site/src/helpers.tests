import test_tabs { BrowserTab, TestColor, css, open_tab }

pub const yellow = TestColor { r: 255, g: 208, b: 0, a: 255 }
pub const white = TestColor { r: 255, g: 255, b: 255, a: 255 }

// At this size the first tour is drawn at one pixel to the unit, with the foot of the trunk at 426
// across and 900 down.
pub fn begin_first_tour() -> BrowserTab {
  tab = open_tab("/")
  tab.resize(852, 1002)
  tab.set_frame_rate(4)
  tab.click("The Great Disapproving Head")
  tab
}

pub fn aim_at(tab: BrowserTab, x: F64, y: F64) { tab.point_at(css("#scene"), 426.0 + x, 900.0 - y) }

pub fn color_at(tab: BrowserTab, x: F64, y: F64) -> TestColor {
  tab.color_at(css("#scene"), 426.0 + x, 900.0 - y)
}

pub fn text_of(tab: BrowserTab, selector: Str) -> Text { tab.texts(css(selector)).join("|") }
