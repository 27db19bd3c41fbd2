// The buttons under the square, and the pause.
import test_tabs { BrowserTab, css, open_blank_tab, wait }
import ./art/camera { Camera }
import ./helpers { text_of, yellow }
import ./rules/monument { Monument }
import ./rules/point { Point }

with test_tabs

fn begin_on_phone() -> BrowserTab {
  tab = open_blank_tab()
  tab.add_touch_screen()
  tab.resize(390, 800)
  tab.set_frame_rate(4)
  tab.visit("/")
  tab.tap(Monument.head.title)
  wait(600ms)
  tab
}

fn touch(tab: BrowserTab, button: Str, finger: Int) {
  tab.finger_down(button, 20.0, 20.0, finger: finger)
}

fn tap_with_second_finger(tab: BrowserTab, button: Str) {
  touch(tab, button, 2)
  tab.finger_up(finger: 2)
}

fn is_paused(tab: BrowserTab) -> Bool { tab.is_visible("Carry on") }

test "a second finger mutes and pauses while the first is steering" {
  set_time_limit(120s)
  tab = begin_on_phone()
  tab.finger_down(css("#scene"), 150.0, 356.0)
  tap_with_second_finger(tab, "Mute")
  wait(1s)
  expect tab.is_visible("Unmute") and tab.color_at(css("#scene"), 150.0, 300.0) == yellow
  tap_with_second_finger(tab, "Pause")
  expect is_paused(tab)
  tab.finger_up()
  wait(1s)
  expect is_paused(tab) and tab.stored(:local, "journal") is none
  tab.tap("Carry on")
  wait(600ms)
  tab.tap("Unmute")
  expect tab.is_visible("Mute")
}
