import test_tabs { BrowserTab, css, wait }
import ./helpers {
  aim_at, begin_first_tour, click_each, color_at, full_size_head, full_size_minerva, open_game,
  text_of, white, yellow,
}

with test_tabs

test "the town fills its room, and again on a phone" {
  set_time_limit(120s)
  tab = open_game(is_smooth: true)
  wait(100ms)
  expect tab.color_at(css("#backdrop"), 2.0, 2.0).a == 255
  tab.resize(390, 800)
  expect not tab.overflows_horizontally(css("html"))
  tab.click("Minerva Awaiting the Omnibus")
  wait(100ms)
  expect tab.color_at(css("#backdrop"), 388.0, 2.0).a == 255
  expect tab.attribute(css("#backdrop"), "width") == "780"
  expect text_of(tab, "#aloft") == "2 of 12 aloft"
  expect not tab.overflows_horizontally(css("html"))
}

test "the umbrella follows the mouse, and the third tourist climbs up after it" {
  set_time_limit(120s)
  tab = begin_first_tour()
  aim_at(tab, -100.0, 600.0)
  wait(1s)
  expect color_at(tab, -100.0, 600.0) == yellow and color_at(tab, 70.0, 330.0) != yellow
  expect text_of(tab, "#aloft") == "2 of 8 aloft"
  wait(4750ms)
  expect text_of(tab, "#aloft") == "3 of 8 aloft" and text_of(tab, "#time") == "0:05"
}

test "the umbrella rides above a finger, and stays when the touch is interrupted" {
  set_time_limit(120s)
  tab = open_game(window: full_size_head, has_touch_screen: true)
  tab.tap("The Great Disapproving Head")
  tab.finger_down(css("#scene"), 326.0, 356.0)
  tab.cancel_touch()
  wait(1s)
  expect color_at(tab, -100.0, 600.0) == yellow
}

test "the keys fly the umbrella as far as the edge of the stage" {
  set_time_limit(120s)
  tab = begin_first_tour()
  tab.key_down("up")
  wait(2s)
  tab.key_up("up")
  tab.key_down("d")
  wait(2s)
  expect color_at(tab, 380.0, 854.0) == yellow
}

// How far down Minerva's picture the top of the umbrella is, if it has only moved up and down.
fn umbrella_depth(tab: BrowserTab) -> Int {
  is_yellow = List.filled_by(64, i => tab.color_at(css("#scene"), 504.0, F64(20 * i)) == yellow)
  var depth = 20 * (is_yellow.find(true) else panic("the umbrella has gone"))
  while tab.color_at(css("#scene"), 504.0, F64(depth - 1)) == yellow { depth -= 1 }
  depth
}

test "a tap of a key is fine, and a longer press gathers speed" {
  set_time_limit(120s)
  tab = open_game(window: full_size_minerva, is_smooth: true)
  tab.click("Minerva Awaiting the Omnibus")
  wait(100ms)
  for (key, time, rise) in [("up", 100ms, 50), ("up", 500ms, 494), ("down", 100ms, -50)] {
    before = umbrella_depth(tab)
    tab.key_down(key)
    wait(time)
    tab.key_up(key)
    wait(100ms)
    expect rise - 10 <= before - umbrella_depth(tab) <= rise + 10
  }
}

test "after a pause, a key that was never let go starts slowly" {
  set_time_limit(120s)
  tab = open_game(window: full_size_minerva, is_smooth: true)
  tab.click("Minerva Awaiting the Omnibus")
  wait(100ms)
  tab.key_down("up")
  wait(400ms)
  tab.press("escape")
  tab.click("Carry on")
  wait(100ms)
  before = umbrella_depth(tab)
  tab.key_repeat("up")
  wait(100ms)
  tab.key_up("up")
  wait(100ms)
  expect 40 <= before - umbrella_depth(tab) <= 60
}

test "the marigolds are white, then ringed, and only then yellow" {
  set_time_limit(120s)
  tab = begin_first_tour()
  aim_at(tab, 0.0, 240.0)
  wait(14s)
  expect color_at(tab, -175.0, 423.0) == white and color_at(tab, -129.0, 420.0).a == 0
  wait(2750ms)
  expect text_of(tab, "#commentary") == "The marigolds are coming into bloom."
  expect color_at(tab, -175.0, 423.0) == white and color_at(tab, -129.0, 420.0).r == 196
  wait(2s)
  expect color_at(tab, -175.0, 423.0) == yellow
}

test "a stutter slows the tour down, so that it can't swallow a warning" {
  set_time_limit(120s)
  tab = begin_first_tour()
  tab.set_frame_rate(1)
  wait(10s)
  expect text_of(tab, "#time") == "0:02"
}

test "a pause stops the clock, and forgets a key that was held" {
  set_time_limit(120s)
  tab = begin_first_tour()
  wait(1500ms)
  tab.key_down("up")
  tab.press(each("space", "escape"))
  wait(10s)
  expect text_of(tab, "#time") == "0:01"
  tab.click("Carry on")
  wait(2s)
  expect text_of(tab, "#time") == "0:03" and color_at(tab, 70.0, 330.0) == yellow
}

test "the tour stays paused when Space is held a moment too long" {
  set_time_limit(120s)
  tab = begin_first_tour()
  tab.key_down("space")
  tab.key_repeat("space")
  tab.key_up("space")
  wait(5s)
  expect text_of(tab, "#time") == "0:00"
}

test "each press of Space or Escape pauses or carries on just once, however long it's held" {
  set_time_limit(120s)
  (pausing, resuming) = (each("escape", "space"), each("escape", "space"))
  tab = begin_first_tour()
  for repeats in 0..4 {
    for (key, is_paused) in [(pausing, true), (resuming, false)] {
      tab.key_down(key)
      for _ in 0..repeats { tab.key_repeat(key) }
      tab.key_up(key)
      expect tab.is_visible("Carry on") == is_paused
    }
  }
}

test "leaving the tab pauses the tour, and Space carries on" {
  set_time_limit(120s)
  tab = begin_first_tour()
  tab.hide()
  tab.show()
  expect tab.is_visible("Carry on")
  tab.press("space")
  expect not tab.is_visible("Carry on")
}

test "the sound stays off after a reload" {
  set_time_limit(120s)
  tab = begin_first_tour()
  tab.click("Mute")
  tab.reload()
  click_each(tab, ["The Cat of Nine Dynasties", "Unmute"])
  expect tab.is_visible("Mute")
}
