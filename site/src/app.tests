// Steering in the square, and a distraction's warning.
import test_tabs { css, wait }
import ./helpers {
  aim_at, begin_first_tour, color_at, desk, full_size_head, full_size_minerva, open_game, text_of,
  umbrella_depth, white, yellow,
}

with test_tabs

test "the town fills its room, and again on a phone" {
  set_time_limit(120s)
  tab = open_game(is_smooth: true)
  wait(100ms)
  expect tab.color_at(css("#backdrop"), 2.0, 2.0).a == 255
  tab.resize(390, 800)
  expect not tab.overflows_horizontally(css("html"))
  tab.click("Minerva Awaiting the Omnibus")
  wait(100ms)
  expect tab.color_at(css("#backdrop"), 388.0, 2.0).a == 255
  expect tab.attribute(css("#backdrop"), "width") == "780"
  expect text_of(tab, "#aloft") == "2 of 12 aloft"
  expect not tab.overflows_horizontally(css("html"))
}

test "the town is drawn again when only the window has changed" {
  set_time_limit(120s)
  tab = begin_first_tour(window: desk)
  wait(500ms)
  expect tab.attribute(css("#backdrop"), "width") == "2732"
  tab.resize(390, 800)
  wait(500ms)
  expect tab.attribute(css("#backdrop"), "width") == "780"
}

test "the umbrella follows the mouse, and the third tourist climbs up after it" {
  set_time_limit(120s)
  tab = begin_first_tour()
  aim_at(tab, -100.0, 600.0)
  wait(1s)
  expect color_at(tab, -100.0, 600.0) == yellow and color_at(tab, 70.0, 330.0) != yellow
  expect text_of(tab, "#aloft") == "2 of 8 aloft"
  wait(4750ms)
  expect text_of(tab, "#aloft") == "3 of 8 aloft" and text_of(tab, "#time") == "0:05"
}

test "the umbrella rides above a finger, and stays when the touch is interrupted" {
  set_time_limit(120s)
  tab = open_game(window: full_size_head, has_touch_screen: true)
  tab.tap("The Great Disapproving Head")
  tab.finger_down(css("#scene"), 326.0, 356.0)
  tab.cancel_touch()
  wait(1s)
  expect color_at(tab, -100.0, 600.0) == yellow
}

test "the keys fly the umbrella as far as the edge of the stage" {
  set_time_limit(120s)
  tab = begin_first_tour()
  tab.key_down("up")
  wait(2s)
  tab.key_up("up")
  tab.key_down("d")
  wait(2s)
  expect color_at(tab, 380.0, 854.0) == yellow
}

test "an arrow that's held with Ctrl, Alt or Meta doesn't steer" {
  set_time_limit(120s)
  tab = begin_first_tour()
  for modifier in ["ctrl", "alt", "meta"] {
    for key in [modifier, "up"] { tab.key_down(key) }
    wait(500ms)
    for key in ["up", modifier] { tab.key_up(key) }
    expect color_at(tab, 70.0, 330.0) == yellow
  }

  tab.key_down("up")
  wait(500ms)
  expect color_at(tab, 70.0, 330.0) != yellow
}

test "a tap of a key is fine, and a longer press gathers speed" {
  set_time_limit(120s)
  tab = open_game(window: full_size_minerva, is_smooth: true)
  tab.click("Minerva Awaiting the Omnibus")
  wait(100ms)
  for (key, time, rise) in [("up", 100ms, 50), ("up", 500ms, 494), ("down", 100ms, -50)] {
    before = umbrella_depth(tab)
    tab.key_down(key)
    wait(time)
    tab.key_up(key)
    wait(100ms)
    expect rise - 10 <= before - umbrella_depth(tab) <= rise + 10
  }
}

test "the marigolds are white, then ringed, and only then yellow" {
  set_time_limit(120s)
  tab = begin_first_tour()
  aim_at(tab, 0.0, 240.0)
  wait(14s)
  expect color_at(tab, -175.0, 423.0) == white and color_at(tab, -129.0, 420.0).a == 0
  wait(2750ms)
  expect text_of(tab, "#commentary") == "The marigolds are coming into bloom."
  expect color_at(tab, -175.0, 423.0) == white and color_at(tab, -129.0, 420.0).r == 196
  wait(2s)
  expect color_at(tab, -175.0, 423.0) == yellow
}

test "a stutter slows the tour down, so that it can't swallow a warning" {
  set_time_limit(120s)
  tab = begin_first_tour()
  tab.set_frame_rate(1)
  wait(10s)
  expect text_of(tab, "#time") == "0:02"
}
