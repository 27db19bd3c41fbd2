// Pausing and carrying on, by key, mouse and finger. Mute is tapped as Pause is, so it's here too.
import test_tabs { BrowserTab, css, wait }
import ./helpers {
  begin_first_tour, color_at, desk, full_size_minerva, open_game, phone, tab_to, tap_each, text_of,
  umbrella_depth, yellow,
}
import ./rules/monument { Monument }
import ./rules/point { Point }

with test_tabs

fn is_paused(tab: BrowserTab) -> Bool { tab.is_visible("Carry on") }

test "a pause stops the clock, and forgets a key that was held" {
  set_time_limit(120s)
  tab = begin_first_tour()
  wait(1500ms)
  tab.key_down("up")
  tab.press(each("space", "escape"))
  wait(10s)
  expect text_of(tab, "#time") == "0:01"
  tab.click("Carry on")
  wait(2s)
  expect text_of(tab, "#time") == "0:03" and color_at(tab, 70.0, 330.0) == yellow
}

test "after a pause, a key that was never let go starts slowly" {
  set_time_limit(120s)
  tab = open_game(window: full_size_minerva, is_smooth: true)
  tab.click("Minerva Awaiting the Omnibus")
  wait(100ms)
  tab.key_down("up")
  wait(400ms)
  tab.press("escape")
  tab.click("Carry on")
  wait(100ms)
  before = umbrella_depth(tab)
  tab.key_repeat("up")
  wait(100ms)
  tab.key_up("up")
  wait(100ms)
  expect 40 <= before - umbrella_depth(tab) <= 60
}

test "the tour stays paused when Space is held a moment too long" {
  set_time_limit(120s)
  tab = begin_first_tour()
  tab.key_down("space")
  tab.key_repeat("space")
  tab.key_up("space")
  wait(5s)
  expect text_of(tab, "#time") == "0:00"
}

test "each press of Space or Escape pauses or carries on just once, however long it's held" {
  set_time_limit(120s)
  (pausing, resuming) = (each("escape", "space"), each("escape", "space"))
  tab = begin_first_tour()
  for repeats in 0..4 {
    for (key, is_pausing) in [(pausing, true), (resuming, false)] {
      tab.key_down(key)
      for _ in 0..repeats { tab.key_repeat(key) }
      tab.key_up(key)
      expect is_paused(tab) == is_pausing
    }
  }
}

test "leaving the tab pauses the tour, and Space carries on" {
  set_time_limit(120s)
  tab = begin_first_tour()
  tab.hide()
  tab.show()
  expect is_paused(tab)
  tab.press("space")
  expect not is_paused(tab)
}

test "the tour pauses when the window loses the focus, though it's still showing" {
  set_time_limit(120s)
  tab = begin_first_tour()
  tab_to(tab, "Pause")
  expect not is_paused(tab)

  // Pause is the last button, so this takes the focus out of the page.
  tab.press("tab")
  expect is_paused(tab)
}

test "Space carries on after a click on the pause's words, but still presses “Call off the tour”" {
  set_time_limit(120s)
  tab = begin_first_tour(window: desk)
  for words in ["Nobody will move until you do.", "A short stop for refreshments"] {
    tab.press("space")
    tab.click(css("dialog > *", text: words))
    expect is_paused(tab)
    tab.press("space")
    expect not is_paused(tab)
  }

  for key in ["space", "tab", "space"] { tab.press(key) }
  expect tab.is_visible("Try again")
}

// It's held a while. Only a fresh press counts, so it carries on just once.
fn expect_space_to_carry_on(tab: BrowserTab) {
  expect is_paused(tab)
  tab.key_down("space")
  for _ in 0..2 { tab.key_repeat("space") }
  tab.key_up("space")
  expect not is_paused(tab) and tab.is_visible("Mute")
}

test "a fresh press of Space carries on, wherever the pause was clicked or tapped" {
  set_time_limit(3m)
  is_tapped = each(false, true)
  tab = begin_first_tour(window: desk)
  for (across, down) in [(0.01, 0.02), (0.3, 0.25), (0.5, 0.45), (0.95, 0.7), (0.5, 0.98)] {
    tab.key_down("space")
    pause = tab.bounding_box(css("dialog"))
    if is_tapped {
      tab.finger_down(css("dialog"), across * pause.width, down * pause.height)
      tab.finger_up()
    } else {
      tab.point_at(css("dialog"), across * pause.width, down * pause.height)
      tab.pointer_down()
      tab.pointer_up()
    }

    tab.key_repeat("space")
    tab.key_up("space")
    expect_space_to_carry_on(tab)
    wait(600ms)
  }
}

test "Space carries on after a click in the pause, wherever Tab had taken the focus" {
  set_time_limit(3m)
  tab = begin_first_tour(window: desk)
  for key in ["tab", "shift+tab"] {
    for presses in 0..4 {
      tab.click("Pause")
      for _ in 0..presses { tab.press(key) }
      if not tab.is_focused("Carry on") { tab.click(css("dialog h2")) }
      expect_space_to_carry_on(tab)
    }
  }
}

fn touch(tab: BrowserTab, button: Str, finger: Int) {
  tab.finger_down(button, 20.0, 20.0, finger: finger)
}

fn tap_with_second_finger(tab: BrowserTab, button: Str) {
  touch(tab, button, 2)
  tab.finger_up(finger: 2)
}

test "a second finger mutes and pauses while the first is steering" {
  set_time_limit(120s)
  tab = open_game(window: phone, has_touch_screen: true)
  tap_each(tab, [Monument.head.title])
  tab.finger_down(css("#scene"), 150.0, 356.0)
  tap_with_second_finger(tab, "Mute")
  wait(1s)
  expect tab.is_visible("Unmute") and tab.color_at(css("#scene"), 150.0, 300.0) == yellow
  tap_with_second_finger(tab, "Pause")
  expect is_paused(tab)
  tab.finger_up()
  wait(1s)
  expect is_paused(tab) and tab.stored(:local, "journal") is none
  tab.tap("Carry on")
  wait(600ms)
  tab.tap("Unmute")
  expect tab.is_visible("Mute")
}

// The thumb is on the square, and the finger is on a button.
type Touching = thumb_down | thumb_up | finger_down | finger_up

const every_order: List<List<Touching>> = [
  [:finger_down, :finger_up, :thumb_down, :thumb_up],
  [:finger_down, :thumb_down, :finger_up, :thumb_up],
  [:finger_down, :thumb_down, :thumb_up, :finger_up],
  [:thumb_down, :finger_down, :finger_up, :thumb_up],
  [:thumb_down, :finger_down, :thumb_up, :finger_up],
  [:thumb_down, :thumb_up, :finger_down, :finger_up],
]

fn touch_in_order(tab: BrowserTab, button: Str, order: [Touching]) {
  for step in order {
    match step {
      :thumb_down => if not is_paused(tab) {
        tab.finger_down(css("#scene"), 150.0, 356.0)
      } else {
        break
      }
      :thumb_up => tab.finger_up()
      :finger_down => touch(tab, button, 2)
      :finger_up => tab.finger_up(finger: 2)
    }
  }

  wait(600ms)
}

test "a tap counts just once, however it overlaps with a thumb on the square" {
  set_time_limit(3m)
  tab = open_game(window: phone, has_touch_screen: true)
  tap_each(tab, [Monument.head.title])
  for order in every_order {
    for (button, next) in [("Mute", "Unmute"), ("Unmute", "Mute")] {
      touch_in_order(tab, button, order)
      expect tab.is_visible(next)
    }

    touch_in_order(tab, "Pause", order)
    expect is_paused(tab)
    tab.press("escape")
  }
}

test "a second finger that slides off a button presses nothing, and doesn't steer" {
  set_time_limit(120s)
  tab = open_game(window: phone, has_touch_screen: true)
  tap_each(tab, [Monument.head.title])
  tab.finger_down(css("#scene"), 150.0, 356.0)
  for button in ["Mute", "Pause"] {
    touch(tab, button, 2)
    tab.finger_move(css("#scene"), 300.0, 600.0, finger: 2)
    tab.finger_up(finger: 2)
  }

  wait(1s)
  expect tab.is_visible("Mute") and not is_paused(tab)
  expect tab.color_at(css("#scene"), 150.0, 300.0) == yellow
}

test "the pause's own buttons answer a second finger too" {
  set_time_limit(120s)
  tab = open_game(window: phone, has_touch_screen: true)
  tap_each(tab, [Monument.head.title])
  tab.finger_down(css("#scene"), 150.0, 156.0)
  for button in ["Pause", "Carry on", "Pause", "Call off the tour"] {
    tap_with_second_finger(tab, button)
  }

  tab.finger_up()
  expect tab.is_visible("Try again")
}

test "lifting the steering finger presses nothing, however the pause came and whatever is under it" {
  set_time_limit(3m)
  is_paused_by_key = each(false, true)
  tab = open_game(window: phone, has_touch_screen: true)
  tap_each(tab, [Monument.head.title])
  tab.press("escape")
  boxes = tab.bounding_boxes(css("dialog button"))
  tab.press("escape")
  for spot in boxes.map(box => Point(box.x + 20.0, box.y + 20.0)) + [Point(150.0, 100.0)] {
    tab.finger_down(css("#scene"), spot.x, spot.y)
    if is_paused_by_key { tab.press("escape") } else { tap_with_second_finger(tab, "Pause") }
    tab.finger_up()
    wait(600ms)
    expect is_paused(tab) and tab.stored(:local, "journal") is none
    tab.press("escape")
  }
}

test "a double tap on Pause doesn't carry on, with or without a thumb on the square" {
  set_time_limit(120s)
  tab = open_game(window: phone, has_touch_screen: true)
  tap_each(tab, [Monument.head.title])
  place = tab.bounding_box("Pause")
  if each(false, true) { tab.finger_down(css("#scene"), 150.0, 156.0) }
  tap_with_second_finger(tab, "Pause")
  pause = tab.bounding_box(css("dialog"))
  tab.finger_down(css("dialog"), place.x + 20.0 - pause.x, place.y + 20.0 - pause.y, finger: 2)
  tab.finger_up(finger: 2)
  expect is_paused(tab)
}
