// Dragging a plate, by finger and by mouse.
import test_tabs { BoundingBox, BrowserTab, becomes_true, css, wait }
import ./helpers { make_plate, open_game }
import ./rules/point { Point }

with test_tabs

type Hand = finger | mouse

// The part of the window in which the plate shows.
fn opening(tab: BrowserTab) -> BoundingBox {
  (frame, print) = (tab.bounding_box(css(".zoomable-frame")), tab.bounding_box(css(".print")))
  top = max(frame.y, print.y)
  BoundingBox { ..frame, y: top, height: min(frame.y + frame.height, print.y + print.height) - top }
}

// It goes from one spot in the opening to another, each given in shares of its width and height.
fn drag_plate(tab: BrowserTab, hand: Hand, from: Point, to: Point) {
  area = opening(tab)
  [start, end] = [from, to].map(
    share => Point(area.x + share.x * area.width, area.y + share.y * area.height)
  ) else panic("there are two spots")
  match hand {
    :finger => {
      tab.finger_down(css("main"), start.x, start.y)
      tab.finger_move(css("main"), end.x, end.y)
      tab.finger_up()
    }
    :mouse => {
      tab.point_at(css("main"), start.x, start.y)
      tab.pointer_down()
      for share in [0.1, 0.5, 1.0] {
        spot = start.toward(end, share)
        tab.point_at(css("main"), spot.x, spot.y)
      }

      tab.pointer_up()
    }
  }
}

fn is_top_in_view(tab: BrowserTab) -> Bool {
  tab.bounding_box(css("#plate")).y > opening(tab).y - 1.0
}

fn is_foot_in_view(tab: BrowserTab) -> Bool {
  (plate, area) = (tab.bounding_box(css("#plate")), opening(tab))
  plate.y + plate.height < area.y + area.height + 1.0
}

test "a finger drags a zoomed plate to its foot and its top, wherever it had been scrolled to" {
  set_time_limit(3m)
  (width, height) = each((390, 664), (820, 1100))
  tab = open_game(window: (width, height))
  make_plate(tab, :minerva)
  if each(false, true) {
    tab.scroll_by(css("#plate"), 0.0, 9000.0)
    expect becomes_true(2s, () => is_foot_in_view(tab)) and not is_top_in_view(tab)
  }

  tab.click("Zoom in")
  wait(500ms)
  for _ in 0..4 { drag_plate(tab, :finger, Point(0.5, 0.9), Point(0.5, 0.1)) }
  expect is_foot_in_view(tab) and not opening(tab).overlaps(tab.bounding_box(css("nav")))
  for _ in 0..4 { drag_plate(tab, :finger, Point(0.5, 0.1), Point(0.5, 0.9)) }
  expect is_top_in_view(tab)
}

// Whether the plate's top left corner is in view, or else its bottom right one.
fn is_corner_in_view(tab: BrowserTab, is_top_left: Bool) -> Bool {
  (plate, area) = (tab.bounding_box(css("#plate")), opening(tab))
  if is_top_left { return plate.x > area.x - 1.0 and is_top_in_view(tab) }
  plate.x + plate.width < area.x + area.width + 1.0 and is_foot_in_view(tab)
}

test "dragging the plate reaches all four edges, by finger or mouse, at any zoom in any window" {
  set_time_limit(10m)
  (hand, doublings) = (each(Hand.all), each(0, 2))
  tab = open_game(window: (568, 320))
  make_plate(tab, :minerva)
  for (width, height) in [(568, 320), (801, 800), (800, 800), (390, 800), (320, 568)] {
    tab.resize(width, height)
    wait(500ms)
    for _ in 0..doublings { tab.click("Zoom in") }
    wait(500ms)
    size = tab.bounding_box(css("#plate")).width
    for is_top_left in [false, true] {
      (near, far) = (Point(0.05, 0.05), Point(0.95, 0.95))
      for _ in 0..12 {
        if is_corner_in_view(tab, is_top_left) { break }
        if is_top_left {
          drag_plate(tab, hand, near, far)
        } else {
          drag_plate(tab, hand, far, near)
        }
      }

      expect is_corner_in_view(tab, is_top_left)
    }

    area = opening(tab)
    expect 0.0 <= area.y and area.y + area.height <= F64(height)
    expect not tab.bounding_boxes(css("main button")).any(button => button.overlaps(area))
    expect (tab.bounding_box(css("#plate")).width - size).abs() < 1.0
    if doublings > 0 { tab.click("Show all") }
  }
}

test "a plate keeps pace with quick drags, takes none for a tap, and stays put after them" {
  set_time_limit(3m)
  (hand, is_zoomed) = each((Hand.mouse, false), (Hand.mouse, true), (Hand.finger, true))
  tab = open_game(window: (820, 1100))
  make_plate(tab, :minerva)
  if is_zoomed { tab.click("Zoom in") }
  wait(500ms)
  for share in [-0.4, 0.4, -0.2, 0.2] {
    before = tab.bounding_box(css("#plate"))
    from = if share < 0.0 { 0.5 } else { 0.5 - share }
    drag_plate(tab, hand, Point(0.5, from), Point(0.5, from + share))
    tab.point_at(css("main"), 100.0, 100.0)
    expect (tab.bounding_box(css("#plate")).y - before.y - share * opening(tab).height).abs() < 3.0
  }

  size = tab.bounding_box(css("#plate")).width
  wait(1s)
  expect tab.bounding_box(css("#plate")).width == size
}
