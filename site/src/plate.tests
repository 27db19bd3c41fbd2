import test_tabs { BoundingBox, BrowserTab, becomes_true, css, role, wait }
import ./art/layout { Layout }
import ./helpers {
  begin_first_tour, call_off, desk, inscription, keep, make_plate, open_game, phone, play_until,
  tap_each, text_of, topple, white,
}
import ./rules/tour { Tour }

with test_tabs

test "a tour that's called off still gets its plate, which can be kept" {
  set_time_limit(120s)
  tab = begin_first_tour()
  wait(6500ms)
  call_off(tab)
  expect inscription(tab)
    == "Plate I. The Great Disapproving Head. A column of 3 tourists, abandoned by its guide after 6 seconds."
  expect tab.texts(css("li")) == [
    "Scarlet Basker, following the umbrella",
    "Humpbacked Overpacker, following the umbrella",
    "Bearded Explainer, following the umbrella",
    "Night-coach Dozer (climbing), following the umbrella",
    "Inverted Map-reader (waiting), following the umbrella",
    "Wandering Dauber (waiting), following the umbrella",
    "Souvenir Magpie (waiting), following the umbrella",
    "Lesser Straggler (waiting), following the umbrella",
  ]
  expect keep(tab, 1).width == 1290
  tab.click("All tours")
  expect text_of(tab, ".subtitle").ends_with("in which 3 of 16 species have stood in a tower")
}

test "Minerva's plate names all twelve, though only three are aloft" {
  set_time_limit(120s)
  tab = open_game(window: desk)
  tab.click("Minerva Awaiting the Omnibus")
  wait(8s)
  call_off(tab)
  names = tab.texts(css("li"))
  expect names.size == 12 and inscription(tab).contains("A column of 3 tourists")
  expect names[3] == "Bearded Explainer (climbing), following the umbrella"
  expect names[11] == "Sticky Fidget (waiting), following the umbrella"
}

test "all twelve numbers are engraved where they were laid out, on either sheet" {
  set_time_limit(120s)
  (width, height, sheet) = each((1366, 768, landscape), (390, 800, portrait))
  tab = open_game(window: (width, height))
  make_plate(tab, :minerva)
  area = sheet.view
  layout = Layout(
    Plate { number: 1, tour: Tour(:minerva, 3) },
    area.width,
    area.height,
    sheet.label_radius,
  )
  corner = Point(area.left, sheet.height - area.bottom - area.height)
  scale = tab.bounding_box(css("#plate")).width / sheet.width
  expect layout.labels.size == 12
  for label in layout.labels {
    // Its disc is blank just above the digits, and just below them.
    for rise in [-0.7 * label.radius, 0.7 * label.radius] {
      pixel = (corner + layout.camera.to_picture(label.spot + Point(0.0, rise))) * scale
      expect tab.color_at(css("#plate"), pixel.x, pixel.y) == white
    }
  }
}

const window_shapes = [
  (1366, 768), (2400, 700), (801, 800), (800, 390), (568, 320), (800, 800), (390, 800), (320, 1000),
  (320, 568),
]

test "the zoom buttons are clear of the plate and the choices, in a window of any shape" {
  set_time_limit(3m)
  tab = open_game(window: desk)
  make_plate(tab, :minerva)
  for (width, height) in window_shapes {
    tab.resize(width, height)
    wait(100ms)
    expect not tab.overflows_horizontally(css(".folio"))
    for name in ["Zoom in", "Zoom out", "Show all"] {
      button = tab.bounding_box(name)
      expect not tab.bounding_box(css("#plate")).overlaps(button)
      expect not tab.bounding_box(css("nav")).overlaps(button)
      expect 0.0 <= button.y <= F64(height) - button.height
    }
  }

  whole = tab.bounding_box(css("#plate")).width
  tab.click("Zoom in")
  expect becomes_true(2s, () => tab.bounding_box(css("#plate")).width > 1.99 * whole)
}

type Hand = finger | mouse

// The part of the window in which the plate shows.
fn opening(tab: BrowserTab) -> BoundingBox {
  (frame, print) = (tab.bounding_box(css(".zoomable-frame")), tab.bounding_box(css(".print")))
  top = max(frame.y, print.y)
  BoundingBox { ..frame, y: top, height: min(frame.y + frame.height, print.y + print.height) - top }
}

// It goes from one spot in the opening to another, each given in shares of its width and height.
fn drag_plate(tab: BrowserTab, hand: Hand, from: Point, to: Point) {
  area = opening(tab)
  [start, end] = [from, to].map(
    share => Point(area.x + share.x * area.width, area.y + share.y * area.height)
  ) else panic("there are two spots")
  match hand {
    :finger => {
      tab.finger_down(css("main"), start.x, start.y)
      tab.finger_move(css("main"), end.x, end.y)
      tab.finger_up()
    }
    :mouse => {
      tab.point_at(css("main"), start.x, start.y)
      tab.pointer_down()
      for share in [0.1, 0.5, 1.0] {
        spot = start.toward(end, share)
        tab.point_at(css("main"), spot.x, spot.y)
      }

      tab.pointer_up()
    }
  }
}

fn is_top_in_view(tab: BrowserTab) -> Bool {
  tab.bounding_box(css("#plate")).y > opening(tab).y - 1.0
}

fn is_foot_in_view(tab: BrowserTab) -> Bool {
  (plate, area) = (tab.bounding_box(css("#plate")), opening(tab))
  plate.y + plate.height < area.y + area.height + 1.0
}

test "a finger drags a zoomed plate to its foot and its top, wherever it had been scrolled to" {
  set_time_limit(3m)
  (width, height) = each((390, 664), (820, 1100))
  tab = open_game(window: (width, height))
  make_plate(tab, :minerva)
  if each(false, true) {
    tab.scroll_by(css("#plate"), 0.0, 9000.0)
    expect becomes_true(2s, () => is_foot_in_view(tab)) and not is_top_in_view(tab)
  }

  tab.click("Zoom in")
  wait(500ms)
  for _ in 0..4 { drag_plate(tab, :finger, Point(0.5, 0.9), Point(0.5, 0.1)) }
  expect is_foot_in_view(tab) and not opening(tab).overlaps(tab.bounding_box(css("nav")))
  for _ in 0..4 { drag_plate(tab, :finger, Point(0.5, 0.1), Point(0.5, 0.9)) }
  expect is_top_in_view(tab)
}

// Whether the plate's top left corner is in view, or else its bottom right one.
fn is_corner_in_view(tab: BrowserTab, is_top_left: Bool) -> Bool {
  (plate, area) = (tab.bounding_box(css("#plate")), opening(tab))
  if is_top_left { return plate.x > area.x - 1.0 and is_top_in_view(tab) }
  plate.x + plate.width < area.x + area.width + 1.0 and is_foot_in_view(tab)
}

test "dragging the plate reaches all four edges, by finger or mouse, at any zoom in any window" {
  set_time_limit(10m)
  (hand, doublings) = (each(Hand.all), each(0, 2))
  tab = open_game(window: (568, 320))
  make_plate(tab, :minerva)
  for (width, height) in [(568, 320), (801, 800), (800, 800), (390, 800), (320, 568)] {
    tab.resize(width, height)
    wait(500ms)
    for _ in 0..doublings { tab.click("Zoom in") }
    wait(500ms)
    size = tab.bounding_box(css("#plate")).width
    for is_top_left in [false, true] {
      (near, far) = (Point(0.05, 0.05), Point(0.95, 0.95))
      for _ in 0..12 {
        if is_corner_in_view(tab, is_top_left) { break }
        if is_top_left {
          drag_plate(tab, hand, near, far)
        } else {
          drag_plate(tab, hand, far, near)
        }
      }

      expect is_corner_in_view(tab, is_top_left)
    }

    area = opening(tab)
    expect 0.0 <= area.y and area.y + area.height <= F64(height)
    expect not tab.bounding_boxes(css("main button")).any(button => button.overlaps(area))
    expect (tab.bounding_box(css("#plate")).width - size).abs() < 1.0
    if doublings > 0 { tab.click("Show all") }
  }
}

test "a plate keeps pace with quick drags, takes none for a tap, and stays put after them" {
  set_time_limit(3m)
  (hand, is_zoomed) = each((Hand.mouse, false), (Hand.mouse, true), (Hand.finger, true))
  tab = open_game(window: (820, 1100))
  make_plate(tab, :minerva)
  if is_zoomed { tab.click("Zoom in") }
  wait(500ms)
  for share in [-0.4, 0.4, -0.2, 0.2] {
    before = tab.bounding_box(css("#plate"))
    from = if share < 0.0 { 0.5 } else { 0.5 - share }
    drag_plate(tab, hand, Point(0.5, from), Point(0.5, from + share))
    tab.point_at(css("main"), 100.0, 100.0)
    expect (tab.bounding_box(css("#plate")).y - before.y - share * opening(tab).height).abs() < 3.0
  }

  size = tab.bounding_box(css("#plate")).width
  wait(1s)
  expect tab.bounding_box(css("#plate")).width == size
}

fn expect_all_in_view(tab: BrowserTab, buttons: Int, width: F64, height: F64) {
  expect tab.count(css("button")) == buttons
  boxes = tab.bounding_boxes(css("#plate, button, [role=alert]"))
  for i, box in boxes {
    expect 0.0 <= box.x <= width - box.width and 0.0 <= box.y <= height - box.height
    expect not boxes[..i].any(other => other.overlaps(box))
  }
}

test "on a phone, the whole plate and all of its buttons are in view, with or without notices" {
  set_time_limit(3m)
  (width, height) = each((390, 800), (568, 320))
  tab = open_game(window: (width, height), has_touch_screen: true)
  for is_full in [false, true] {
    tab.set_storage_full(is_full)
    tap_each(tab, ["Minerva Awaiting the Omnibus", "Pause", "Call off the tour", "Pin"])
    expect tab.count(role(:alert)) == if is_full { 2 } else { 0 }
    expect_all_in_view(tab, 7, F64(width), F64(height))
    tap_each(tab, ["All tours", "Album", css("li:first-child .entry")])
    expect_all_in_view(tab, 9, F64(width), F64(height))
    tap_each(tab, ["Back to the album", "All tours"])
  }
}

test "on a phone, Minerva's numbers are in discs that are at least 10 pixels across" {
  set_time_limit(120s)
  tab = open_game(window: phone)
  make_plate(tab, :minerva)
  (plate, area) = (Plate { number: 1, tour: Tour(:minerva, 3) }, portrait.view)
  layout = Layout(plate, area.width, area.height, portrait.label_radius)
  scale = layout.camera.scale * tab.bounding_box(css("#plate")).width / portrait.width
  expect layout.labels.all(label => 2.0 * label.radius * scale >= 10.0)
}

test "a tower that's led too far falls, can't be paused in the air, and can be tried again" {
  set_time_limit(5m)
  tab = begin_first_tour()
  topple(tab)
  tab.press("escape")
  expect tab.is_disabled("Pause") and not tab.is_visible("Carry on")
  wait(3500ms)
  expect inscription(tab).contains("A column of 7 tourists, about to fall to the right")
  expect tab.texts(css("li"))[7..] == ["Lesser Straggler (climbing), following the marigolds"]
  expect not tab.is_visible("Next monument")
  tab.press("enter")
  expect text_of(tab, "#aloft") == "2 of 8 aloft" and text_of(tab, "#time") == "0:00"
}

test "a good guide gets the Lesser Straggler its look, and goes on to the Cat" {
  set_time_limit(5m)
  tab = begin_first_tour()
  play_until(tab, _ => false)
  wait(500ms)
  expect text_of(tab, "#commentary") == "Eye to eye at last!"
  wait(3500ms)
  expect inscription(tab).ends_with("8 tourists, which looked it in the eye after 71 seconds.")
  names = tab.texts(css("li"))
  expect names.size == 8 and not names.any(name => name.contains("("))
  expect names[0].starts_with("Scarlet Basker, following")
  expect names[7] == "Lesser Straggler, following the umbrella"
  tab.resize(390, 800)
  expect_all_in_view(tab, 8, 390.0, 800.0)
  tab.click("Next monument")
  expect text_of(tab, "#aloft") == "2 of 10 aloft"
  tab.reload()
  expect tab.texts(css(".ticket small")) == [
    "8 tourists, 4 distractions. Seen in 1:11",
    "10 tourists, 5 distractions",
    "12 tourists, 6 distractions",
  ]
}

test "a win is remembered even if the player leaves before its plate appears" {
  set_time_limit(5m)
  tab = begin_first_tour()
  play_until(tab, _ => false)
  wait(500ms)
  expect text_of(tab, "#commentary") == "Eye to eye at last!"
  tab.reload()
  expect tab.texts(css(".ticket small"))[0] == "8 tourists, 4 distractions. Seen in 1:11"
  tab.click("Album")
  expect text_of(tab, ".entry").ends_with("looked it in the eye after 71 seconds. Record")
}

test "plates are numbered on after a reload, and their species are counted" {
  set_time_limit(120s)
  tab = begin_first_tour()
  call_off(tab)
  tab.reload()
  make_plate(tab, :head)
  expect inscription(tab).starts_with("Plate II.")
  tab.click("All tours")

  // The Overpacker was in both towers.
  expect text_of(tab, ".subtitle").ends_with("in which 3 of 16 species have stood in a tower")
}

test "a journal that can't be read or saved doesn't stop the plates" {
  set_time_limit(120s)
  tab = open_game()
  tab.store(:local, "journal", "smudged")
  tab.set_storage_full(true)
  tab.reload()
  make_plate(tab, :cat)
  expect inscription(tab).starts_with("Plate I. The Cat of Nine Dynasties.")
}

test "with storage full, a phone says so on the plate's page, and not in the next tour" {
  set_time_limit(120s)
  tab = open_game(window: phone, is_storage_full: true)
  make_plate(tab, :head)
  (said, parts) = (tab.texts(role(:alert)), tab.bounding_boxes(css("#plate, button, [role=alert]")))
  tab.click("Try again")
  expect tab.count(role(:alert)) == 0
  expect said == ["This tour couldn’t be saved in your browser."]
  for boxes in [parts, tab.bounding_boxes(css("#commentary, button"))] {
    for i, box in boxes {
      expect 0.0 <= box.x <= 390.0 - box.width and 0.0 <= box.y <= 800.0 - box.height
      expect not boxes[..i].any(other => other.overlaps(box))
    }
  }
}

test "whatever fails to be saved, only a plate's page looks any different" {
  set_time_limit(3m)
  (full, roomy) = (open_game(window: phone, is_storage_full: true), open_game(browser: "roomy"))
  for button in [
    "The Great Disapproving Head", "Mute", "Pause", "Call off the tour", "Try again", "Unmute",
    "Pause", "Call off the tour", "All tours",
  ] {
    for tab in [full, roomy] { tab.click(button) }
    expect roomy.count(role(:alert)) == 0
    if button == "Call off the tour" {
      expect full.count(role(:alert)) == 1
    } else {
      expect full.screen() == roomy.screen()
    }
  }
}

test "a fall that can't be saved is watched in peace, and a later plate that's saved has no notice" {
  set_time_limit(5m)
  tab = begin_first_tour()
  tab.set_storage_full(true)
  topple(tab)
  expect tab.count(role(:alert)) == 0
  wait(3500ms)
  expect tab.count(role(:alert)) == 1
  tab.set_storage_full(false)
  tab.click("Try again")
  call_off(tab)
  expect tab.count(role(:alert)) == 0
}

test "the notice that a tour wasn't saved is in view and covers nothing, in a window of any shape" {
  set_time_limit(3m)
  tab = open_game(window: desk, is_storage_full: true)
  make_plate(tab, :minerva)
  for (width, height) in window_shapes {
    tab.resize(width, height)
    wait(100ms)
    notice = tab.bounding_box(role(:alert))
    expect not tab.bounding_boxes(css("#plate, main button")).any(part => part.overlaps(notice))
    expect 0.0 <= notice.x <= F64(width) - notice.width
    expect 0.0 <= notice.y <= F64(height) - notice.height
  }
}
