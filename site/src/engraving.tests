// The picture on a plate's page, and keeping it. easel.tests holds its pixels against a tracing.
import test_tabs { css }
import ./art/layout { Layout }
import ./helpers {
  click_each, desk, entry, expect_same_pixels, journal_of, keep, make_plate, open_game, phone,
  white,
}
import ./rules/tour { Tour }

with test_tabs

test "all twelve numbers are engraved where they were laid out, on either sheet" {
  set_time_limit(120s)
  (width, height, sheet) = each((1366, 768, landscape), (390, 800, portrait))
  tab = open_game(window: (width, height))
  make_plate(tab, :minerva)
  area = sheet.view
  layout = Layout(
    Plate { number: 1, tour: Tour(:minerva, 3) },
    area.width,
    area.height,
    sheet.label_radius,
  )
  corner = Point(area.left, sheet.height - area.bottom - area.height)
  scale = tab.bounding_box(css("#plate")).width / sheet.width
  expect layout.labels.size == 12
  for label in layout.labels {
    // Its disc is blank just above the digits, and just below them.
    for rise in [-0.7 * label.radius, 0.7 * label.radius] {
      pixel = (corner + layout.camera.to_picture(label.spot + Point(0.0, rise))) * scale
      expect tab.color_at(css("#plate"), pixel.x, pixel.y) == white
    }
  }
}

test "on a phone, Minerva's numbers are in discs that are at least 10 pixels across" {
  set_time_limit(120s)
  tab = open_game(window: phone)
  make_plate(tab, :minerva)
  (plate, area) = (Plate { number: 1, tour: Tour(:minerva, 3) }, portrait.view)
  layout = Layout(plate, area.width, area.height, portrait.label_radius)
  scale = layout.camera.scale * tab.bounding_box(css("#plate")).width / portrait.width
  expect layout.labels.all(label => 2.0 * label.radius * scale >= 10.0)
}

test "the picture that's kept is on the sheet that suits the window, and a square one is upright" {
  set_time_limit(5m)
  tab = open_game(window: desk, journal: journal_of(3))
  click_each(tab, ["Album", entry("Plate III")])
  wide = keep(tab, 3)
  expect (wide.width, wide.height) == (2400, 1590)
  tab.resize(800, 800)
  upright = keep(tab, 3)
  expect (upright.width, upright.height) == (1290, 2790)
  tab.resize(801, 800)
  expect_same_pixels(keep(tab, 3), wide)
}
