// These read the picture back, a pixel at a time.
import test_tabs { BrowserTab, TestColor, css, wait }
import ./art/plumage { plumage_of }
import ./helpers { aim_at, begin_first_tour, black, color_at, open_game, yellow }
import ./picture { is_yellowish }
import ./rules/figure { all_figures }
import ./rules/point { Point }
import ./rules/samples { left_alone }

with test_tabs

// The colors along a short stretch of the line from one point to another.
fn colors_between(tab: BrowserTab, from: Point, to: Point, share: F64) -> List<TestColor> {
  List.filled_by(12, i => {
    spot = from.toward(to, share) + (to - from).with_length(F64(i) * 1.3)
    color_at(tab, spot.x, spot.y)
  })
}

// Where the bob hangs, measured from the middle of the trunk.
fn plumb_bob(tab: BrowserTab) -> F64 {
  along = List.filled_by(48, i => F64(i) * 4.0 - 95.0)
  dark = along.filter(x => color_at(tab, x, 31.0) == black)
  dark.sum() / F64(dark.size)
}

fn is_scarlet(color: TestColor) -> Bool { color.a > 100 and color.r > 180 and color.g < 70 }
fn is_navy(color: TestColor) -> Bool { color.a > 100 and color.r < 60 and color.b > 110 }

// With the umbrella straight overhead, the tower stays upright until the rival unfurls, which he
// does after twelve seconds at about this spot.
const overhead = Point(0.0, 800.0)
const parasol = Point(250.0, 205.0)

test "gazes turn to the rival only once he unfurls, and the plumb line goes after them" {
  set_time_limit(3m)
  lowest_eye = Point(0.0, 155.0)
  tab = begin_first_tour()
  aim_at(tab, overhead.x, overhead.y)
  wait(11500ms)
  expect colors_between(tab, lowest_eye, overhead, 0.7).any(is_navy)
  expect not colors_between(tab, lowest_eye, parasol, 0.5).any(is_scarlet)

  // Only the climber, on the left, is off center.
  expect -12.0 <= plumb_bob(tab) <= 0.0
  wait(1s)
  expect not colors_between(tab, lowest_eye, overhead, 0.7).any(is_navy)
  expect colors_between(tab, lowest_eye, parasol, 0.5).any(is_scarlet)
  wait(2s)
  expect plumb_bob(tab) > 30.0
}

test "the umbrella and the open parasol are the only yellow in the picture" {
  set_time_limit(5m)
  tab = begin_first_tour()
  aim_at(tab, overhead.x, overhead.y)
  wait(12500ms)
  var found = List<Point>()
  for row in 0..28 {
    for column in 0..28 {
      spot = Point(F64(column) * 30.0 - 410.0, F64(row) * 30.0 + 20.0)
      color = color_at(tab, spot.x, spot.y)
      if color.a > 100 and is_yellowish(color) { found.push(spot) }
    }
  }

  high = found.filter(spot => spot.distance_to(overhead) < 50.0)
  low = found.filter(spot => spot.distance_to(parasol) < 60.0)
  expect high.size + low.size == found.size
  for spots in [high, low] {
    expect spots.any(spot => color_at(tab, spot.x, spot.y) == yellow)
  }
}

test "all twelve of Minerva's faces are in the first frame, and the trunk is drawn no smaller" {
  set_time_limit(120s)
  (width, height, trunk_pixels) = each((390, 800, 91.5), (852, 1002, 147.5), (1366, 768, 111.0))
  tab = open_game(window: (width, height), is_smooth: true)
  tab.click("Minerva Awaiting the Omnibus")
  wait(17ms)
  (tour, canvas) = (left_alone(:minerva, 2), tab.bounding_box(css("#scene")))
  camera = Camera(tour.monument.stage(), canvas.width, canvas.height)
  expect canvas.x == 0.0 and canvas.width == F64(width) and 200.0 * camera.scale >= trunk_pixels
  for x in [-95.0, 95.0] {
    end = camera.to_picture(Point(x, 17.0))
    expect is_scarlet(tab.color_at(css("#scene"), end.x, end.y))
  }

  for figure in all_figures(tour) {
    // A nose reaches 28 units from the middle of its face.
    (eye, reach) = (camera.to_picture(figure.pose.eye()), 28.0 * camera.scale)
    expect reach <= eye.x <= camera.width - reach and reach <= eye.y <= camera.height - reach
    skin = plumage_of(figure.pose.species).skin
    cheek = List.filled_by(16, i => eye + Point(F64(i % 4 - 2), F64(i / 4)) * 4.0 * camera.scale)
    expect cheek.any(pixel => {
      tab.color_at(css("#scene"), pixel.x, pixel.y)
        == TestColor { r: skin.r, g: skin.g, b: skin.b, a: 255 }
    })
  }
}
