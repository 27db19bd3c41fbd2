// These read the picture back, a pixel at a time.
import test_tabs { BrowserTab, TestColor, css, wait }
import ./helpers { aim_at, begin_first_tour, black, color_at }
import ./rules/point { Point }

with test_tabs

// The colors along a short stretch of the line from one point to another.
fn colors_between(tab: BrowserTab, from: Point, to: Point, share: F64) -> List<TestColor> {
  List.filled_by(12, i => {
    spot = from.toward(to, share) + (to - from).with_length(F64(i) * 1.3)
    color_at(tab, spot.x, spot.y)
  })
}

// Where the bob hangs, measured from the middle of the trunk.
fn plumb_bob(tab: BrowserTab) -> F64 {
  along = List.filled_by(48, i => F64(i) * 4.0 - 95.0)
  dark = along.filter(x => color_at(tab, x, 31.0) == black)
  dark.sum() / F64(dark.size)
}

fn is_scarlet(color: TestColor) -> Bool { color.a > 100 and color.r > 180 and color.g < 70 }
fn is_navy(color: TestColor) -> Bool { color.a > 100 and color.r < 60 and color.b > 110 }
fn is_yellowish(color: TestColor) -> Bool { color.a > 100 and color.g - color.b > 40 }

// With the umbrella straight overhead, the tower stays upright until the rival unfurls, which he
// does after twelve seconds at about this spot.
const overhead = Point(0.0, 800.0)
const parasol = Point(250.0, 205.0)

test "gazes turn to the rival only once he unfurls, and the plumb line goes after them" {
  set_time_limit(3m)
  lowest_eye = Point(0.0, 155.0)
  tab = begin_first_tour()
  aim_at(tab, overhead.x, overhead.y)
  wait(11500ms)
  expect colors_between(tab, lowest_eye, overhead, 0.7).any(is_navy)
  expect not colors_between(tab, lowest_eye, parasol, 0.5).any(is_scarlet)

  // Only the climber, on the left, is off center.
  expect -12.0 <= plumb_bob(tab) <= 0.0
  wait(1s)
  expect not colors_between(tab, lowest_eye, overhead, 0.7).any(is_navy)
  expect colors_between(tab, lowest_eye, parasol, 0.5).any(is_scarlet)
  wait(2s)
  expect plumb_bob(tab) > 30.0
}

test "the umbrella and the open parasol are the only yellow in the picture" {
  set_time_limit(5m)
  tab = begin_first_tour()
  aim_at(tab, overhead.x, overhead.y)
  wait(12500ms)
  var found = List<Point>()
  for row in 0..28 {
    for column in 0..28 {
      spot = Point(F64(column) * 30.0 - 410.0, F64(row) * 30.0 + 20.0)
      if is_yellowish(color_at(tab, spot.x, spot.y)) { found.push(spot) }
    }
  }

  high = found.count(spot => spot.distance_to(overhead) < 50.0)
  low = found.count(spot => spot.distance_to(parasol) < 60.0)
  expect high > 0 and low > 0 and high + low == found.size
}
