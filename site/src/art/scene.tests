import math { tau }
import ../rules/figure { all_figures }
import ../rules/lure { Lure }
import ../rules/monument { Monument }
import ../rules/point { Point }
import ../rules/samples { erratic_tours }
import ../rules/veteran { Veteran }
import ./tracing { Mark, Paint, Tracing, paint_at, traced }

with Paper = Tracing()

fn scene_of(tour: Tour, purpose: Purpose) -> List<Mark> {
  traced(pen => draw_scene(pen, tour, all_figures(tour), purpose))
}

// How many square units of a paint are on top, in the middle of whatever is drawn at a spot.
fn area_of(paint: Paint, marks: [Mark], spot: Point) -> Int {
  grid = List.filled_by(121, i => Point(F64(i % 11 - 5), F64(i / 11 - 5)) * 5.0)
  25 * grid.count(offset => paint_at(marks, spot + offset) == paint)
}

// What share of the way round a distraction its ring has closed, if it has one.
fn ring_of(lure: Lure, marks: [Mark]) -> F64? {
  rings = marks.filter(mark => {
    mark.paint == :ink(:scarlet)
      and mark.contours[0].all(point => point.distance_to(lure.position).is_near(46.0, 0.01))
  })

  :line(_, dashes) = (try rings.last()).form else return none
  dashes[0] / (tau * 46.0)
}

// How many of twenty places round a ring can be seen.
fn ring_in_view(lure: Lure, marks: [Mark]) -> Int {
  places = List.filled_by(20, i => Point(0.0, 46.0).tipped(tau * F64(i) / 20.0))
  places.count(offset => paint_at(marks, lure.position + offset) == Paint.ink(:scarlet))
}

test "each distraction of each monument is drawn white, then ringed, and only then yellow" {
  set_time_limit(120s)
  var tour = Tour(each(Monument.all), 1), veteran = Veteran { is_ambitious: true }
  var yellowed = Set<Int>()
  while tour.ending() is none {
    veteran.lead(edit tour)
    for i, lure in tour.sights.lures {
      ticks = lure.ticks_in_view
      if tour.ticks > 1 and ticks is not 1 | 180 | 359 | 360 { continue }
      marks = scene_of(tour, :play)
      if ticks == 360 {
        expect area_of(:yellow, marks, lure.position) >= 300
        yellowed.add(i)
      } else {
        itself = traced(pen => draw_lure(pen, lure))
        expect area_of(:ink(:white), itself, lure.position) >= 200
        expect itself.all(mark => mark.paint != :yellow and marks.has(mark))
      }

      if ticks is 0 | 360 {
        expect ring_of(lure, marks) is none
      } else {
        expect ring_of(lure, marks) is some(share) and share.is_near(F64(ticks) / 360.0, 1e-6)
      }
    }
  }

  expect yellowed.size == tour.sights.lures.size
}

test "in any scene, yellow is on all that lures and nothing else, and no warning is hidden" (
  monument: Monument,
  seed: u16,
  purpose: Purpose,
) {
  set_time_limit(120s)
  for tour in erratic_tours(monument, seed) {
    marks = scene_of(tour, purpose)
    yellow = marks.filter(mark => mark.paint == :yellow)
    luring = tour.sights.lures.filter(lure => lure.ticks_in_view >= 360)
    spots = luring.map(lure => lure.position) + [tour.sights.umbrella]
    expect yellow.all(mark => mark.opacity == 1.0 and spots.any(spot => is_at(mark, spot)))
    expect spots.all(spot => yellow.any(mark => is_at(mark, spot)))
    if purpose == :plate or tour.ending() is not none { continue }

    // Another thing may pass in front of a part of the ring.
    for lure in tour.sights.lures {
      if 0 < lure.ticks_in_view < 360 { expect ring_in_view(lure, marks) >= 10 }
    }
  }
}

fn is_at(mark: Mark, spot: Point) -> Bool {
  mark.contours.all(contour => contour.all(point => point.distance_to(spot) < 50.0))
}

test "a stopped climber's speech bubble goes with it when it peeps round a face" {
  var tour = Tour(:head, 3)
  for _ in 0..4200 { tour.advance(Point(-200.0, 200.0)) }
  climber = all_figures(tour)[tour.tower.floors.size].pose
  expect tour.climber() is some(on_path) and on_path.feet.distance_to(climber.feet) > 20.0
  marks = scene_of(tour, :play)
  expect traced(pen => draw_ooh(pen, climber.eye())).all(mark => marks.has(mark))
}

test "the plumb line hangs from the center of weight, over a trunk of the true width" (
  monument: Monument,
  seed: u16,
) {
  set_time_limit(120s)
  tour = erratic_tours(monument, seed).last() else panic("a tour has an instant")
  (marks, center) = (scene_of(tour, :play), tour.center_of_weight())
  cord = marks.last_where(mark => mark.contours == [[center, Point(center.x, 30.0)]])
  expect cord?.paint == Paint.ink(if center.x.abs() > 65.0 { :scarlet } else { :black })
  expect marks.any(mark => (mark.low, mark.high) == (Point(-100.0, 0.0), Point(100.0, 52.0)))
}

test "once all are aloft, a ring is drawn before the statue's eye, just where the look counts" {
  (monument, height) =
    each((Monument.head, 724.0), (Monument.cat, 892.0), (Monument.minerva, 1060.0))
  climbers = each(0, 1)
  marks = scene_of(Tour(monument, 1, aloft: monument.party_size - climbers), :play)
  has_ring = marks.any(mark => {
    mark.paint == :ink(:navy)
      and mark.contours[0].all(point => point.distance_to(Point(190.0, height)).is_near(56.0, 0.01))
  })

  expect has_ring == (climbers == 0) and monument.viewpoint() == Point(190.0, height)
  expect paint_at(marks, Point(268.0, height - 3.0)) == Paint.ink(:black)
}
