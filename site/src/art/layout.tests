import ../rules/monument { Monument }
import ../rules/point { Point }
import ../rules/samples { erratic_tours, left_alone }
import ../rules/ticks { ticks_per_second }
import ../rules/tour { Tour }
import ./engraving { Sheet, landscape, portrait }
import ./paper { Paper }
import ./scene { draw_scene }
import ./things { draw_lure, draw_umbrella }
import ./tracing { Paint, Tracing, paint_at, traced }

with Paper = Tracing()

fn layout_of(tour: Tour, sheet: Sheet) -> Layout {
  Layout(Plate { number: 1, tour }, sheet.view.width, sheet.view.height, sheet.label_radius)
}

fn either_sheet() -> Sheet { each(landscape, portrait) }

test "the back of Minerva's queue is in the picture, with what it carries" {
  layout = layout_of(left_alone(:minerva, 0), either_sheet())
  spare_hand = layout.figures[11].pose.above_feet(54.0) - Point(32.0, 0.0)
  expect layout.camera.to_picture(spare_hand).x > 0.0
}

test "no number lies on the Bearded Explainer as he climbs Minerva's tower" {
  layout = layout_of(left_alone(:minerva, 8 * ticks_per_second), either_sheet())
  explainer = layout.figures[3].pose
  expect explainer.species == :explainer

  // He's 50 wide, and these discs reach from his feet to the top of his hat.
  part = explainer.above_feet(each(20.0, 60.0, 100.0, 120.0))
  for label in layout.labels {
    expect label.spot.distance_to(part) > 25.0 + label.disc().radius
  }
}

test "a climber who is just behind the tower has a face for its number to point at" {
  layout = layout_of(left_alone(:head, ticks_per_second), either_sheet())
  expect layout.figures[2].pose.eye().distance_to(layout.figures[0].pose.eye()) > 36.0
}

test "a number doesn't point at the umbrella that's held in front of its tourist" {
  var tour = Tour(:head, 3)
  for _ in 0..60 { tour.advance(Point(0.0, 225.0)) }
  layout = layout_of(tour, either_sheet())
  marks = traced(pen => draw_scene(pen, tour, layout.figures, :plate))
  expect paint_at(marks, layout.labels[1].tip) != Paint.yellow
}

fn expect_all_in_picture(layout: Layout) {
  camera = layout.camera
  numbers = layout.labels.map(label => label.disc())
  for disc in layout.figures.flat_map(outline_of) + numbers {
    (center, radius) = (camera.to_picture(disc.center), disc.radius * camera.scale)
    expect radius <= center.x <= camera.width - radius
    expect radius <= center.y <= camera.height - radius
  }
}

fn yellow_spots(tour: Tour) -> List<Point> {
  lures = tour.sights.lures.filter(lure => lure.is_yellow())
  lures.map(lure => lure.position) + [tour.sights.umbrella]
}

fn expect_nothing_covered(layout: Layout, tour: Tour) {
  for i, label in layout.labels {
    for disc in layout.figures.flat_map(outline_of)
        + layout.labels[..i].map(other => other.disc()) {
      expect label.spot.distance_to(disc.center) >= disc.radius + label.disc().radius
    }

    // No yellow thing reaches further than the umbrella's handle.
    for spot in yellow_spots(tour) {
      expect label.spot.distance_to(spot) >= 60.0 + label.disc().radius
    }
  }
}

fn points_along(label: Label) -> List<Point> {
  List.filled_by(41, i => label.tip.toward(label.spot, F64(i) / 40.0))
}

// A pointer ends on its own tourist's face or coat. It's no longer than two tourists are tall, and
// passes over nobody else's face, number or pointer.
fn expect_plain_owners(layout: Layout) {
  pointers = layout.labels.map(points_along)
  for i, figure in layout.figures {
    (label, eye) = (layout.labels[i], figure.pose.eye())
    expect [eye, figure.pose.above_feet(62.0)].any(part => label.tip.distance_to(part) < 19.0)
    expect label.spot.distance_to(label.tip) < 260.0
    for j, other in layout.figures {
      if j == i { continue }
      expect eye.distance_to(other.pose.eye()) > 36.0
      expect label.spot.distance_to(layout.labels[j].spot) > 2.0 * label.disc().radius + 6.0
      for point in pointers[i] {
        expect point.distance_to(other.pose.eye()) > 19.0
        expect point.distance_to(layout.labels[j].spot) > label.disc().radius
        expect j > i or pointers[j].all(theirs => point.distance_to(theirs) > 3.0)
      }
    }
  }
}

fn expect_clear_pictures(tours: [Tour]) {
  sheet = either_sheet()
  for tour in tours {
    layout = layout_of(tour, sheet)
    expect layout.figures.size == layout.labels.size == tour.monument.party_size
    expect_all_in_picture(layout)
    expect_nothing_covered(layout, tour)
    expect_plain_owners(layout)
  }
}

test "however a tour ends, its picture is clear" (monument: Monument, seed: u16) {
  set_time_limit(120s)
  expect_clear_pictures(erratic_tours(monument, seed))
}

fn expect_no_thing_in_front(monument: Monument, seed: u16) {
  tour = erratic_tours(monument, seed).last() else panic("a tour has an instant")
  Layout { figures, labels, .. } = layout_of(tour, either_sheet())
  marks = traced(pen => draw_scene(pen, tour, figures, :plate))
  things = traced(pen => {
    for lure in tour.sights.lures { draw_lure(pen, lure) }
    pen.placed(tour.sights.umbrella, () => draw_umbrella(pen))
  })

  for spot in labels.map(label => label.tip) + figures.map(figure => figure.pose.above_feet(93.0)) {
    expect marks.last_where(mark => mark.covers(spot)) is some(top) and not things.has(top)
  }

  // And yet the heads leave some of each yellow thing in view.
  grid = List.filled_by(361, i => Point(F64(i % 19 - 9), F64(i / 19 - 9)) * 5.0)
  for spot in yellow_spots(tour) {
    expect grid.any(offset => paint_at(marks, spot + offset) == Paint.yellow)
  }
}

test "however a tour ends, no thing is in front of a face or of a pointer's end" (
  monument: Monument,
  seed: u16,
) {
  set_time_limit(120s)
  expect_no_thing_in_front(monument, seed)
}

test "a pointer reaches the Migratory Aunt's waist as she stands on the stair" {
  expect_no_thing_in_front(:minerva, 11)
}

test "the picture is clear at once, and all through the first two climbs" {
  set_time_limit(120s)
  monument = each(Monument.all)
  expect_clear_pictures(List.filled_by(60, i => left_alone(monument, 20 * i)))
}

test "in a crowd, a pointer keeps away from the end of another" {
  expect_clear_pictures(erratic_tours(:head, 5536))
}
