import ../rules/monument { Monument }
import ../rules/point { Point }
import ../rules/tour { Tour }
import ./engraving { landscape, portrait }

// So one layout stands for both sheets.
expect landscape.view.width == portrait.view.width and landscape.view.height == portrait.view.height

fn layout_of(tour: Tour) -> Layout {
  Layout(Plate { number: 1, tour }, landscape.view.width, landscape.view.height)
}

// A first tour, in which the umbrella is left alone.
fn left_alone(monument: Monument, ticks: Int) -> Tour {
  var tour = Tour(monument, 3)
  aim = tour.sights.umbrella
  for _ in 0..ticks { tour.advance(aim) }
  tour
}

test "the back of Minerva's queue is in the picture, with what it carries" {
  layout = layout_of(left_alone(:minerva, 0))
  spare_hand = layout.figures[11].pose.above_feet(54.0) - Point(32.0, 0.0)
  expect layout.camera.to_picture(spare_hand).x > 0.0
}
