// Where everything goes in a plate's picture.
import ../rules/figure { Figure }
import ../rules/legend { Plate }
import ./camera { Camera }
import ./labels { Label, labels_for }
import ./outline { face_of, outline_of }

pub data Layout { figures: List<Figure>, labels: List<Label>, camera: Camera }

pub fn Layout.new(plate: Plate, width: F64, height: F64) -> Layout {
  // The picture has the tourists of the studies, in the same order, and a number for each.
  claim result.figures.size == result.labels.size == plate.specimens().size
  claim every i, specimen in plate.specimens() {
    result.figures[i].pose.species == specimen.pose.species
      and identical(result.figures[i].leader, specimen.leader)
  }

  specimens = plate.specimens()
  others = specimens.filter(figure => figure.role != :climbing)
  figures =
    specimens.map(figure => if figure.role == :climbing { peeping(figure, others) } else { figure })
  labels = labels_for(figures, plate.tour.sights)
  party = figures.flat_map(outline_of) + labels.map(label => label.disc())
  camera = Camera.showing(party, plate.tour.monument.stage(), width, height)
  Layout { figures, labels, camera }
}

// A climber passes behind the tower, where its number would seem to be someone else's. So it's
// moved to the nearer side, just far enough for its face to show.
fn peeping(climber: Figure, others: [Figure]) -> Figure {
  var distance = 0.0
  loop {
    for side in [-1.0, 1.0] {
      moved = climber.shifted(side * distance)
      if not others.any(other => face_of(moved).grown(8.0).overlaps(face_of(other))) {
        return moved
      }
    }

    distance += 2.0
  }
}
