// Where everything goes in a plate's picture.
import ../rules/figure { Figure }
import ../rules/legend { Plate }
import ./camera { Camera }
import ./labels { Label, labels_for }
import ./outline { outline_of }

pub data Layout { figures: List<Figure>, labels: List<Label>, camera: Camera }

pub fn Layout.new(plate: Plate, width: F64, height: F64, label_radius: F64) -> Layout {
  // The picture has the tourists of the studies, in the same order, and a number for each.
  claim identical(result.figures, plate.specimens())
  claim result.labels.size == result.figures.size

  figures = plate.specimens()
  labels = labels_for(figures, plate.tour.sights, label_radius)
  party = figures.flat_map(outline_of) + labels.map(label => label.disc())
  camera = Camera.showing(party, plate.tour.monument.stage(), width, height)
  Layout { figures, labels, camera }
}
