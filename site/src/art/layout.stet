// Where everything goes in a plate's picture.
import ../rules/figure { Figure }
import ../rules/legend { Plate }
import ./camera { Camera }
import ./labels { Label, labels_for }

pub data Layout { figures: List<Figure>, labels: List<Label>, camera: Camera }

pub fn Layout.new(plate: Plate, width: F64, height: F64) -> Layout {
  figures = plate.specimens()
  labels = labels_for(figures)
  Layout { figures, labels, camera: Camera(plate.tour.monument.stage(), width, height) }
}
