// Finds a place for each tourist's number in a plate's picture.
import ../rules/figure { Figure }
import ../rules/point { Point }
import ./outline { Disc }

pub const label_radius = 17.0

// A number is written at `spot`, and has a pointer that ends at `tip`, on its tourist.
pub data Label { spot: Point, tip: Point }

pub fn Label.disc(self) -> Disc { Disc(@spot, label_radius) }

// A number goes behind its tourist's head, clear of the sightline.
pub fn labels_for(figures: [Figure]) -> List<Label> {
  figures.map(figure => {
    behind = Point(-figure.facing() * 78.0, 0.0)
    Label { spot: figure.pose.eye() + behind, tip: figure.pose.eye() + behind * 0.27 }
  })
}
