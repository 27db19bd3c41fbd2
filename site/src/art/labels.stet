// Finds a place for each tourist's number in a plate's picture.
import math { tau }
import ../rules/figure { Figure }
import ../rules/point { Point }
import ../rules/sight { Sights }
import ./outline { Disc, coat_of, face_of, outline_of, outline_of_thing, outline_of_things }

// Two numbers that touched might be read as one.
const gap = 8.0

// A number is tried in this many directions from its tourist.
const directions = 36

// How much longer a pointer may grow, to cut one unit less deeply into something.
const misleading = 60.0
const untidy = 4.0

// A number is written in a disc at `spot`, and has a pointer that ends at `tip`, on its tourist.
pub data Label { spot: Point, radius: F64, tip: Point }

pub fn Label.disc(self) -> Disc { Disc(@spot, @radius) }

// Each number in turn takes the plainest place that's still clear.
pub fn labels_for(figures: [Figure], sights: Sights, radius: F64) -> List<Label> {
  claim result.size == figures.size

  // No number covers a tourist or a thing, or comes close to another number.
  spec drawn = figures.flat_map(outline_of) + outline_of_things(sights)
  claim every label in result {
    every disc in drawn { not label.disc().overlaps(disc) }
  }

  claim every i, label in result {
    every j in 0..i { not label.disc().overlaps(result[j].disc().grown(gap)) }
  }

  things = outline_of_things(sights)
  var taken = figures.flat_map(outline_of) + things, labels = List<Label>()
  for i, figure in figures {
    invariant labels.size == i
      and identical(taken, drawn + labels.map(label => label.disc().grown(gap)))
    invariant every label in labels {
      every disc in drawn { not label.disc().overlaps(disc) }
    }

    invariant every later, label in labels {
      every j in 0..later { not label.disc().overlaps(taken[drawn.size + j]) }
    }

    others = figures[..i] + figures[i + 1..]
    places = clear_places(parts_in_view(figure, sights), taken, radius)
    plainest = places.min_by(place => place.doubt(figure, others, things, labels))
      else panic("there's a place in every direction")
    taken.push(plainest.disc().grown(gap))
    labels.push(plainest)
  }

  labels
}

// What a pointer may end on. A thing may be in front of a coat, and would then seem to be numbered.
fn parts_in_view(figure: Figure, sights: Sights) -> List<Disc> {
  (face, coat) = (face_of(figure), coat_of(figure))
  spots = sights.lures.map(lure => lure.position) + [sights.umbrella]
  if spots.any(spot => outline_of_thing(spot).overlaps(coat)) { [face] } else { [face, coat] }
}

// The nearest clear place in each direction from each part.
fn clear_places(parts: [Disc], taken: [Disc], radius: F64) -> List<Label> {
  claim every place in result { not taken.any(disc => place.disc().overlaps(disc)) }

  var places = List<Label>()
  for part in parts {
    for turn in 0..directions {
      outward = Point(0.0, 1.0).tipped(tau * F64(turn) / F64(directions))
      tip = part.center + outward * part.radius
      var place = Label { spot: tip + outward * 60.0, radius, tip }
      while taken.any(disc => place.disc().overlaps(disc)) { place.spot += outward * 6.0 }
      places.push(place)
    }
  }

  places
}

// How hard it is to tell whose number this is, counted as so much length of pointer.
fn Label.doubt(self, owner: Figure, others: [Figure], things: [Disc], labels: [Label]) -> F64 {
  var doubt = @spot.distance_to(@tip) + 0.5 * @spot.distance_to(usual_spot(owner))
  for other in others {
    // A number should be a good deal nearer to its own tourist than to any other.
    doubt += max(0.0, @distance_from(owner) + 30.0 - @distance_from(other))
    doubt += misleading * @depth_in(face_of(other).grown(8.0))
    doubt += untidy * @depth_in(coat_of(other).grown(14.0))
  }

  for thing in things { doubt += untidy * @depth_in(thing.grown(-20.0)) }
  for label in labels {
    doubt += misleading * (@tangle_with(label) + label.tangle_with(self))
  }

  doubt
}

// Those on the ground are numbered along the pavement, and the rest behind their heads, clear of
// their sightlines.
fn usual_spot(figure: Figure) -> Point {
  if figure.pose.feet.y == 0.0 { return coat_of(figure).center - Point(0.0, 88.0) }
  figure.pose.eye() - Point(figure.facing() * 78.0, 0.0)
}

fn Label.distance_from(self, figure: Figure) -> F64 {
  min(@spot.distance_to(face_of(figure).center), @spot.distance_to(coat_of(figure).center))
}

// How badly the pointer runs into another number, or into its pointer.
fn Label.tangle_with(self, other: Label) -> F64 {
  crossing = if @crosses(other) { 10.0 } else { 0.0 }
  crossing + @depth_in(other.disc().grown(8.0)) + @depth_in(Disc(other.tip, 12.0))
}

// How deeply the pointer cuts into a disc.
fn Label.depth_in(self, disc: Disc) -> F64 {
  (along, offset) = (@spot - @tip, disc.center - @tip)
  share = (along.x * offset.x + along.y * offset.y) / along.length().powi(2)
  max(0.0, disc.radius - disc.center.distance_to(@tip.toward(@spot, share.clamp(0.0, 1.0))))
}

fn Label.crosses(self, other: Label) -> Bool {
  @has_on_left(other.tip) != @has_on_left(other.spot)
    and other.has_on_left(@tip) != other.has_on_left(@spot)
}

fn Label.has_on_left(self, point: Point) -> Bool {
  (along, offset) = (@spot - @tip, point - @tip)
  along.x * offset.y > along.y * offset.x
}
