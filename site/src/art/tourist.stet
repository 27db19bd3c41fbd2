// A tourist, whose nose, pupils and pointing arm all aim at its leader.
import ../rules/figure { Figure }
import ../rules/point { Point }
import ../rules/species { Species }
import ./ink { Ink }
import ./pen { Pen, circle, oval, segment }
import ./plumage { Plumage, draw_belongings, draw_hat, draw_rucksack, draw_whiskers, plumage_of }

// Half of its width.
fn girth(species: Species) -> F64 { 3.0 + 1.6 * species.weight }

// `stride` lifts one foot or the other, from -1 to 1.
pub fn draw_body(pen: Pen, figure: Figure, stride: F64 = 0.0) {
  pose = figure.pose
  plumage = plumage_of(pose.species)
  pen.placed(pose.feet, tilt: pose.tilt, () => {
    for side in [-1.0, 1.0] {
      foot = Point(side * 20.0, 16.0 * max(side * stride, 0.0))
      draw_leg(pen, side, foot.tipped(pose.foothold_tilt - pose.tilt), plumage.legs)
    }

    if pose.species == :packer {
      pen.placed(Point {}, facing: figure.facing(), () => draw_rucksack(pen))
    }

    draw_coat(pen, girth(pose.species), plumage)
    pen.placed(Point {}, facing: figure.facing(), () => draw_spare_arm(pen, pose.species))
  })
}

fn draw_leg(pen: Pen, side: F64, foot: Point, ink: Ink) {
  pen.limb("M {side * 9.0} 44 Q {side * 29.0} {30.0 + foot.y} {foot.x} {foot.y + 5.0}", 8.5, ink)
  pen.fill(oval(foot.x + side * 3.0, foot.y + 1.5, 9.0, 4.0), :black)
}

fn draw_coat(pen: Pen, half: F64, plumage: Plumage) {
  hem = if plumage.markings == :skirt {
    "Q {half} 66 {half - 7.0} 58 L 31 28 Q 0 20 -31 28 L {7.0 - half} 58 Q {-half} 66"
  } else {
    "Q {half + 7.0} 54 {half - 4.0} 40 Q 0 32 {4.0 - half} 40 Q {-half - 7.0} 54"
  }

  coat = "M -19 82 Q 0 88 19 82 {hem} -19 82 Z"
  pen.fill(coat, plumage.coat)
  pen.inside(coat, () => {
    match plumage.markings {
      :buttons => {
        pen.shape("M -8 86 L 0 66 8 86 Z M 0 66 V 34", :white, outline: 0.9)
        pen.dashes("M 4 62 V 42", 0.1, 7.0, 2.8, :black)
      }
      :stripes => pen.line("M -30 44" + " h 60 m -60 8".repeat(5), width: 3.6, ink: :white)
      :checks => pen.line(
        "M -30 44" + " h 60 m -60 8".repeat(5) + " M -20 30" + " v 60 m 8 -60".repeat(6),
        width: 0.6,
      )
      :skirt => pen.line("M -20 58 h 40 M -8 56 l -10 -30 M 0 56 v -32 M 8 56 l 10 -30", width: 0.9)
    }

    pen.line("M {half - 13.0} 20" + " q 12 1 24 9 m -24 -6".repeat(22), width: 0.6)
  })

  pen.line(coat, width: 1.4)
}

fn draw_spare_arm(pen: Pen, species: Species) {
  plumage = plumage_of(species)
  hand = Point(-girth(species) - 15.0, 54.0)
  pen.limb("M -18 78 Q {hand.x + 2.0} 74 {hand.x} {hand.y + 3.0}", 6.5, plumage.coat)
  pen.placed(hand, () => draw_belongings(pen, species))
  pen.shape(circle(hand.x, hand.y, 3.8), plumage.skin)
}

pub fn pointing_shoulder(figure: Figure) -> Point {
  figure.pose.feet + Point(19.0 * figure.facing(), 77.0).tipped(figure.pose.tilt)
}

pub fn draw_pointing_arm(pen: Pen, figure: Figure) {
  plumage = plumage_of(figure.pose.species)
  shoulder = pointing_shoulder(figure)
  aim = figure.leader.position - shoulder
  pen.placed(shoulder, tilt: aim.x.atan2(aim.y), () => {
    pen.limb("M 0 32 V 44", 2.2, plumage.skin)
    pen.limb("M 0 0 Q {3.0 * figure.facing()} 14 0 27", 6.5, plumage.coat)
    pen.shape(circle(figure.facing(), 33.0, 4.2), plumage.skin)
  })
}

pub fn draw_face(pen: Pen, figure: Figure, is_alarmed: Bool = false) {
  draw_head(pen, figure, is_alarmed)
  draw_eyes(pen, figure)
}

// The neck turns half of the way up or down to a leader, and the eyes do the rest.
fn half_elevation(figure: Figure) -> F64 { figure.gaze().y.atan2(figure.gaze().x.abs()) / 2.0 }

fn on_head(pen: Pen, figure: Figure, draw: fn()) {
  nod = -figure.facing() * half_elevation(figure)
  pen.placed(figure.pose.eye(), tilt: nod, size: 1.08, facing: figure.facing(), draw)
}

// All of a face but its eyes.
pub fn draw_head(pen: Pen, figure: Figure, is_alarmed: Bool) {
  species = figure.pose.species
  plumage = plumage_of(species)
  on_head(pen, figure, () => {
    pen.shape(oval(0.0, -1.0, 16.5, 17.5), plumage.skin, outline: 1.4)
    pen.shape("M -4 16 C -20 14 -21 -4 -13 -11 Q -12 4 -4 16 Z", plumage.hair, outline: 0.9)
    pen.line("M -12 -4 q 1 -7 6 -12 M -10 -3 q 1 -8 7 -14 M -8 -4 q 2 -8 8 -13", width: 0.4)
    if is_alarmed {
      pen.fill(oval(7.0, -11.0, 3.6, 4.6), :black)
    } else {
      pen.line("M 2 -9 q 4 -4 9 -2")
    }

    draw_whiskers(pen, species)
    pen.shape("M 9 -1 Q 15 -1 22 1 C 27 -3 20 -8 10 -6", plumage.skin)
    draw_hat(pen, species)
  })
}

pub fn draw_eyes(pen: Pen, figure: Figure) {
  elevation = half_elevation(figure)
  on_head(pen, figure, () => {
    for x in [11.0, 0.0] {
      pen.shape(circle(x, 4.0, 6.0), :white, outline: 1.0)
      pen.fill(circle(x + 3.1 * elevation.cos(), 4.0 + 3.1 * elevation.sin(), 2.9), :black)
    }
  })
}

// A line from the eye to the leader. It's dotted blue for the umbrella, and dashed red for anything
// else, so that the two differ in more than color.
pub fn draw_sightline(pen: Pen, figure: Figure) {
  line = segment(figure.pose.eye(), figure.leader.position)
  pen.faded(0.75, () => pen.line(line, width: 5.5, ink: :white))
  if figure.is_loyal() {
    pen.dashes(line, 0.1, 7.0, 3.8, :navy)
  } else {
    pen.dashes(line, 9.0, 6.0, 2.6, :scarlet)
  }
}

// A sightline that runs along the tower is hard to trace, so the umbrella's followers have halos.
pub fn draw_halo(pen: Pen, figure: Figure) {
  eye = figure.pose.eye()
  pen.faded(0.5, () => pen.fill(circle(eye.x, eye.y - 8.0, 50.0), :blue))
}
