// The naturalist's plate: a view of the party with its tourists numbered, and a study of each.
import ../rules/figure { Figure }
import ../rules/legend { Plate, habit_of, mark_of }
import ../rules/point { Point }
import ../rules/sight { Leader, Sights }
import ../rules/species { Species }
import ../rules/tour { Tour }
import ../rules/tower { Pose }
import ./backdrop { draw_backdrop }
import ./camera { Camera }
import ./labels { Label }
import ./layout { Layout }
import ./outline { outline_of }
import ./paper { Paper }
import ./pen { Pen, box, burin, circle, oval, segment }
import ./scene { draw_scene }
import ./things { draw_likeness }
import ./tourist { draw_body, draw_face, draw_pointing_arm }

pub data Area { left: F64, bottom: F64, width: F64, height: F64 }

fn Area.grown(self, by: F64) -> Area {
  Area {
    left: @left - by,
    bottom: @bottom - by,
    width: @width + 2.0 * by,
    height: @height + 2.0 * by,
  }
}

fn Area.path(self) -> Text { box(@left, @bottom, @width, @height) }

// The origin of a sheet is at its bottom left.
pub data Sheet {
  width: F64,
  height: F64,
  view: Area,
  label_radius: F64,
  title_line: F64,
  studies: Area,
}

pub const landscape = Sheet {
  width: 1600.0,
  height: 1060.0,
  view: Area { left: 70.0, bottom: 176.0, width: 720.0, height: 770.0 },
  label_radius: 17.0,
  title_line: 118.0,
  studies: Area { left: 812.0, bottom: 166.0, width: 732.0, height: 790.0 },
}

// It's mostly seen on a phone, so its numbers are larger.
pub const portrait = Sheet {
  width: 860.0,
  height: 1860.0,
  view: Area { left: 70.0, bottom: 976.0, width: 720.0, height: 770.0 },
  label_radius: 23.0,
  title_line: 918.0,
  studies: Area { left: 64.0, bottom: 68.0, width: 732.0, height: 790.0 },
}

// A study is laid out in a cell of this size, and then scaled to fit.
const cell = Point(244.0, 232.0)

pub fn draw_plate(pen: Pen, plate: Plate, sheet: Sheet) {
  claim never uses Paper.gild except [draw_scene, draw_likeness]

  paper = Area { left: 0.0, bottom: 0.0, width: sheet.width, height: sheet.height }
  pen.fill(paper.path(), :paper)
  draw_frame(pen, paper.grown(-32.0))
  draw_lettering(pen, plate, sheet)
  draw_view(pen, plate, sheet)
  draw_studies(burin, plate.specimens(), sheet.studies)
}

fn draw_frame(pen: Pen, area: Area) {
  pen.line(area.path(), width: 1.0)
  pen.line(area.grown(6.0).path(), width: 2.6)
}

fn draw_lettering(pen: Pen, plate: Plate, sheet: Sheet) {
  (middle, room) = (sheet.width / 2.0, sheet.width - 140.0)
  heading = "The Natural History of the Tourist · {plate.heading()}".upper_ascii()
  pen.write(heading, Point(middle, sheet.height - 82.0), 21.0, face: :spaced, room: room)
  pen.write(
    plate.tour.monument.title,
    Point(middle, sheet.title_line),
    44.0,
    face: :capitals,
    room: room,
  )
  pen.write(
    plate.verdict(),
    Point(middle, sheet.title_line - 40.0),
    27.0,
    face: :italic,
    room: room,
  )
  credit = "Drawn from life for Kindly Follow the Yellow Umbrella"
  pen.write(credit, Point(222.0, 44.0), 15.0, face: :italic, room: 340.0)
}

// Draws in the square's own units, as the camera shows them in an area.
fn in_square(pen: Pen, area: Area, camera: Camera, draw: fn()) {
  origin = Point(area.left + area.width / 2.0, area.bottom + area.height - camera.ground)
  pen.placed(origin, size: camera.scale, draw)
}

// The backdrop is bleached, so that the party stands out.
fn draw_square(
  pen: Pen,
  party_pen: Pen,
  tour: Tour,
  figures: [Figure],
  area: Area,
  camera: Camera,
) {
  in_square(pen, area, camera, () => draw_backdrop(pen, tour.monument, camera))
  Paper.bleach(area.path())
  in_square(pen, area, camera, () => draw_scene(party_pen, tour, figures, :plate))
}

fn draw_view(pen: Pen, plate: Plate, sheet: Sheet) {
  area = sheet.view
  Layout { figures, labels, camera } = Layout(plate, area.width, area.height, sheet.label_radius)
  pen.inside(area.path(), () => {
    draw_square(pen, burin, plate.tour, figures, area, camera)
    in_square(pen, area, camera, () => for i, label in labels { draw_number(pen, i + 1, label) })
  })

  draw_frame(pen, area)
}

// The size of a plate's small picture in the album.
pub const vignette = Point(128.0, 136.0)

// It's the plate's view without its numbers or its tones, which would be too fine to see.
pub fn draw_vignette(pen: Pen, plate: Plate) {
  claim never uses Paper.gild except [draw_scene]

  (tour, figures) = (plate.tour, plate.specimens())
  camera =
    Camera.showing(figures.flat_map(outline_of), tour.monument.stage(), vignette.x, vignette.y)
  area = Area { left: 0.0, bottom: 0.0, width: vignette.x, height: vignette.y }
  draw_square(pen, pen, tour, figures, area, camera)
}

fn draw_number(pen: Pen, number: Int, label: Label) {
  pointer = segment(label.spot, label.tip)
  pen.line(pointer, width: 5.0, ink: :white)
  pen.line(pointer, width: 2.2)
  pen.shape(circle(label.spot.x, label.spot.y, label.radius), :white)
  size = 24.0 * (label.radius / 17.0)
  pen.write("{number}", label.spot - Point(0.0, size / 3.0), size)
}

fn draw_studies(pen: Pen, specimens: [Figure], area: Area) {
  count = specimens.size
  columns = 3
  rows = count.ceil_div(columns)
  step = Point(area.width / F64(columns), area.height / F64(rows))
  size = min(step.x / cell.x, step.y / cell.y)
  for i, figure in specimens {
    row = i / columns
    in_row = min(columns, count - row * columns)
    x = area.left + area.width / 2.0 + step.x * (F64(i % columns) - F64(in_row - 1) / 2.0)
    y = area.bottom + area.height - step.y * (F64(row) + 0.5)
    pen.placed(Point(x, y), size: size, () => draw_study(pen, i + 1, figure))
  }
}

// A tourist as it stands in a study, gazing at the spot where the miniature goes.
fn sitter(species: Species, facing: F64) -> Figure {
  (feet, miniature) = (Point(-16.0 * facing, -34.0), Point(78.0 * facing, 82.0))
  Figure(Pose { species, feet }, :standing, Sights { umbrella: miniature })
}

fn draw_sitter(pen: Pen, figure: Figure) {
  draw_body(pen, figure)
  draw_pointing_arm(pen, figure)
  draw_face(pen, figure)
}

fn draw_following(pen: Pen, figure: Figure, leader: Leader) {
  miniature = figure.leader.position
  pen.placed(figure.pose.feet, () => draw_turf(pen))
  pen.dashes(segment(figure.pose.eye(), miniature), 0.1, 5.0, 1.6, :black)
  draw_sitter(pen, figure)
  pen.placed(miniature, size: 0.55, () => draw_likeness(pen, leader))
}

// The size of a species' picture in the album, and where a study's origin is in it.
pub const species_card = Point(220.0, 170.0)
const card_origin = Point(112.0, 48.0)

pub fn draw_species(pen: Pen, species: Species) {
  claim never uses Paper.gild except [draw_likeness]

  figure = sitter(species, 1.0)
  pen.placed(card_origin, () => draw_following(pen, figure, figure.leader))
}

pub fn draw_silhouette(species: Species) {
  claim never uses Paper.gild

  (pen, figure) = (Pen { only_ink: :slate }, sitter(species, 1.0))
  pen.placed(card_origin, () => {
    pen.placed(figure.pose.feet, () => draw_turf(pen))
    draw_sitter(pen, figure)
  })
}

// A tourist stands by itself, still gazing at a miniature of whatever it was following.
fn draw_study(pen: Pen, number: Int, specimen: Figure) {
  species = specimen.pose.species
  draw_following(pen, sitter(species, specimen.facing()), specimen.leader)
  if mark_of(specimen.role) is some(mark) {
    pen.write(mark, Point(66.0 * specimen.facing(), -4.0), 21.0, face: :italic, room: 84.0)
  }

  pen.write(
    "{number}. {species.title}",
    Point(0.0, -64.0),
    20.0,
    face: :capitals,
    room: cell.x - 12.0,
  )
  pen.write(species.latin, Point(0.0, -85.0), 19.0, face: :italic, room: cell.x - 12.0)
  pen.write(habit_of(species), Point(0.0, -105.0), 17.0, ink: :slate, room: cell.x - 12.0)
}

fn draw_turf(pen: Pen) {
  pen.inside(
    oval(6.0, -1.0, 66.0, 9.0),
    () => pen.line("M -70 -9" + " h 150 m -150 2.6".repeat(8), width: 0.6),
  )
  for x in [-52.0, 46.0, 58.0] {
    pen.line("M {x} 0 q 0 7 -6 11 M {x} 0 q 2 8 0 15 M {x} 0 q 2 6 7 9", width: 0.8)
  }
}
