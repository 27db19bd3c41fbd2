// These read a plate back from a tracing of it.
import ../rules/lure { Lure, Route, Thing }
import ../rules/monument { Monument }
import ../rules/samples { erratic_tours }
import ../rules/tour { Tour }
import ./ink { Ink }
import ./things { draw_lure }
import ./tracing { Mark, Paint, Tracing, hinged_at, traced }

with Paper = Tracing()

// A key to the things, by their patches of yellow and the first of their other colors.
table thing_with(patches: Int, trimming: Ink) -> Thing? {
  1 | :navy    => :umbrella
  1 | :scarlet => :rival
  5 | :green   => :marigolds
  2 | :rose    => :canary
  1 | :slate   => :weathercock
  1 | :leather => :cheese
  2 | :scarlet => :butterfly
  _ | _        => none
}

fn thing_drawn(marks: [Mark]) -> Thing? {
  trimming = try marks.first_where(mark => mark.paint is not :yellow | :ink(:black))
  :ink(ink) = trimming.paint else return none
  thing_with(marks.count(mark => mark.paint == :yellow), ink)
}

fn paints_of(marks: [Mark]) -> List<Paint> { marks.map(mark => mark.paint) }

fn face_paints(species: Species) -> List<Paint> {
  figure = Figure(Pose { species, feet: Point {} }, :standing, Sights { umbrella: Point {} })
  paints_of(traced(pen => draw_face(pen, figure)))
}

test "a species can be told by the paints of its face and hat" {
  expect Set.of(Species.all.map(species => face_paints(species))).size == 16
}

fn find_words(marks: [Mark], text: Str) -> Mark {
  [mark] =
    marks.filter(other => other.text() == text) else panic("`{text}` isn't written just once")
  mark
}

fn is_inside(mark: Mark, area: Area) -> Bool {
  area.left <= mark.low.x <= mark.high.x <= area.left + area.width
    and area.bottom <= mark.low.y <= mark.high.y <= area.bottom + area.height
}

// Follows the pointer from each number in the picture, and sees whose face or coat it ends on.
fn expect_true_numbers(plate: Plate, sheet: Sheet, marks: [Mark]) {
  (area, tour) = (sheet.view, plate.tour)
  party = tour.tower.floors.map(floor => floor.species) + tour.queue
  expect marks.count(mark => mark.text()?.to_int() is not none) == party.size
  Layout { figures, camera, .. } = Layout(plate, area.width, area.height, sheet.label_radius)
  origin = Point(area.left + area.width / 2.0, area.bottom + area.height - camera.ground)
  for i, species in party {
    digits = find_words(marks, "{i + 1}")
    [.., disc, top] = marks.filter(mark => mark.covers(digits.center())) else panic("no disc")
    [.., pointer, _, _] = marks.filter(mark => mark.covers(disc.center())) else panic("no pointer")
    expect top == digits and digits.paint == :ink(:black)
    expect disc.fills_with(:white) and is_inside(disc, area)
    [[from, tip]] = pointer.contours else panic("a pointer is a straight line")
    expect from.distance_to(disc.center()) < 0.01

    pose = figures[i].pose
    (eye, coat) =
      (origin + pose.eye() * camera.scale, origin + pose.above_feet(62.0) * camera.scale)
    expect min(tip.distance_to(eye), tip.distance_to(coat)) < 19.0 * camera.scale
    expect paints_of(hinged_at(marks, eye)) == face_paints(species)
  }
}

// All that's drawn in the cell that has this caption.
fn cell_of(caption: Mark, marks: [Mark]) -> List<Mark> {
  (corner, scale) = (caption.frame.to_paper(Point(-122.0, -52.0)), caption.frame.up.y)
  area = Area { left: corner.x, bottom: corner.y, width: 244.0 * scale, height: 232.0 * scale }
  marks.filter(mark => is_inside(mark, area))
}

fn expect_true_study(number: Int, specimen: Figure, marks: [Mark]) {
  species = specimen.pose.species
  name = "{number}. {species.title}"
  study = cell_of(find_words(marks, name), marks)
  role: List<Text> = match specimen.role {
    :climbing => ["climbing"]
    :queueing => ["waiting"]
    else => []
  }

  expect study.filter_map(mark => mark.text()) == role + [name, species.latin, habit_of(species)]

  // Its sightline runs from its own face, the way that it was looking, to its leader's miniature.
  sightline = study.first_where(mark => mark.form is :line(_, [_, _])) else panic("no sightline")
  [[eye, miniature]] = sightline.contours else panic("a sightline is a straight line")
  face = hinged_at(study, eye)
  expect paints_of(face) == face_paints(species)
  expect (miniature.x - eye.x).sign() == face[0].frame.right.x.sign() == specimen.facing()
  likeness = study.filter(mark => mark.frame.origin.distance_to(miniature) < 16.0)
  expect thing_drawn(likeness) == specimen.leader.thing
  expect study.all(mark => mark.paint != :yellow or likeness.has(mark))
}

fn expect_clear_lettering(plate: Plate, sheet: Sheet, marks: [Mark]) {
  // The words in the picture are clipped to it.
  words = marks.filter(mark => mark.text() is not none and mark.stencils.is_empty())
  expect words.filter_map(mark => mark.text())[..3] == [
    "THE NATURAL HISTORY OF THE TOURIST · PLATE XIV",
    plate.tour.monument.title,
    plate.verdict(),
  ]

  framed = Area { left: 32.0, bottom: 32.0, width: sheet.width - 64.0, height: sheet.height - 64.0 }
  for i, one in words {
    expect is_inside(one, framed)
    for other in words[..i] {
      is_beside = one.high.x <= other.low.x or other.high.x <= one.low.x
      expect is_beside or one.high.y <= other.low.y or other.high.y <= one.low.y
    }
  }
}

fn expect_true_plate(tour: Tour, sheet: Sheet) {
  plate = Plate { number: 14, tour }
  marks = traced(pen => draw_plate(pen, plate, sheet))
  expect_true_numbers(plate, sheet, marks)
  for i, specimen in plate.specimens() { expect_true_study(i + 1, specimen, marks) }
  expect_clear_lettering(plate, sheet, marks)
}

test "however a tour ends, its plate has the right digits, names, marks and miniatures" (
  monument: Monument,
  seed: u16,
  is_tall: Bool,
) {
  set_time_limit(120s)
  tour = erratic_tours(monument, seed).last() else panic("a tour has an instant")
  expect_true_plate(tour, if is_tall { portrait } else { landscape })
}

test "a large number has its pointer, though that misses the middle of its digits" {
  set_time_limit(120s)
  expect_true_plate(erratic_tours(:minerva, 0).last() else panic("a tour has an instant"), portrait)
}

test "each distraction looks the same in a study as it did in the square" {
  thing = each(Thing.all[1..])
  var lure = Lure(Route { thing, cue: 0, stops: [Point(-80.0, 100.0)] })
  while not lure.is_yellow() { lure.advance(Monument.head.stage()) }
  in_square = traced(pen => draw_lure(pen, lure)).filter(mark => mark.frame.origin != Point {})
  expect thing_drawn(in_square) == thing

  sights = Sights { umbrella: Point(300.0, 300.0), lures: [lure] }
  specimen = Figure(Pose { species: each(Species.all), feet: Point {} }, :queueing, sights)
  expect specimen.leader.thing == thing
  expect_true_study(7, specimen, traced(pen => draw_study(pen, 7, specimen)))
}

fn is_on_card(mark: Mark) -> Bool {
  card = Area { left: 2.0, bottom: 2.0, width: species_card.x - 4.0, height: species_card.y - 4.0 }
  is_inside(mark, card) or not mark.stencils.is_empty()
}

test "a species' study in the album has its own face, following the umbrella" {
  species = each(Species.all)
  marks = traced(pen => draw_species(pen, species))
  sightline = marks.first_where(mark => mark.form is :line(_, [_, _])) else panic("no sightline")
  [[eye, miniature]] = sightline.contours else panic("a sightline is a straight line")
  expect paints_of(hinged_at(marks, eye)) == face_paints(species)
  likeness = hinged_at(marks, miniature)
  expect thing_drawn(likeness) == Thing.umbrella
  expect marks.all(mark => is_on_card(mark) and (mark.paint != :yellow or likeness.has(mark)))
}

test "each silhouette has a shape of its own, in one ink and with no words" {
  silhouettes = Species.all.map(species => traced(_ => draw_silhouette(species)))
  for i, marks in silhouettes {
    expect marks.all(
      mark => mark.paint == :ink(:slate) and mark.text() is none and is_on_card(mark)
    )
    expect not silhouettes[..i].has(marks)
  }
}
