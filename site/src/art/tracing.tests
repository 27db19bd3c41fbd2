// Paper that keeps a list of the marks made on it, so that a test can read a drawing without a
// browser.
import ../rules/point { Point }
import ./contours { Contour, contours_of, encloses, passes_near }
import ./ink { Ink }
import ./paper { Face, Finish, Paper }
import ./pen { Pen, box }

with Paper = Tracing()

// Where a drawing's own origin and axes are on the paper.
pub data Frame {
  origin: Point = Point {},
  right: Point = Point(1.0, 0.0),
  up: Point = Point(0.0, 1.0),
}

pub fn Frame.to_paper(self, point: Point) -> Point { @origin + @right * point.x + @up * point.y }

pub type Paint = ink(Ink) | yellow

pub type Form =
  | fill
  | line(width: F64, dashes: List<F64>)
  | words(text: Text, size: F64, face: Face)

// Marks show only inside it, or only outside.
pub data Stencil { contours: List<Contour>, shows_inside: Bool }

// Its contours and sizes are in the paper's units. Words have for a contour a box that they would
// fit in, even if every letter were an M.
pub data Mark {
  form: Form,
  paint: Paint,
  finish: Finish,
  contours: List<Contour>,
  low: Point,
  high: Point,
  frame: Frame,
  opacity: F64,
  stencils: List<Stencil>,
}

pub fn Mark.center(self) -> Point { @low.toward(@high, 0.5) }
pub fn Mark.fills_with(self, ink: Ink) -> Bool { @form == :fill and @paint == :ink(ink) }

pub fn Mark.text(self) -> Text? {
  if @form is :words(text, _, _) { text } else { none }
}

pub fn Mark.half_width(self) -> F64 {
  if @form is :line(width, _) { width / 2.0 } else { 0.0 }
}

// Points all along its contours, no more than four units apart.
pub fn Mark.points(self) -> List<Point> {
  var points = List<Point>()
  for contour in @contours {
    for i in 1..contour.size {
      steps = (contour[i - 1].distance_to(contour[i]) / 4.0).ceil().to_int_clamped(1)
      for step in 0..steps {
        points.push(contour[i - 1].toward(contour[i], F64(step) / F64(steps)))
      }
    }

    if contour.size > 1 { points.push(contour[contour.size - 1]) }
  }

  points
}

// Whether it comes within `margin` of a point, or with a negative margin, reaches that far past it.
// The gaps between dashes count as covered.
pub fn Mark.covers(self, point: Point, margin: F64 = 0.0) -> Bool {
  reach = @half_width() + margin
  if not (@low.x - reach <= point.x <= @high.x + reach) { return false }
  if not (@low.y - reach <= point.y <= @high.y + reach) { return false }
  if not @can_show_at(point, margin: margin) { return false }
  if @form is :line(_, _) { return passes_near(@contours, point, reach) }
  Stencil { contours: @contours, shows_inside: true }.shows(point, margin)
}

pub fn Mark.can_show_at(self, point: Point, margin: F64 = 0.0) -> Bool {
  @stencils.all(stencil => stencil.shows(point, margin))
}

fn Stencil.shows(self, point: Point, margin: F64) -> Bool {
  if margin != 0.0 and passes_near(@contours, point, margin.abs()) { return margin > 0.0 }
  encloses(@contours, point) == @shows_inside
}

// The marks of a face or an arm, which are drawn about the point that they turn on.
pub fn hinged_at(marks: [Mark], hinge: Point) -> List<Mark> {
  marks.filter(mark => mark.frame.origin.distance_to(hinge) < 1e-6)
}

// What's on top at a point.
pub fn paint_at(marks: [Mark], point: Point) -> Paint? {
  marks.last_where(mark => mark.covers(point))?.paint
}

// The marks that a drawing makes, from back to front. Its test needs `with Paper = Tracing()`.
pub fn traced(draw: fn(Pen)) -> List<Mark> {
  draw(Pen {})
  Paper.take_marks()
}

data Setting {
  frame: Frame = Frame {},
  opacity: F64 = 1.0,
  dashes: List<F64> = [],
  stencils: List<Stencil> = [],
}

pub shared type Tracing {
  marks: List<Mark> = [],
  now: Setting = Setting {},
  saved: List<Setting> = [],
}

pub fn Tracing.new() -> Tracing { Tracing {} }

pub fn Tracing.take_marks(edit self) -> List<Mark> {
  if not @saved.is_empty() { panic("a drawing didn't restore the paper") }
  replace(edit @marks, [])
}

fn Tracing.on_paper(self, path: Str, shift: Point = Point {}) -> List<Contour> {
  contours_of(path).map(contour => contour.map(point => @now.frame.to_paper(point + shift)))
}

fn Tracing.add(edit self, path: Str, form: Form, paint: Paint, finish: Finish) {
  contours = @on_paper(path)
  var low = contours[0][0], high = low
  for contour in contours {
    for point in contour {
      low = Point(min(low.x, point.x), min(low.y, point.y))
      high = Point(max(high.x, point.x), max(high.y, point.y))
    }
  }

  Setting { frame, opacity, stencils, .. } = @now
  @marks.push(Mark { form, paint, finish, contours, low, high, frame, opacity, stencils })
}

fn Tracing.scale(self) -> F64 { @now.frame.up.length() }

pub Tracing is Paper {
  fn fill(edit self, path: Str, ink: Ink, finish: Finish) { @add(path, :fill, :ink(ink), finish) }

  fn stroke(edit self, path: Str, width: F64, ink: Ink, finish: Finish) {
    form = Form.line(width * @scale(), @now.dashes.map(length => length * @scale()))
    @add(path, form, :ink(ink), finish)
  }

  fn write(edit self, text: Str, size: F64, face: Face, ink: Ink, room: F64) {
    width = min(room, size * F64(text.char_count()))
    form = Form.words(text, size * @scale(), face)
    @add(box(-width / 2.0, -0.25 * size, width, size), form, :ink(ink), :flat)
  }

  fn gild(edit self, path: Str) { @add(path, :fill, :yellow, :flat) }

  // It's traced as a wash.
  fn bleach(edit self, path: Str) {
    @add(path, :fill, :ink(:paper), :flat)
    @marks[@marks.size - 1].opacity = 0.5
  }

  fn save(edit self) { @saved.push(@now) }
  fn restore(edit self) { @now = @saved.pop() else panic("nothing was saved") }

  fn place(edit self, origin: Point, tilt: F64, size: F64, facing: F64) {
    axes = Frame { ..@now.frame, origin: Point {} }
    @now.frame = Frame {
      origin: @now.frame.to_paper(origin),
      right: axes.to_paper(Point(size * facing, 0.0).tipped(tilt)),
      up: axes.to_paper(Point(0.0, size).tipped(tilt)),
    }
  }

  fn fade(edit self, opacity: F64) { @now.opacity *= opacity }
  fn set_dashes(edit self, pattern: [F64]) { @now.dashes = pattern }

  fn clip_inside(edit self, path: Str) {
    @now.stencils.push(Stencil { contours: @on_paper(path), shows_inside: true })
  }

  fn clip_outside(edit self, path: Str, shift: Point) {
    @now.stencils.push(Stencil { contours: @on_paper(path, shift: shift), shows_inside: false })
  }
}

test "a tracing knows what's on top, through moves, mirrors and stencils" {
  marks = traced(pen => {
    pen.placed(Point(100.0, 0.0), size: 2.0, facing: -1.0, () => {
      square = box(0.0, 0.0, 10.0, 10.0)
      pen.fill(square, :navy)
      pen.inside(square, () => pen.line("M -20 5 h 40", width: 2.0))
    })
  })

  expect paint_at(marks, Point(85.0, 7.0)) == Paint.ink(:navy)
  expect paint_at(marks, Point(85.0, 8.5)) == Paint.ink(:black)
  expect paint_at(marks, Point(105.0, 10.0)) is none
}
