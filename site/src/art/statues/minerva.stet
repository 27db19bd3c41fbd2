// Minerva Awaiting the Omnibus, with the origin at her eye.
import ../../rules/point { Point }
import ../hatching { carve, hatch }
import ../pen { Pen, circle }

const skirt = "M -30 -440 C -70 -600 -50 -760 -84 -916 L 270 -916 C 240 -760 250 -600 190 -440 Z"

const bodice = "M 26 -150 C -20 -176 -40 -200 -62 -270 C -72 -320 -30 -340 -26 -392 "
  + "L -66 -540 Q -20 -580 30 -548 Q 80 -590 130 -556 Q 190 -596 236 -556 L 184 -392 "
  + "C 200 -320 240 -200 130 -146 Z"

const far_arm = "M 160 -170 C 230 -170 250 -250 276 -290 L 312 -200 Q 300 -150 336 -146 "
  + "Q 370 -160 354 -206 C 344 -270 326 -350 286 -366 C 240 -360 200 -290 170 -260 Z"

const near_arm = "M 70 -214 C 90 -170 156 -186 154 -240 C 152 -310 140 -380 112 -404 "
  + "C 60 -414 0 -384 -44 -368 Q -96 -384 -110 -344 L -40 -334 C 0 -338 40 -340 72 -340 Z"

const hair = "M 40 30 L 140 20 C 170 -50 150 -100 184 -170 Q 130 -190 104 -130 Z"

const face = "M -38 56 Q -44 20 -46 4 L -68 -46 Q -66 -56 -46 -58 L -46 -66 -54 -76 -44 -82 "
  + "Q -54 -90 -42 -98 Q -52 -126 -22 -128 L 22 -120 Q 30 -140 20 -162 Q 70 -196 126 -150 "
  + "Q 96 -100 104 -30 L 90 56 Z"

const crest = "M 10 110 L -24 150 C 90 204 240 150 236 10 C 234 -40 250 -80 270 -104 "
  + "C 200 -90 180 -40 160 30 Z"

const helmet = "M -88 44 Q -50 70 -30 100 C 30 150 150 134 164 40 Q 164 -10 184 -44 "
  + "Q 140 -52 116 -30 Q 100 10 60 30 Q 0 48 -88 44 Z"

pub fn draw_minerva(pen: Pen) {
  draw_bus_stop(pen)
  carve(pen, far_arm, :marble, 40.0, tilt: 0.4)
  carve(pen, skirt, :marble, 130.0)
  draw_folds(pen, -560.0, -912.0, 1.3)
  carve(pen, bodice, :marble, 100.0)
  draw_folds(pen, -400.0, -556.0, 1.0)
  pen.line("M -44 -226 Q 0 -270 66 -230 M -58 -280 Q 0 -320 68 -270 M -14 -182 Q 20 -222 70 -204")
  pen.limb("M -26 -394 Q 80 -424 184 -394", 12.0, :stone)
  carve(pen, crest, :tile, 50.0, tilt: -0.9)
  carve(pen, hair, :stone, 50.0, tilt: 1.2)
  draw_face(pen)
  carve(pen, near_arm, :marble, 44.0)
  draw_watch(pen)
}

fn draw_folds(pen: Pen, top: F64, hem: F64, flare: F64) {
  for i in -3..=3 {
    (from, to) = (82.0 + 28.0 * flare * F64(i), 78.0 + 38.0 * flare * F64(i))
    crease = "M {from} {top} Q {from - 10.0} {(top + hem) / 2.0} {to} {hem}"
    hatch(pen, "{crease} L {to + 20.0} {hem} Z", gap: 3.4, width: 1.1)
    pen.line(crease, width: 1.6)
  }
}

fn draw_face(pen: Pen) {
  carve(pen, face, :marble, 50.0)
  hatch(pen, "M 22 -120 Q 66 -108 80 -64 Q 84 -130 25 -144 Z", gap: 3.4)
  pen.line("M -44 -82 q 14 2 26 -6 M -46 -58 q 18 0 12 14 M -40 22 Q 0 38 40 16", width: 2.0)
  pen.line("M 22 -120 Q 66 -108 80 -64")
  for (x, y) in [(104.0, -46.0), (84.0, -30.0), (96.0, -10.0), (72.0, -4.0), (60.0, 20.0)] {
    pen.shape(circle(x, y, 15.0), :stone, outline: 1.6)
    pen.line("M {x - 9.0} {y} a 9 9 0 1 1 9 9 a 5 5 0 1 1 3 -9")
  }

  carve(pen, helmet, :verdigris, 80.0)
  pen.shape("M -30 72 Q -4 96 30 78 Q 0 62 -30 72 Z", :slate)
  pen.line("M -60 60 Q 30 62 76 40 Q 116 20 128 -20", width: 1.6)
}

fn draw_watch(pen: Pen) {
  pen.dashes("M -76 -270 C -130 -270 -130 -420 -84 -376", 3.0, 5.0, 3.0, :black)
  pen.shape(circle(-76.0, -306.0, 35.0), :stone, outline: 2.0)
  pen.shape(circle(-76.0, -306.0, 28.0), :white)
  pen.dashes(circle(-76.0, -306.0, 23.0), 0.1, 11.94, 3.0, :black)
  pen.line("M -86 -296 l 10 -10 17 8", width: 2.4)
}

// It used to be a spear.
fn draw_bus_stop(pen: Pen) {
  pen.limb("M 334 -912 V 90", 12.0, :stone)
  carve(pen, "M 334 80 Q 304 110 334 168 Q 364 110 334 80 Z", :verdigris, 16.0)
  pen.shape(circle(334.0, 0.0, 70.0), :tile, outline: 2.2)
  pen.shape(circle(334.0, 0.0, 58.0), :paper)
  pen.write("OMNIBUS", Point(334.0, 0.0), 21.0)
  pen.write("by request", Point(334.0, -24.0), 18.0, face: :italic)
}
