// The Cat of Nine Dynasties, with the origin at the eye that's nearer to the tower.
import ../../rules/point { Point }
import ../hatching { carve, hatch }
import ../pen { Pen, circle }

pub const far_eye = Point(112.0, 0.0)

const far_leg = "M -30 -330 C -40 -480 -26 -600 -34 -700 Q -92 -706 -88 -748 L 60 -748 60 -330 Z"

const body = "M -6 -80 C -20 -170 -72 -240 -56 -330 C -30 -460 90 -560 120 -748 L 340 -748 "
  + "C 450 -640 400 -460 290 -330 C 210 -240 176 -170 164 -60 Z"

const near_leg = "M 22 -330 C 20 -480 50 -600 42 -698 Q -18 -702 -14 -748 L 108 -748 "
  + "C 104 -620 140 -500 170 -370 C 180 -260 30 -240 22 -330 Z"

const haunch = "M 226 -700 C 140 -620 190 -486 290 -490 C 410 -500 430 -680 350 -748 "
  + "L 140 -748 Q 136 -698 226 -700 Z"

const tail = "M 370 -744 C 520 -750 520 -620 478 -540 C 450 -480 470 -440 506 -440 "
  + "Q 526 -420 502 -406 C 430 -404 408 -480 442 -552 C 476 -630 470 -706 380 -704 Z"

const face = "M 50 92 C -20 92 -66 50 -70 -10 C -76 -70 -20 -112 16 -124 Q 46 -146 78 -124 "
  + "C 130 -114 192 -70 186 -6 C 182 56 130 92 50 92 Z"

const ears: List<Text> = [
  "M -62 26 C -84 80 -78 130 -64 166 C -24 146 4 116 18 84 Z",
  "M 92 84 C 110 120 140 148 182 166 C 198 120 200 76 180 26 Z",
]

const collar = "M -18 -128 Q 70 -196 172 -112 L 190 -176 Q 70 -276 -42 -190 Z"

pub fn draw_cat(pen: Pen) {
  carve(pen, tail, :verdigris, 22.0)
  carve(pen, far_leg, :verdigris, 80.0)
  carve(pen, body, :verdigris, 150.0, tilt: -0.5)
  carve(pen, haunch, :verdigris, 100.0)
  carve(pen, near_leg, :verdigris, 50.0)
  carve(pen, collar, :tile, 60.0, tilt: 1.4)
  pen.dashes("M -22 -164 Q 70 -234 178 -148", 0.1, 22.0, 15.0, :black)
  pen.dashes("M -22 -164 Q 70 -234 178 -148", 0.1, 22.0, 12.0, :marble)
  for ear in ears { carve(pen, ear, :verdigris, 26.0) }
  hatch(
    pen,
    "M -54 56 Q -64 100 -56 138 Q -24 116 -10 86 Z M 122 86 Q 140 120 172 138 Q 182 96 170 56 Z",
    gap: 3.0,
    width: 1.4,
  )
  carve(pen, face, :verdigris, 70.0)
  draw_muzzle(pen)
  pen.limb(circle(200.0, 50.0, 17.0), 4.0, :stone)
}

fn draw_muzzle(pen: Pen) {
  hatch(pen, "M 74 4 Q 62 -24 66 -52 L 84 -46 Z", gap: 3.2)
  pen.shape("M 26 -52 Q 46 -44 68 -52 Q 60 -70 46 -76 Q 32 -68 26 -52 Z", :slate, outline: 2.0)
  pen.line(
    "M 46 -76 v -12 q -16 -20 -42 -2 M 46 -88 q 18 -20 46 -2 M 34 -4 q 4 -24 -8 -48",
    width: 2.4,
  )
  pen.line("M 52 86 v -44 M 30 84 l 6 -32 M 74 84 l -6 -32", width: 3.0)
  for droop in [-14.0, 4.0, 22.0] {
    pen.line("M 8 {-68.0 - droop / 4.0} q -60 {10.0 - droop / 2.0} -116 {-droop * 1.5}")
    pen.line("M 88 {-68.0 - droop / 4.0} q 70 {10.0 - droop / 2.0} 136 {-droop * 1.5}")
  }
}
