// The Great Disapproving Head, with the origin at its eye.
import ../hatching { carve, hatch }
import ../pen { Pen }

const body = "M 10 -340 C 8 -400 -40 -420 -62 -470 C -84 -520 -88 -560 -86 -580 L 290 -580 "
  + "C 292 -470 250 -410 214 -370 L 210 -280 Z"

const arm = "M 240 -420 C 268 -480 262 -550 220 -562 L -20 -564 Q -66 -546 -22 -522 "
  + "L 150 -514 Q 180 -500 168 -430 Q 200 -390 240 -420 Z"

const face = "M -34 112 Q -50 84 -74 64 Q -82 46 -70 38 L -46 30 C -50 -30 -84 -96 -116 -136 "
  + "Q -126 -166 -96 -168 L -50 -176 Q -46 -196 -56 -206 L -84 -222 Q -90 -234 -68 -240 "
  + "Q -88 -252 -76 -262 L -48 -276 C -54 -310 -86 -334 -74 -362 Q -60 -384 -6 -378 "
  + "C 90 -364 180 -340 216 -296 Q 232 -100 200 112 Z"

const ear = "M 150 20 Q 176 44 188 10 L 192 -196 Q 174 -232 154 -198 Q 160 -90 144 -30 Z"
const topknot = "M -46 104 Q 84 84 212 104 Q 226 136 204 160 Q 84 176 -36 160 Q -58 136 -46 104 Z"

// These are under the brow, beside the nose, under it, under the lip, and under the chin.
const shadows: List<Text> = [
  "M -70 38 Q 20 62 104 30 Q 96 -24 30 -40 Q -24 -40 -46 30 Z",
  "M -34 -22 Q -20 -90 14 -128 L -16 -122 Q -40 -80 -34 -22 Z",
  "M -96 -168 Q -30 -158 12 -168 Q 0 -192 -50 -194 Z",
  "M -76 -262 Q -20 -256 30 -284 Q -10 -296 -54 -298 Z",
  "M 2 -378 Q 150 -356 212 -300 L 214 -360 Q 110 -424 -34 -426 Z",
]

pub fn draw_head(pen: Pen) {
  carve(pen, body, :stone, 150.0)
  carve(pen, arm, :stone, 40.0, tilt: 0.6)
  pen.line("M -36 -536 h 86 M -40 -546 h 94 M -34 -555 h 84", width: 1.6)
  carve(pen, face, :stone, 165.0)
  for shadow in shadows {
    pen.inside("{face} {body}", () => hatch(pen, shadow, gap: 3.6, width: 1.2))
  }

  hatch(pen, "M 96 -60 Q 40 -150 66 -300 Q 120 -230 96 -60 Z", gap: 4.5, width: 0.7)
  carve(pen, ear, :stone, 22.0)
  pen.line("M 160 4 q 14 14 16 -8 q -2 -30 -12 -44 M 173 -110 v -80", width: 2.4)
  pen.line("M -70 38 Q 20 62 104 30 M -50 -176 C 30 -184 26 -116 -22 -122", width: 2.4)
  pen.line("M -68 -240 Q -6 -228 38 -272 M -74 -158 q 30 18 56 -2", width: 4.0)
  pen.line("M 70 96 l -8 -18 10 -10 -4 -16 M 30 -372 l 10 -22 -8 -12 12 -18", width: 1.3)
  carve(pen, topknot, :tile, 120.0)
}
