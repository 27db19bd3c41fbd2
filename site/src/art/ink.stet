// Every color that the pen can use. Yellow isn't one of them, and only yellow.stet can ask for it.
pub table Ink | r: Int | g: Int | b: Int {
  black       | 38     | 34     | 44
  gray        | 128    | 126    | 134
  paper       | 247    | 243    | 238
  white       | 255    | 255    | 255
  sky         | 226    | 234    | 237
  haze        | 172    | 186    | 198
  plaster     | 238    | 229    | 225
  tile        | 216    | 184    | 177
  stone       | 221    | 216    | 213
  verdigris   | 184    | 210    | 205
  marble      | 238    | 236    | 240
  leather     | 150    | 98     | 80
  scarlet     | 196    | 52     | 48
  rose        | 220    | 142    | 148
  plum        | 126    | 78     | 120
  navy        | 40     | 72     | 132
  blue        | 120    | 156    | 196
  green       | 66     | 128    | 110
  slate       | 84     | 90     | 108
  fair        | 246    | 212    | 198
  tan         | 214    | 164    | 142
  brown       | 160    | 112    | 94
  sunburn     | 240    | 152    | 140
}

// A yellow has far more green than blue. No ink has, and so no blend of inks can have.
claim every ink: Ink { ink.g - ink.b <= 24 }

pub fn Ink.css(self) -> Text { "rgb({@r} {@g} {@b})" }
