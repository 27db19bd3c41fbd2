// Reads a PNG, of the two kinds that Chromium writes.
import gzip
import test_tabs { TestColor }

pub type Picture {
  pub readonly width: Int,
  pub readonly height: Int,
  channels: Int,
  bytes: List<u8>,
}

pub fn Picture.new(png: [u8]) -> Picture {
  var at = 8, packed = List<u8>()
  while at < png.size {
    size = number_at(png, at)
    if png[at + 4..at + 8] == "IDAT".bytes { packed.extend(png[at + 8..at + 8 + size]) }
    at += size + 12
  }

  channels = match png[24..29] {
    [8, 2, 0, 0, 0] => 3
    [8, 6, 0, 0, 0] => 4
    else => panic("can't read this kind of PNG")
  }

  (width, height) = (number_at(png, 16), number_at(png, 20))
  bytes = unfiltered(gzip.decompress(packed, format: :zlib), width * channels, channels)
  Picture { width, height, channels, bytes }
}

pub fn Picture.color_at(self, x: Int, y: Int) -> TestColor {
  require 0 <= x < @width and 0 <= y < @height

  at = (y * @width + x) * @channels
  a = if @channels == 4 { Int(@bytes[at + 3]) } else { 255 }
  TestColor { r: @bytes[at], g: @bytes[at + 1], b: @bytes[at + 2], a }
}

// It has more green over blue than any blend of inks has, even after rounding. A pale blend is
// mostly paper, so it has less still.
pub fn is_yellowish(color: TestColor) -> Bool {
  color.g - color.b > if color.g >= 230 { 12 } else { 28 }
}

expect is_yellowish(TestColor { r: 254, g: 243, b: 215, a: 255 })

pub fn Picture.yellow_pixels(self) -> List<(Int, Int)> {
  var found = List<(Int, Int)>()
  for y in 0..@height {
    for x in 0..@width {
      if is_yellowish(@color_at(x, y)) { found.push((x, y)) }
    }
  }

  found
}

fn number_at(png: [u8], at: Int) -> Int { Int(png.be32(at) else panic("the PNG is cut short")) }

// Each row begins by saying how its bytes are to be guessed from those to their left and above.
fn unfiltered(rows: [u8], row_size: Int, channels: Int) -> List<u8> {
  var bytes = List<u8>()
  for y in 0..rows.size / (row_size + 1) {
    start = y * (row_size + 1)
    for x in 0..row_size {
      at = y * row_size + x
      left = if x >= channels { Int(bytes[at - channels]) } else { 0 }
      above = if y > 0 { Int(bytes[at - row_size]) } else { 0 }
      corner = if x >= channels and y > 0 { Int(bytes[at - row_size - channels]) } else { 0 }
      bytes.push(rows[start + 1 + x] +% u8(guess(rows[start], left, above, corner)))
    }
  }

  bytes
}

table guess(filter: u8, left: Int, above: Int, corner: Int) -> Int {
  0 | _ | _ | _ => 0
  1 | _ | _ | _ => left
  2 | _ | _ | _ => above
  3 | _ | _ | _ => (left + above) / 2
  _ | _ | _ | _ => nearest_to(left + above - corner, left, above, corner)
}

fn nearest_to(target: Int, first: Int, second: Int, third: Int) -> Int {
  best = if (first - target).abs() <= (second - target).abs() { first } else { second }
  if (best - target).abs() <= (third - target).abs() { best } else { third }
}

expect unfiltered([1, 10, 5, 2, 1, 1, 3, 0, 0, 4, 255, 7, 0, 3, 4], 2, 1)
  == [10, 15, 11, 16, 5, 10, 4, 17, 3, 4]
