// Pictures that a test can't get by itself. drivers/darkroom.py provides them, under `--scripts`.

// It's centered on the pixel at x and y. Its font, spacing and room are then enlarged by `scale`.
pub data Line {
  text: Text,
  font: Text,
  color: Text,
  spacing: F64,
  room: F64,
  x: F64,
  y: F64,
  scale: F64,
}

pub port Darkroom {
  // The PNG that `tab.screenshot(name)` has just saved.
  screenshot(name: Str) -> List<u8>

  // A PNG of these lines on plain paper, as Chromium sets them without the page.
  typeset(width: Int, height: Int, lines: [Line]) -> List<u8>
}
