// Pictures that a test can't get by itself. drivers/darkroom.py provides them, under `--scripts`.
pub port Darkroom {
  // The PNG that `tab.screenshot(name)` has just saved.
  screenshot(name: Str) -> List<u8>
}
