// The rules move in fixed ticks, so that a tour goes the same way at any frame rate.
pub const ticks_per_second = 120
pub const tick_seconds: F64 = 1.0 / F64(ticks_per_second)

pub fn to_seconds(ticks: Int) -> F64 { F64(ticks) / F64(ticks_per_second) }

pub fn clock_text(ticks: Int) -> Text {
  seconds = ticks / ticks_per_second
  "{seconds / 60}:{(seconds % 60).zero_pad(2)}"
}

expect clock_text(65 * ticks_per_second + 119) == "1:05"
