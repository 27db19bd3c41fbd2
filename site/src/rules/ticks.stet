// The rules move in fixed ticks, so that a tour goes the same way at any frame rate.
pub const ticks_per_second = 120
pub const tick_seconds: F64 = 1.0 / F64(ticks_per_second)

pub fn to_seconds(ticks: Int) -> F64 { F64(ticks) / F64(ticks_per_second) }
