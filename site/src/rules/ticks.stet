// The game moves in equal ticks, so the same strokes have the same effect on every screen.
pub const ticks_a_second = 30
pub const tick_seconds = 1.0 / F64(ticks_a_second)

pub fn seconds(ticks: Int) -> F64 { F64(ticks) / F64(ticks_a_second) }
