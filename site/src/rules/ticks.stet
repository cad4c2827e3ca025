// The world moves on in ticks of equal length.
pub const ticks_per_second = 60
pub const tick_seconds = 1.0 / F64(ticks_per_second)
