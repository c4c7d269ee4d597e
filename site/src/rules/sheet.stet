// The measures of the sheet of graph paper on which everything happens.

pub const width = 1280.0
pub const height = 720.0

// The spikes of the binding reach down to here.
pub const spike_tips = 74.0

pub const units_per_meter = 50.0
pub const gravity = 640.0

// Time passes in fixed ticks, so that the same throws always have the same result. There are three
// to a usual frame, which keeps slow motion smooth.
pub const ticks_per_second = 180
pub const tick_seconds = 1.0 / F64(ticks_per_second)
