// Showers come round like clockwork, and they and a spring are all that fills the tarn.

const cycle_ticks = 1300
const shower_start = 700
pub const shower_ticks = 240

// How many ticks ago the latest shower began. It's negative in the dry spell before the next.
pub fn into_shower(tick: Int) -> Int { tick % cycle_ticks - shower_start }

pub fn is_raining(tick: Int) -> Bool { 0 <= into_shower(tick) < shower_ticks }

// The hundredweights of water that reach the tarn in this tick.
pub fn inflow(tick: Int) -> Size {
  claim result <= 1

  interval = if is_raining(tick) { 2 } else { 20 }
  if tick % interval == 0 { 1 } else { 0 }
}

expect List.filled_by(cycle_ticks, tick => Int(inflow(tick))).sum() == 173
