// How the time between two frames is cut into ticks.

// Time passes in ticks no longer than this, in which she and her trunk move far less than a square.
pub const longest_tick = 0.02

// A hidden tab gets no frames, so a longer gap than this counts as this many milliseconds.
const longest_frame = 100.0

pub type Frame { pub readonly ticks: Int, pub readonly tick_seconds: F64 }
  claim 1 <= @ticks <= 10 and 0.0 <= @tick_seconds <= longest_tick

pub fn Frame.new(milliseconds: F64) -> Frame {
  // The game keeps real time, but a stall never costs the player more than a tenth of a second.
  claim if 0.0 <= milliseconds <= 100.0 { (result.seconds() - milliseconds / 1000.0).abs() < 1e-9 }
  claim if milliseconds > 100.0 { (result.seconds() - 0.1).abs() < 1e-9 }

  seconds = min(milliseconds.max_ignoring_nan(0.0), longest_frame) / 1000.0
  ticks = (seconds / longest_tick).ceil().to_int_clamped(1, 10)

  // The division could round to just over the limit.
  Frame { ticks, tick_seconds: min(seconds / F64(ticks), longest_tick) }
}

pub fn Frame.seconds(self) -> F64 { F64(@ticks) * @tick_seconds }

expect Frame(16.0).ticks == 1 and Frame(50.0).ticks == 3 and Frame(100000.0).ticks == 5
expect Frame(each(0.0, -5.0, F64.nan())).seconds() == 0.0
