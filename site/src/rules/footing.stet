// How the water lifts her, and what the current then does to her. Speeds are in meters a second.
import ./depth { Depth, is_too_deep }
import ./vector { Vector }

const floating_depth = 26
const fastest_walk = 2.6

// With at least this share of her weight on her feet, she holds in any current.
const firm_weight = 80

// Facing straight into the current, she feels this share of the push that she'd feel broadside.
const head_on_share = 0.4

// A slide this fast takes her across a square in a few seconds.
pub const worrying_slide = 0.25

pub type Percent = Int where 0 <= it <= 100

// Her legs displace little water and her belly a lot, so the lift grows with the depth's square.
pub fn weight_on_feet(depth: Depth) -> Percent {
  max(100 - 100 * depth * depth / (floating_depth * floating_depth), 0)
}

// How much of the current's push her feet fail to hold.
pub fn slip(depth: Depth) -> Percent {
  claim (result == 0) == (depth <= 11)
  claim if is_too_deep(depth) { result > 50 }

  (2 * (firm_weight - weight_on_feet(depth))).clamp(0, 100)
}

pub proof fn deeper_water_never_helps(shallow: Depth, deep: Depth) {
  require shallow <= deep
  claim weight_on_feet(deep) <= weight_on_feet(shallow)
  claim slip(deep) >= slip(shallow)
}

pub fn walking_speed(depth: Depth) -> F64 {
  claim 0.6 <= result <= 2.61

  fastest_walk * (0.25 + 0.75 * F64(weight_on_feet(depth)) / 100.0)
}

// The current is in centimeters a second.
pub fn sliding_speed(depth: Depth, current: F64, heading: F64) -> F64 {
  proved require 0.0 <= current <= 200.0
  claim 0.0 <= result <= 2.01
  claim if depth <= 11 { result == 0.0 }

  facing_upstream = max(-Vector.toward(heading).y, 0.0)
  exposure = 1.0 - (1.0 - head_on_share) * facing_upstream
  current / 100.0 * exposure * F64(slip(depth)) / 100.0
}

expect weight_on_feet(0) == 100 and weight_on_feet(13) == 75 and weight_on_feet(30) == 0
expect sliding_speed(11, 200.0, 0.0) == 0.0
expect sliding_speed(13, 200.0, 0.0).is_near(0.2, 0.001)
expect sliding_speed(26, 200.0, 0.0).is_near(2.0, 0.001)
expect sliding_speed(26, 200.0, (-30.0).to_radians()).is_near(1.4, 0.001)
