import math { tau }
import ./vector { Vector }

const seconds_to_lower = 0.25
const seconds_per_sweep = 1.7
const widest_angle = 1.1

// How far the tip is from her shoulders, in meters.
const nearest_reach = 1.7
pub const farthest_reach = 4.1

// `lowered` goes from 0, curled up in the air, to 1, on the bed. `swing` counts sweeps.
pub type Trunk { pub readonly lowered: F64 = 0.0, swing: F64 = 0.0 }

pub fn Trunk.new() -> Trunk { Trunk {} }

pub fn Trunk.is_on_bed(self) -> Bool { @lowered >= 1.0 }

// Her trunk as it is a moment later.
pub fn Trunk.after(self, seconds: F64, is_sweeping: Bool) -> Trunk {
  change = seconds / seconds_to_lower
  lowered = (if is_sweeping { @lowered + change } else { @lowered - change }).clamp(0.0, 1.0)
  var trunk = Trunk { lowered, swing: @swing }
  if trunk.is_on_bed() { trunk.swing += seconds / seconds_per_sweep }
  if lowered == 0.0 { trunk.swing = 0.0 }
  trunk
}

// Where the tip is from her shoulders. It goes across at full stretch, and comes back close in.
pub fn Trunk.tip(self, heading: F64) -> Vector {
  turn = @swing * tau
  stretch = @lowered * (0.5 + 0.5 * turn.cos())
  reach = nearest_reach + (farthest_reach - nearest_reach) * stretch
  Vector.toward(heading + @lowered * widest_angle * turn.sin()) * reach
}

test "the tip sweeps both sides, and stays ahead of her and within reach" {
  var trunk = Trunk(), sideways = List<F64>()
  for _ in 0..200 {
    trunk = trunk.after(0.02, true)
    tip = trunk.tip(0.0)
    expect tip.x > 0.0 and tip.length() <= farthest_reach + 0.001
    sideways.push(tip.y)
  }

  expect sideways.any(y => y > 2.5) and sideways.any(y => y < -2.5)
}

// The picture turns `tip(0.0)` by her heading, and the rules sound `tip(heading)`.
test "the tip turns with her" (ticks: u8, degrees: i16) {
  var trunk = Trunk()
  for _ in 0..ticks { trunk = trunk.after(0.02, true) }
  (ahead, heading) = (trunk.tip(0.0), F64(degrees).to_radians())
  turned = Vector.toward(heading) * ahead.x + Vector.toward(heading + tau / 4.0) * ahead.y
  expect (trunk.tip(heading) - turned).length() < 0.001
}

test "it takes a quarter of a second to reach the bed, and leaves it as soon as it's lifted" {
  var trunk = Trunk()
  for _ in 0..12 { trunk = trunk.after(0.02, true) }
  expect not trunk.is_on_bed()
  trunk = trunk.after(0.02, true)
  expect trunk.is_on_bed() and not trunk.after(0.001, false).is_on_bed()
}
