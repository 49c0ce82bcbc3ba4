// All that can be seen of a river from its bank, which is its shores and its current. The pictures
// are drawn from this, so they can't give the bed away.
import math { tau }
import random { Rng }
import ./depth { Rise }
import ./vector { Vector, held_between }
import ./village { Village }

const bank_meters = 17.0
const channel_meters = 22.0
const sandbar_meters = 9.0

// A crossing ends this far from the side of the world, where the ground is dry in any flood.
pub const landing_meters = 11.0

// The land climbs this many decimeters for each meter from the water.
pub const beach_slope = 2.5

pub data Channel { middle: F64, bend: F64, left_ripple: F64, right_ripple: F64 }

fn Channel.center_at(self, y: F64) -> F64 { @middle + 1.6 * (y * 0.13 + @bend).sin() }

pub fn Channel.left_shore(self, y: F64) -> F64 {
  @center_at(y) - channel_meters / 2.0 + 0.7 * (y * 0.33 + @left_ripple).sin()
}

pub fn Channel.right_shore(self, y: F64) -> F64 {
  @center_at(y) + channel_meters / 2.0 + 0.7 * (y * 0.29 + @right_ripple).sin()
}

pub type Surface { pub readonly village: Village, pub readonly channels: List<Channel> }
  claim @channels.size == @village.channels

pub fn Surface.new(village: Village, edit rng: Rng) -> Surface {
  var channels = List<Channel>()
  for index in 0..village.channels {
    channels.push(Channel {
      middle: bank_meters + channel_meters / 2.0 + F64(index) * (channel_meters + sandbar_meters),
      bend: rng.float() * tau,
      left_ripple: rng.float() * tau,
      right_ripple: rng.float() * tau,
    })
  }

  Surface { village, channels }
}

pub fn Surface.width(self) -> F64 {
  claim 56.0 <= result <= 118.0

  2.0 * bank_meters + F64(@channels.size) * (channel_meters + sandbar_meters) - sandbar_meters
}

// How many meters a point is from the nearest shore at low water. It's negative on land.
pub fn Surface.offshore(self, point: Vector) -> F64 {
  var farthest = -bank_meters
  for channel in @channels {
    inside = min(point.x - channel.left_shore(point.y), channel.right_shore(point.y) - point.x)
    farthest = max(farthest, inside)
  }

  farthest
}

// How many channels lie between the home bank and a point on land.
pub fn Surface.channels_before(self, point: Vector) -> Int {
  @channels.count(channel => channel.middle < point.x)
}

// The current in centimeters a second, which slackens toward the shores.
pub fn Surface.current_at(self, point: Vector) -> F64 {
  claim 0.0 <= result <= 200.0

  F64(@village.current) * held_between(0.4 + 0.1 * @offshore(point), 0.4, 1.0)
}

// How many meters of beach a risen river covers.
pub fn flooded_meters(rise: Rise) -> F64 { F64(rise) / beach_slope }
