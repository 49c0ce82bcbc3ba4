// The hidden bed. Each channel is a trough with three gravel ridges in it: a ford that can be waded
// both ways, a shortcut that the flood will drown, and a spur that leads nowhere.
import math { tau }
import random { Rng }
import ./depth { Level, wading_limit }
import ./grid { Square, max_columns, reach_meters, row_count }
import ./surface { Channel, Surface, beach_slope }
import ./vector { Vector }
import ./village { RiverNumber, Village }

// Slopes are in decimeters for each meter.
const shelf_slope = 4.5
const ridge_slope = 5.0

// No ridge runs closer than this to the bridge or the rapids.
const ridge_margin = 4.5

pub type Bed { levels: List<Level> }
  claim @levels.size == max_columns * row_count

pub fn Bed.of(level_at: fn(Square) -> Level) -> Bed {
  levels = List.filled_by(max_columns * row_count, index => {
    level_at(Square { column: index / row_count, row: index % row_count })
  })

  Bed { levels }
}

pub fn Bed.level(self, square: Square) -> Level { @levels[square.column * row_count + square.row] }

pub data River { surface: Surface, bed: Bed }

pub fn River.new(village: Village, number: RiverNumber) -> River {
  Layout { surface, crossings, phase } = Layout(village, number)
  ridges = crossings.flat_map(it => [it.ford, it.shortcut, it.spur])
  bed = Bed.of(square => level_at(square.center(), surface, ridges, phase))
  River { surface, bed }
}

// All that a river's number decides. There's a crossing for each channel.
type Layout { surface: Surface, crossings: List<Crossing>, phase: F64 }
type Crossing { ford: Ridge, shortcut: Ridge, spur: Ridge }

fn Layout.new(village: Village, number: RiverNumber) -> Layout {
  var rng = random.stream(number, Int(village))
  surface = Surface(village, edit rng)
  crossings = surface.channels.map(channel => ridges_across(channel, village, edit rng))
  Layout { surface, crossings, phase: rng.float() * tau }
}

type Ridge { path: List<Vector>, width: F64, crest: F64 }

fn Ridge.level_at(self, point: Vector) -> F64 {
  var nearest = F64.max_value()
  for i in 1..@path.size {
    nearest = min(nearest, point.distance_to_line(@path[i - 1], @path[i]))
  }

  @crest + ridge_slope * max(nearest - @width / 2.0, 0.0)
}

fn ridges_across(channel: Channel, village: Village, edit rng: Rng) -> Crossing {
  start = ridge_margin + rng.float() * (reach_meters - 2.0 * ridge_margin)

  // The ford has a dogleg, and the other ridges keep to the half of the reach that it began
  // outside.
  away = if start < reach_meters / 2.0 { 1.0 } else { -1.0 }
  dogleg = away * (3.5 + 3.0 * rng.float())
  far_side = start + away * reach_meters / 2.0
  ford = path_across(channel, [start, start, start + dogleg, start + dogleg * rng.float()])
  shortcut = path_across(channel, [far_side, far_side, far_side - 2.0 * rng.float(), far_side])
  spur = path_across(channel, [start + away * 10.0; 4])[..2].list()
  Crossing {
    ford: Ridge { path: ford, width: village.ford_width, crest: F64(wading_limit - village.rise) },
    shortcut: Ridge { path: shortcut, width: 2.8, crest: F64(wading_limit) },
    spur: Ridge { path: spur, width: 3.0, crest: 11.0 },
  }
}

// A path from shore to shore, which turns at evenly spaced points that are this far downstream.
fn path_across(channel: Channel, downstream: [F64]) -> List<Vector> {
  List.filled_by(downstream.size, i => {
    y = downstream[i].clamp(ridge_margin, reach_meters - ridge_margin)
    (left, right) = (channel.left_shore(y), channel.right_shore(y))
    Vector { x: left + (right - left) * F64(i) / F64(downstream.size - 1), y }
  })
}

fn level_at(point: Vector, surface: Surface, ridges: [Ridge], phase: F64) -> Level {
  offshore = surface.offshore(point)
  if offshore <= 0.0 {
    return (offshore * beach_slope).round().to_int_clamped(-20, 0)
  }

  // Bumps only ever raise a ridge, so a ford is nowhere deeper than its crest.
  bumps = 0.5 + 0.5 * (point.x * 0.7 + phase).sin() * (point.y * 0.55 + point.x * 0.2 - phase).cos()
  var level = min(offshore * shelf_slope, 22.0 + 7.0 * bumps)
  for ridge in ridges { level = min(level, ridge.level_at(point) - 2.0 * bumps) }
  level.round().to_int_clamped(0, 32)
}
