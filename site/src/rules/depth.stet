// Depths and heights are whole decimeters, so the "1.8" that a player reads is the very number that
// the rules compare.

// How far the bed lies under the water of the outward trip. Dry land is negative.
pub type Level = Int where -20 <= it <= 32

// How far the river stands above the water of the outward trip.
pub type Rise = Int where 0 <= it <= 6

pub type Depth = Int where 0 <= it <= 38

// The deepest water that she'll knowingly step into.
pub const wading_limit = 18

pub fn depth_over(level: Level, rise: Rise) -> Depth {
  claim result == if level + rise > 0 { level + rise } else { 0 }

  max(level + rise, 0)
}

pub fn is_too_deep(depth: Depth) -> Bool { depth > wading_limit }

pub fn in_meters(decimeters: Depth) -> Text { "{decimeters / 10}.{decimeters % 10}" }

expect in_meters(4) == "0.4" and in_meters(18) == "1.8" and in_meters(30) == "3.0"

test "every depth is written to a tenth of a meter" {
  depth = each(0..=38)
  expect in_meters(depth) == (F64(depth) / 10.0).to_fixed(1)
}
