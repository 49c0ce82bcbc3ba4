// How her soundings look, on the water and on the maps: the tiles, their numbers, the flood marks
// and the lines of the known ways.
import browser
import ../rules/depth { Depth, Rise, in_meters, is_too_deep }
import ../rules/flood
import ../rules/footing
import ../rules/grid { Square, square_meters }
import ../rules/journey { Journey }
import ../rules/vector { Vector }
import ../rules/wader { Wader }
import ../rules/ways { Way }
import ./brush { Pen, at }
import ./camera { Camera }

// The side of the tile that marks a square, in meters.
pub const side = square_meters - 0.1

pub const flood_mark_color = "#ffd83d"
pub const way_color = "#12873c"

pub table Band | meaning: Str | color: Literal | ink: Literal {
  firm         | "Firm"       | "#cdeedd"      | "#17423c"
  slipping     | "Slipping"   | "#7ccbdc"      | "#0f3a4a"
  sliding      | "Sliding"    | "#2a6fb5"      | "#ffffff"
  too_deep     | "Too deep"   | "#9c1f33"      | "#ffe3df"
}

pub fn band_of(depth: Depth) -> Band {
  // A square is red just if she'd refuse it.
  claim (result == :too_deep) == (depth > 18)

  if is_too_deep(depth) { return :too_deep }
  match footing.slip(depth) {
    0 => :firm
    1..=29 => :slipping
    else => :sliding
  }
}

expect band_of(11) == :firm and band_of(12) == :slipping and band_of(15) == :slipping
expect band_of(16) == :sliding and band_of(18) == :sliding and band_of(19) == :too_deep

// Calls `draw` for each square that she has felt and that's under water with the river this high.
pub fn each_sounding(wader: Wader, rise: Rise, draw: fn(Square, Depth)) {
  for square, _ in wader.soundings {
    if wader.charted_depth_at(square, rise) is some(depth) and depth > 0 { draw(square, depth) }
  }
}

// A tile at this point is on a square that she has felt, and has the color of its depth.
pub spec fn is_true_tile(wader: Wader, rise: Rise, center: Vector, color: Str) -> Bool {
  any square: Square {
    identical(center, square.center())
      and wader.charted_depth_at(square, rise) is some(depth)
      and color == band_of(depth).color
  }
}

// A number at this point is in a square that she has felt, and is its depth.
pub spec fn is_true_number(wader: Wader, rise: Rise, center: Vector, text: Str) -> Bool {
  any square: Square {
    identical(center, square.center())
      and wader.charted_depth_at(square, rise) is some(depth)
      and text == in_meters(depth)
  }
}

pub fn draw_on_water(pen: Pen, journey: Journey, ways: [Way?], camera: Camera) {
  // The numbers on the water are those of today's river.
  claim before brush.label(_, text, center, _, _) {
    is_true_number(journey.wader, journey.wader.rise, center, text)
  }

  draw_depths(pen, journey.wader, camera)
  draw_flood_marks(pen, journey, 0.7, center => camera.sees(center, 1.0))
  if journey.has_started_home() { draw_ways_home(pen, journey.wader, ways) }
}

fn draw_depths(pen: Pen, wader: Wader, camera: Camera) {
  claim before brush.slab(_, center, _, _, color) { is_true_tile(wader, wader.rise, center, color) }

  each_sounding(wader, wader.rise, (square, depth) => {
    center = square.center()
    if not camera.sees(center, 1.0) { return }
    band = band_of(depth)
    pen.global_alpha = 0.72
    brush.slab(pen, center, side, side, band.color, corner: 0.28)
    pen.global_alpha = 1
    brush.label(pen, in_meters(depth), center, 0.48, band.ink)
  })
}

pub fn draw_flood_marks(pen: Pen, journey: Journey, size: F64, is_in_view: fn(Vector) -> Bool) {
  claim before draw_flood_mark(_, square, _) { flood.drowns(journey, square) }

  for square, _ in journey.wader.soundings {
    if is_in_view(square.center()) and flood.drowns(journey, square) {
      draw_flood_mark(pen, square, size)
    }
  }
}

// It takes one corner of the tile, which leaves the number and most of the color in view.
fn draw_flood_mark(pen: Pen, square: Square, size: F64) {
  corner = square.center() + at(side, -side) / 2.0
  brush.polygon(pen, [corner, corner - at(size, 0.0), corner + at(0.0, size)], flood_mark_color)
  pen.close_path()
  brush.stroke(pen, 0.07, "#2c2722")
}

// The line runs behind the numbers.
fn draw_ways_home(pen: Pen, wader: Wader, ways: [Way?]) {
  claim before brush.slab(_, center, _, _, color) { is_true_tile(wader, wader.rise, center, color) }

  draw_ways(pen, ways, 0.16)
  for entry in ways {
    way = entry else continue
    for square in way.squares {
      if wader.charted_depth(square) is some(depth) and depth > 0 {
        write_over(pen, square, depth, 0.48)
      }
    }
  }
}

// Writes a depth on a patch of its tile's color, so that no line runs through it.
pub fn write_over(pen: Pen, square: Square, depth: Depth, size: F64) {
  band = band_of(depth)
  brush.slab(pen, square.center(), 1.9 * size, 1.15 * size, band.color, corner: 0.5 * size)
  brush.label(pen, in_meters(depth), square.center(), size, band.ink)
}

// The pale edge sets a way apart from her tracks, whatever colors the player can see.
pub fn draw_ways(pen: Pen, ways: [Way?], width: F64) {
  // A line goes only from the middle of each of a way's squares to the middle of the next.
  claim before brush.line(_, points, _, _) {
    any entry in ways {
      entry is some(way)
        and points.size == way.squares.size
        and every i in 0..points.size { identical(points[i], way.squares[i].center()) }
    }
  }

  for entry in ways {
    way = entry else continue
    centers = way.squares.map(square => square.center())
    brush.line(pen, centers, 1.8 * width, "#ffffff")
    brush.line(pen, centers, width, way_color)
  }
}
