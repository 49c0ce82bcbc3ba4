// The mahout's map. It has the shores, which anyone can see, and the squares that she has felt.
import browser
import ../rules/depth { Rise }
import ../rules/grid { reach_meters }
import ../rules/journey { Journey }
import ../rules/surface { Surface, flooded_meters }
import ../rules/vector { Vector }
import ../rules/ways { Way }
import ./brush { Pen, at }
import ./elephant
import ./soundings { side }
import ./water

// This much of each bank is left off.
const margin_meters = 6.0

const paper = "#f3e7c9"

pub fn meters_across(surface: Surface) -> F64 { surface.width() - 2.0 * margin_meters }

// Where a point of the world is on the map, from 0 to 1 each way.
pub fn place_of(surface: Surface, point: Vector) -> Vector {
  at((point.x - margin_meters) / meters_across(surface), point.y / reach_meters)
}

pub fn draw(pen: Pen, journey: Journey, ways: [Way?], pixels_across: F64) {
  claim before brush.slab(_, center, _, _, color) {
    color == paper or soundings.is_true_tile(journey.wader, journey.wader.rise, center, color)
  }

  draw_at(pen, journey, ways, journey.wader.rise, pixels_across, 1.0)
  soundings.draw_flood_marks(pen, journey, 0.95, _ => true)
  draw_marker(pen, journey.wader.position, journey.heading, 1.0)
}

// The chart is the same map with its depths written in, and with the river at any height.
pub fn draw_chart(pen: Pen, journey: Journey, ways: [Way?], rise: Rise, pixels_across: F64) {
  claim before brush.slab(_, center, _, _, color) {
    color == paper or soundings.is_true_tile(journey.wader, rise, center, color)
  }

  claim before brush.label(_, text, center, _, _) {
    soundings.is_true_number(journey.wader, rise, center, text)
  }

  draw_at(pen, journey, ways, rise, pixels_across, 0.5)
  draw_marker(pen, journey.wader.position, journey.heading, 0.5)

  // The depths and the marks go on top, so that neither she nor a line hides one.
  soundings.each_sounding(journey.wader, rise, (square, depth) => {
    soundings.write_over(pen, square, depth, 0.52)
  })

  soundings.draw_flood_marks(pen, journey, 0.7, _ => true)
}

// `weight` scales the lines, which need to be heavier on a small map.
fn draw_at(pen: Pen, journey: Journey, ways: [Way?], rise: Rise, pixels_across: F64, weight: F64) {
  size = at(meters_across(journey.surface), reach_meters)
  brush.fit(pen, size, pixels_across / size.x)
  brush.slab(pen, size / 2.0, size.x, size.y, paper)
  pen.translate(-margin_meters, 0)
  for channel in journey.surface.channels {
    brush.polygon(pen, water.outline(channel, flooded_meters(rise), -1.0, size.y), "#dcc69a")
    brush.stroke(pen, 0.18 * weight, "#8d7449")
  }

  soundings.each_sounding(journey.wader, rise, (square, depth) => {
    brush.slab(pen, square.center(), side, side, soundings.band_of(depth).color, corner: 0.2)
  })

  soundings.draw_ways(pen, ways, 0.42 * weight)
  pen.set_line_dash([0.1 * weight, 0.8 * weight])
  draw_track(pen, journey.track_out, "#2c2722", weight)
  pen.set_line_dash([])
  draw_track(pen, journey.track_home, "#e0691f", weight)
}

// The track is broken where the rapids took her.
fn draw_track(pen: Pen, track: [Vector], color: Str, weight: F64) {
  pen.begin_path()
  for i, point in track {
    if i > 0 and (point - track[i - 1]).length() < 3.0 {
      pen.line_to(point.x, point.y)
    } else {
      pen.move_to(point.x, point.y)
    }
  }

  brush.stroke(pen, 0.36 * weight, color)
}

fn draw_marker(pen: Pen, position: Vector, heading: F64, weight: F64) {
  brush.placed(pen, position, heading, () => {
    brush.polygon(pen, [at(1.7, 0.0), at(-1.2, 1.2), at(-0.5, 0.0), at(-1.2, -1.2)], elephant.gold)
    pen.close_path()
    brush.stroke(pen, 0.25 * weight, "#2c2722")
  })
}
