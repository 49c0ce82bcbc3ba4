// The mahout's map. It has the shores, which anyone can see, and the squares that she has felt.
import browser
import ../rules/grid { reach_meters }
import ../rules/journey { Journey }
import ../rules/surface { Surface, flooded_meters }
import ../rules/vector { Vector }
import ../rules/ways { Way }
import ./brush { Pen, at }
import ./elephant
import ./soundings { side }
import ./water

// This much of each bank is left off.
const margin_meters = 6.0

const paper = "#f3e7c9"

pub fn meters_across(surface: Surface) -> F64 { surface.width() - 2.0 * margin_meters }

pub fn draw(pen: Pen, journey: Journey, ways: [Way?], pixels_across: F64) {
  claim before brush.slab(_, center, _, _, color) {
    color == paper or soundings.is_true_tile(journey.wader, center, color)
  }

  size = at(meters_across(journey.surface), reach_meters)
  brush.fit(pen, size, pixels_across / size.x)
  brush.slab(pen, size / 2.0, size.x, size.y, paper)
  pen.translate(-margin_meters, 0)
  for channel in journey.surface.channels {
    brush.polygon(
      pen,
      water.outline(channel, flooded_meters(journey.wader.rise), -1.0, size.y),
      "#dcc69a",
    )
    brush.stroke(pen, 0.18, "#8d7449")
  }

  soundings.each_sounding(journey.wader, (square, depth) => {
    brush.slab(pen, square.center(), side, side, soundings.band_of(depth).color, corner: 0.2)
  })

  soundings.draw_flood_marks(pen, journey)
  soundings.draw_ways(pen, ways, 0.42)
  pen.set_line_dash([0.1, 0.8])
  draw_track(pen, journey.track_out, "#2c2722")
  pen.set_line_dash([])
  draw_track(pen, journey.track_home, "#e0691f")
  draw_marker(pen, journey.wader.position, journey.heading)
}

// The track is broken where the rapids took her.
fn draw_track(pen: Pen, track: [Vector], color: Str) {
  pen.begin_path()
  for i, point in track {
    if i > 0 and (point - track[i - 1]).length() < 3.0 {
      pen.line_to(point.x, point.y)
    } else {
      pen.move_to(point.x, point.y)
    }
  }

  brush.stroke(pen, 0.36, color)
}

fn draw_marker(pen: Pen, position: Vector, heading: F64) {
  brush.placed(pen, position, heading, () => {
    brush.polygon(pen, [at(1.7, 0.0), at(-1.2, 1.2), at(-0.5, 0.0), at(-1.2, -1.2)], elephant.gold)
    pen.close_path()
    brush.stroke(pen, 0.25, "#2c2722")
  })
}
