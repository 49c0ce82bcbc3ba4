// The light, which fails as the daylight runs out, and the rain on the way home.
import browser
import ../rules/journey { Journey }
import ./brush { Pen, at, scatter }
import ./camera { Camera }

pub fn draw(pen: Pen, journey: Journey, camera: Camera, time: F64) {
  day_gone = journey.seconds / F64(journey.surface.village.daylight)
  if journey.has_started_home() {
    tint(pen, camera, "rgb(45 65 90 / 0.16)")
    draw_rain(pen, camera, time)
  }

  sunset = (1.0 - (day_gone - 0.8).abs() / 0.3).clamp(0.0, 1.0)
  if sunset > 0.0 { tint(pen, camera, "rgb(255 120 40 / {0.16 * sunset})") }
  darkness = ((day_gone - 0.75) / 0.25).clamp(0.0, 1.0)
  if darkness > 0.0 { draw_night(pen, journey, camera, darkness) }
}

fn tint(pen: Pen, camera: Camera, color: Str) {
  pen.fill_style = color
  cover(pen, camera)
}

fn cover(pen: Pen, camera: Camera) {
  (corner, size) = (camera.top_left(), camera.screen / camera.scale)
  pen.fill_rect(corner.x, corner.y, size.x, size.y)
}

// Each drop falls for the first part of its time, and then spreads as a ring.
fn draw_rain(pen: Pen, camera: Camera, time: F64) {
  camera.each_cell(2.6, (column, row) => {
    clock = time * 1.3 + scatter(column, row)
    (drop, age) = (clock.to_int_clamped(), clock.floor_mod(1.0))
    spot =
      at(F64(column) + scatter(column + drop, row), F64(row) + scatter(row, column - drop)) * 2.6
    if age < 0.3 {
      head = spot - at(2.0, 8.0) * (0.3 - age)
      brush.line(pen, [head - at(0.15, 0.6), head], 0.03, "rgb(235 245 255 / 0.5)")
    } else {
      brush.ring(pen, spot, 0.5 * (age - 0.25), 0.03, "rgb(235 245 255 / {0.5 * (1.0 - age)})")
    }
  })
}

// The mahout's lantern keeps what's near her readable.
fn draw_night(pen: Pen, journey: Journey, camera: Camera, darkness: F64) {
  lantern = journey.wader.position
  glow = pen.create_radial_gradient(lantern.x, lantern.y, 1.0, lantern.x, lantern.y, 11.0)
  glow.add_color_stop(0, "rgb(255 200 110 / {0.12 * darkness})")
  glow.add_color_stop(0.45, "rgb(40 28 50 / {0.25 * darkness})")
  glow.add_color_stop(1, "rgb(10 14 48 / {0.72 * darkness})")
  pen.fill_style = glow
  cover(pen, camera)
}
