// The river. Its color and its ripples follow the shores alone, and say nothing about the bed.
import browser
import ../rules/grid { reach_meters }
import ../rules/surface { Channel, Surface }
import ../rules/vector { Vector }
import ./brush { Pen, at, blend, scatter }
import ./camera { Camera }

// What floats by repeats after this many meters.
const drift_period = 44.0

// `flood` is how many meters of beach the river covers.
pub fn draw(pen: Pen, surface: Surface, flood: F64, camera: Camera, time: F64) {
  for channel in surface.channels {
    if not camera.sees(at(channel.middle, camera.center.y), 17.0) { continue }
    (top, bottom) = (camera.top_left().y - 1.0, camera.bottom_right().y + 1.0)
    lapping = flood + 0.08 * (time * 1.3).sin()
    brush.polygon(pen, outline(channel, flood + 0.7, top, bottom), "#bfa274")
    brush.trace_path(pen, outline(channel, lapping, top, bottom))
    pen.fill_style = mud(pen, channel, flood)
    pen.fill()
    brush.stroke(pen, 0.13, "rgb(255 246 220 / 0.55)")

    // Each channel has a head start of its own, so that no two look alike.
    flow = time * F64(surface.village.current) / 100.0 + 7.0 * channel.middle
    draw_silt(pen, channel, camera, flow)
    draw_ripples(pen, channel, camera, flow)
    draw_hyacinths(pen, channel, camera, flow, if flood > 0.0 { 12 } else { 5 })
    if bottom > reach_meters { draw_rapids(pen, channel, time) }
  }
}

// A channel's shape from `top` to `bottom`, widened on each side.
pub fn outline(channel: Channel, widening: F64, top: F64, bottom: F64) -> List<Vector> {
  stations = List.filled_by((bottom - top).to_int_clamped(0, 500) + 3, i => top.floor() + F64(i))
  stations.map(y => at(channel.left_shore(y) - widening, y))
    + stations.reversed().map(y => at(channel.right_shore(y) + widening, y))
}

fn mud(pen: Pen, channel: Channel, flood: F64) -> CanvasGradient {
  (edge, middle) = if flood > 0.0 { ("#ad8350", "#7d5630") } else { ("#bd9a62", "#94703e") }
  gradient = pen.create_linear_gradient(channel.middle - 13.0, 0, channel.middle + 13.0, 0)
  gradient.add_color_stop(0, edge)
  gradient.add_color_stop(0.35, middle)
  gradient.add_color_stop(0.65, middle)
  gradient.add_color_stop(1, edge)
  gradient
}

// `lane` goes from 0 at the left shore to 1 at the right.
fn in_lane(channel: Channel, lane: F64, y: F64) -> Vector {
  at(blend(channel.left_shore(y), channel.right_shore(y), lane), y)
}

// Calls `draw` with the lane and the distance downstream of each copy of a floating thing in view.
fn each_afloat(camera: Camera, id: Int, flow: F64, margin: F64, draw: fn(F64, F64)) {
  lane = blend(margin, 1.0 - margin, scatter(id, 1))
  pace = (0.4 + 2.2 * min(lane, 1.0 - lane)).clamp(0.4, 1.0)
  top = camera.top_left().y - 5.0
  var y = top + (scatter(id, 2) * drift_period + flow * pace - top).floor_mod(drift_period)
  while y < camera.bottom_right().y + 5.0 {
    draw(lane, y)
    y += drift_period
  }
}

fn draw_silt(pen: Pen, channel: Channel, camera: Camera, flow: F64) {
  for id in 0..44 {
    color = if id % 2 == 0 { "rgb(226 192 132 / 0.075)" } else { "rgb(70 42 16 / 0.05)" }
    length = 2.5 + 2.5 * scatter(id, 3)
    each_afloat(camera, id, flow, 0.1, (lane, y) => {
      (from, to) = (in_lane(channel, lane, y - length), in_lane(channel, lane, y + length))
      brush.oval(
        pen,
        in_lane(channel, lane, y),
        length,
        length * 0.24,
        color,
        tilt: (to - from).angle(),
      )
    })
  }
}

fn draw_ripples(pen: Pen, channel: Channel, camera: Camera, flow: F64) {
  for id in 100..250 {
    glint = (flow * 0.9 + F64(id)).sin()
    if glint < -0.5 { continue }
    color = if id % 3 == 0 { "#5c3c1c" } else { "#fff0cc" }
    length = 0.6 + 1.7 * scatter(id, 3)
    pen.global_alpha = 0.2 * (glint + 0.5)
    each_afloat(camera, id, flow, 0.02, (lane, y) => {
      pull = in_lane(channel, lane, y + length / 2.0) + at(0.16 * (flow + F64(id)).cos(), 0.0)
      brush.curve(
        pen,
        in_lane(channel, lane, y),
        pull,
        in_lane(channel, lane, y + length),
        0.06,
        color,
      )
    })
  }

  pen.global_alpha = 1
}

fn draw_hyacinths(pen: Pen, channel: Channel, camera: Camera, flow: F64, count: Int) {
  for id in 300..300 + count {
    each_afloat(camera, id, flow, 0.08, (lane, y) => {
      center = in_lane(channel, lane, y)
      for leaf in 0..5 {
        angle = F64(leaf) * 1.26 + flow * 0.2 + F64(id)
        color = if leaf % 2 == 0 { "#5f9440" } else { "#477a36" }
        brush.oval(pen, center + Vector.toward(angle) * 0.22, 0.22, 0.14, color, tilt: angle)
      }

      brush.disc(pen, center, 0.09, "#cfaee8")
    })
  }
}

fn draw_rapids(pen: Pen, channel: Channel, time: F64) {
  for id in 0..130 {
    age = (time * 0.7 + scatter(id, 5)).floor_mod(1.0)
    top = in_lane(channel, scatter(id, 6), reach_meters + 4.0 * scatter(id, 7) + 2.5 * age)
    brush.line(
      pen,
      [top, top + at(0.0, 0.9)],
      0.3 * (1.0 - age) + 0.05,
      "rgb(255 248 230 / {0.7 * (1.0 - age)})",
    )
  }

  for id in 0..13 {
    center = in_lane(channel, F64(id) / 12.0, reach_meters + 1.6 + 3.4 * scatter(id, 8))
    draw_rock(pen, center, 0.45 + 0.5 * scatter(id, 9), id)
  }
}

fn draw_rock(pen: Pen, center: Vector, size: F64, id: Int) {
  corners =
    List.filled_by(6, i => Vector.toward(F64(i + id)) * (size * (0.7 + 0.5 * scatter(id, i))))
  wake = [at(-size, 0.0), at(size, 0.0), at(0.0, size * 3.2)]
  brush.polygon(pen, wake.map(point => center + point), "rgb(255 248 230 / 0.35)")
  brush.polygon(pen, corners.map(corner => center + corner), "#5d564c")
  brush.polygon(pen, corners[..4].map(corner => center + corner * 0.8), "#7d7568")
}
