// The elephant from the side, with the water against her load. The pen measures in meters, with y
// going up from the bed, so each box is drawn at the height that the rules give it.
import browser
import ../rules/depth { Depth, in_meters }
import ../rules/journey { Journey }
import ../rules/load { BallotBox, Lashing }
import ../rules/vector { Vector }
import ./brush { Pen, at, blend }
import ./effects { Effects }
import ./elephant { cloth, freckle, gold, hide, hide_dark, hide_light }

const size = Vector { x: 280.0, y: 190.0 }
const pixels_per_meter = 46.0
const bed_pixel = 176.0

pub fn draw(pen: Pen, journey: Journey, effects: Effects, time: F64) {
  brush.fit(pen, size, 2.0)
  brush.slab(pen, size / 2.0, size.x, size.y, "#dcebe6")
  pen.translate(size.x * 0.47, bed_pixel)
  pen.scale(pixels_per_meter, -pixels_per_meter)
  draw_legs(pen, effects.gait, -0.2, hide_dark)
  draw_legs(pen, effects.gait + 1.2, 0.1, hide)
  draw_body(pen, time)
  draw_mahout(pen)
  draw_head(pen, journey.trunk.lowered, journey.trunk.tip(0.0).x, time)
  draw_rack(pen, journey.boxes(), journey.lashing)
  draw_water(pen, effects.waterline, time)
  brush.slab(pen, at(0.0, -0.25), 7.0, 0.5, "#6b5236")
  draw_ruler(pen, load.height_of(1, journey.lashing))
}

fn draw_legs(pen: Pen, gait: F64, offset: F64, color: Str) {
  for (hip, swing) in [(0.45, (gait * 2.6).sin()), (-1.1, -(gait * 2.6).sin())] {
    foot = at(hip + offset + 0.22 * swing, 0.14)
    brush.line(pen, [at(hip + offset, 1.5), foot], 0.5, color)
    for toe in 0..3 {
      brush.disc(pen, foot + at(0.12 * F64(toe) - 0.08, -0.1), 0.05, "#e9e0cf")
    }
  }
}

fn draw_body(pen: Pen, time: F64) {
  tail = at(-1.85 + 0.08 * (time * 1.9).sin(), 1.0)
  brush.curve(pen, at(-1.5, 2.0), at(-1.85, 1.8), tail, 0.07, hide_dark)
  brush.oval(pen, tail, 0.06, 0.14, "#37353c")
  brush.oval(pen, at(-0.35, 1.78), 1.35, 0.88, hide)
  brush.slab(pen, at(-0.45, 2.08), 1.6, 1.2, gold, corner: 0.22)
  brush.slab(pen, at(-0.45, 2.11), 1.46, 1.14, cloth, corner: 0.18)
}

fn draw_mahout(pen: Pen) {
  brush.line(pen, [at(0.62, 2.6), at(0.64, 3.0)], 0.28, "#2e7d8c")
  brush.line(pen, [at(0.68, 2.98), at(0.95, 2.8)], 0.09, "#8a5a3a")
  brush.disc(pen, at(0.68, 3.25), 0.13, "#8a5a3a")
  brush.oval(pen, at(0.66, 3.36), 0.16, 0.09, "#fff8ea")
}

// `reach` is how far ahead of her the tip of her trunk is.
fn draw_head(pen: Pen, lowered: F64, reach: F64, time: F64) {
  draw_trunk(pen, lowered, reach)
  brush.oval(pen, at(1.15, 2.12), 0.58, 0.64, hide)
  brush.disc(pen, at(1.25, 2.5), 0.32, hide)
  brush.polygon(pen, [at(1.2, 2.83), at(1.52, 2.72), at(1.68, 2.3)], cloth)
  brush.disc(pen, at(1.5, 2.6), 0.05, gold)
  brush.disc(pen, at(1.4, 2.2), 0.055, "#1f1d22")
  brush.curve(pen, at(1.22, 1.78), at(1.35, 1.66), at(1.52, 1.72), 0.04, hide_dark)
  ear = 0.36 + 0.04 * (time * 2.3).sin()
  brush.oval(pen, at(0.78, 2.02), ear + 0.03, 0.55, hide_dark, tilt: 0.15)
  brush.oval(pen, at(0.78, 2.02), ear, 0.52, freckle, tilt: 0.15)
  brush.oval(pen, at(0.83, 2.09), ear - 0.02, 0.47, hide_light, tilt: 0.15)
}

fn draw_trunk(pen: Pen, lowered: F64, reach: F64) {
  root = at(1.5, 2.05)
  pull = at(blend(2.55, 2.1, lowered), blend(1.5, 1.7, lowered))
  tip = at(blend(2.45, 1.2 + 0.35 * reach, lowered), blend(3.15, 0.08, lowered))
  brush.taper(pen, root, pull, tip, 0.46, 0.15, hide)
  brush.disc(pen, tip, 0.08, freckle)
}

fn draw_rack(pen: Pen, boxes: [BallotBox], lashing: Lashing) {
  lift = F64(lashing.lift) / 10.0
  for x in [-1.02, 0.12] {
    brush.line(pen, [at(x, 1.8 + lift), at(x, 3.2 + lift)], 0.05, "#5b3d1e")
  }

  for box in boxes {
    bottom = F64(load.height_of(box.number, lashing)) / 10.0
    center = at(if box.number % 2 == 1 { -0.73 } else { -0.17 }, bottom + 0.2)
    (tin, ink) = elephant.box_colors(box)
    brush.slab(pen, center, 0.56, 0.42, "#39302b", corner: 0.05)
    brush.slab(pen, center, 0.5, 0.36, tin, corner: 0.03)
    upright_label(pen, "{box.number}", center, 0.3, ink)
  }
}

fn draw_water(pen: Pen, depth: F64, time: F64) {
  if depth < 0.03 { return }
  top = List.filled_by(29, i => at(F64(i) / 4.0 - 3.5, depth + 0.02 * (F64(i) + time * 4.0).sin()))
  brush.polygon(pen, top + [at(3.5, 0.0), at(-3.5, 0.0)], "rgb(160 116 58 / 0.66)")
  brush.line(pen, top, 0.04, "#fff6dc")
}

fn draw_ruler(pen: Pen, lowest_box: Depth) {
  limit = F64(lowest_box) / 10.0
  pen.set_line_dash([0.1, 0.12])
  brush.line(pen, [at(-2.0, limit), at(3.3, limit)], 0.03, "#9c1f33")
  pen.set_line_dash([])
  upright_label(pen, "{in_meters(lowest_box)} m", at(-2.42, limit), 0.24, "#9c1f33")
  for meters in [1, 3] {
    upright_label(pen, "{meters} m", at(-2.42, F64(meters)), 0.22, "#4d4437")
  }
}

fn upright_label(pen: Pen, text: Str, center: Vector, height: F64, color: Str) {
  brush.placed(pen, center, 0.0, () => {
    pen.scale(1, -1)
    brush.label(pen, text, Vector {}, height, color)
  })
}
