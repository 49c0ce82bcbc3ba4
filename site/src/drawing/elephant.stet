// The elephant from above. In her own frame she faces along x, with her forefeet at the origin.
import browser
import ../rules/journey { Journey }
import ../rules/load { BallotBox }
import ../rules/vector { Vector }
import ./brush { Pen, at, blend }
import ./effects { Effects, balk_seconds }

pub const hide = "#7c7a82"
pub const hide_light = "#93919a"
pub const hide_dark = "#5e5c66"
pub const freckle = "#c9a09a"
pub const cloth = "#b8432a"
pub const gold = "#f2b937"

const sides = [-1.0, 1.0]

// From her tail to her curled trunk, she's within `girth` of a line `spine` long. So is the square
// that she stands in.
const spine = 2.3
const girth = 1.65
pub const length = spine + 2.0 * girth

// The middle of a box that holds her and her square, and how far it reaches each way.
pub fn bounds(journey: Journey) -> (Vector, Vector) {
  ahead = Vector.toward(journey.heading)
  reach = at(ahead.x.abs(), ahead.y.abs()) * (spine / 2.0) + at(girth, girth)
  (journey.wader.position - ahead * 0.55, reach)
}

pub fn draw(pen: Pen, journey: Journey, effects: Effects, time: F64) {
  (position, heading, depth) = (journey.wader.position, journey.heading, effects.waterline)
  middle = position - Vector.toward(heading) * 0.6
  brush.oval(pen, middle + at(0.2, 0.35), 2.0, 1.15, "rgb(30 20 10 / 0.25)", tilt: heading)
  if depth > 0.15 { draw_wash(pen, middle, heading, min(depth, 1.0), time) }
  shake = if effects.balk is some(balk) {
    0.3 * (balk.age * 16.0).sin() * (balk_seconds - balk.age)
  } else {
    0.0
  }

  brush.placed(pen, position, heading, () => {
    draw_legs(pen, effects.gait, depth)
    draw_body(pen, depth, time)
    draw_trunk(pen, journey, time)
    brush.placed(pen, at(0.2, 0.0), shake, () => draw_head(pen, time))
    brush.placed(pen, at(-1.0, 0.0), 0.035 * (effects.gait * 2.6).sin(), () => {
      draw_load(pen, journey.boxes(), heading)
    })

    draw_mahout(pen)
  })
}

// The water that piles against her, and trails away downstream.
fn draw_wash(pen: Pen, middle: Vector, heading: F64, strength: F64, time: F64) {
  for wave in 0..4 {
    age = (time * 0.45 + F64(wave) / 4.0).floor_mod(1.0)
    pen.begin_path()
    pen.ellipse(middle.x, middle.y + 2.2 * age * age, 1.9 + age, 1.15 + age, heading, 0, 7)
    brush.stroke(pen, 0.14 - 0.09 * age, "rgb(255 246 220 / {0.55 * strength * (1.0 - age)})")
  }
}

fn draw_legs(pen: Pen, gait: F64, depth: F64) {
  pen.global_alpha = (1.0 - depth / 0.7).clamp(0.0, 1.0)
  for side in sides {
    swing = 0.35 * side * (gait * 2.6).sin()
    brush.oval(pen, at(swing - 0.1, 0.68 * side), 0.36, 0.3, hide_dark)
    brush.oval(pen, at(-1.75 - swing, 0.7 * side), 0.36, 0.3, hide_dark)
  }

  pen.global_alpha = 1
}

// Once the water is over her belly, less and less of her shows.
fn draw_body(pen: Pen, depth: F64, time: F64) {
  showing = 1.0 - 0.3 * ((depth - 1.5) / 1.2).clamp(0.0, 1.0)
  tail = at(-3.0, 0.3 * (time * 1.9).sin())
  brush.curve(pen, at(-2.0, 0.0), at(-2.7, 0.0), tail, 0.09, hide_dark)
  brush.oval(pen, tail, 0.17, 0.09, "#37353c")
  brush.oval(pen, at(-0.95, 0.0), 1.55 * showing, 1.0 * showing, hide_dark)
  brush.oval(pen, at(-0.95, 0.0), 1.46 * showing, 0.9 * showing, hide)
}

// The trunk ends at the very point that the rules are sounding.
fn draw_trunk(pen: Pen, journey: Journey, time: F64) {
  lowered = journey.trunk.lowered
  root = at(1.05, 0.0)
  tip = journey.trunk.tip(0.0) + at(0.3, 0.22 * (time * 1.4).sin()) * (1.0 - lowered)
  pull = at(blend(root.x, tip.length(), 0.65), -0.12 * tip.y)
  brush.taper(pen, root, pull, tip, 0.53, 0.24, hide_dark)
  brush.taper(pen, root, pull, tip, 0.46, 0.17, hide)
  brush.disc(pen, tip, 0.1, freckle)
  if journey.trunk.is_on_bed() { brush.ring(pen, tip, 0.26, 0.06, "rgb(255 246 220 / 0.8)") }
}

fn draw_head(pen: Pen, time: F64) {
  for side in sides {
    flap = side * (2.05 + 0.22 * (time * 2.3).sin())
    brush.placed(pen, at(0.35, 0.42 * side), flap, () => {
      brush.oval(pen, at(0.42, 0.0), 0.56, 0.36, hide_dark)
      brush.oval(pen, at(0.45, 0.0), 0.48, 0.29, freckle)
      brush.oval(pen, at(0.36, 0.0), 0.46, 0.29, hide)
    })
  }

  brush.oval(pen, at(0.45, 0.0), 0.66, 0.6, hide_dark)
  brush.oval(pen, at(0.45, 0.0), 0.61, 0.55, hide)
  for side in sides {
    brush.oval(pen, at(0.42, 0.22 * side), 0.34, 0.25, hide_light)
    brush.oval(pen, at(0.8, 0.4 * side), 0.07, 0.045, "#1f1d22", tilt: -0.7 * side)
  }

  brush.polygon(pen, [at(0.45, -0.26), at(1.08, 0.0), at(0.45, 0.26)], cloth)
  brush.disc(pen, at(0.66, 0.0), 0.08, gold)
}

// The odd boxes ride on her left and the even ones on her right, with the highest in front.
fn draw_load(pen: Pen, boxes: [BallotBox], heading: F64) {
  brush.slab(pen, at(0.0, 0.0), 1.95, 1.8, gold, corner: 0.25)
  brush.slab(pen, at(0.0, 0.0), 1.8, 1.64, cloth, corner: 0.2)
  for index, box in boxes {
    center = at(F64(index / 2 - 1) * 0.58, if index % 2 == 0 { -0.36 } else { 0.36 })
    (tin, ink) = box_colors(box)
    brush.slab(pen, center, 0.56, 0.66, "#39302b", corner: 0.07)
    brush.slab(pen, center, 0.49, 0.59, tin, corner: 0.05)
    brush.placed(
      pen,
      center,
      -heading,
      () => brush.label(pen, "{box.number}", Vector {}, 0.42, ink),
    )
  }
}

// The colors of a box and of its number.
pub fn box_colors(box: BallotBox) -> (Str, Str) {
  if box.condition == :dry { ("#fbf3dd", "#2c2722") } else { ("#3d566b", "#cfe3f0") }
}

fn draw_mahout(pen: Pen) {
  for side in sides {
    brush.line(pen, [at(0.15, 0.2 * side), at(0.4, 0.42 * side)], 0.14, "#8a5a3a")
  }

  brush.oval(pen, at(0.16, 0.0), 0.17, 0.33, "#2e7d8c")
  brush.disc(pen, at(0.22, 0.0), 0.17, "#fff8ea")
  brush.ring(pen, at(0.22, 0.0), 0.1, 0.045, cloth)
}
