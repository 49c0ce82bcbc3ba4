// The election camp on the home bank, and the village on the far one. Both stand back from where
// she can walk.
import browser
import ../rules/grid { reach_meters }
import ../rules/journey { Journey }
import ../rules/surface { landing_meters }
import ../rules/vector { Vector }
import ./brush { Pen, at, scatter }
import ./camera { Camera }

const shadow = "rgb(25 40 20 / 0.28)"
const festive: List<Text> = ["#e0693a", "#f2b937", "#fff8ea", "#2e7d8c", "#c2416b", "#6a55a8"]

pub fn draw(pen: Pen, journey: Journey, camera: Camera, time: F64) {
  far_side = journey.surface.width()
  if camera.sees(at(3.0, camera.center.y), 10.0) {
    draw_camp(pen, journey.stage == :home, time)
    draw_bunting(pen, landing_meters - 6.5, time)
  }

  if camera.sees(at(far_side, camera.center.y), 12.0) {
    brush.placed(pen, at(far_side, 0.0), 0.0, () => {
      draw_village(pen, journey.stage == :at_village, time)
      draw_bunting(pen, 5.5 - landing_meters, time)
    })
  }
}

fn draw_camp(pen: Pen, is_cheering: Bool, time: F64) {
  brush.oval(pen, at(3.5, 16.0), 4.0, 9.5, "rgb(200 170 110 / 0.55)")
  brush.placed(pen, at(2.2, 21.0), 0.1, () => draw_roof(pen, 3.6, 4.2, "#f6efdc", "#d5cbb0"))
  brush.placed(pen, at(2.2, 10.5), 1.25, () => draw_jeep(pen))
  for id in 0..4 {
    draw_person(pen, at(4.0 - scatter(id, 2), 14.2 + 1.2 * F64(id)), id, is_cheering, time)
  }
}

fn draw_jeep(pen: Pen) {
  brush.slab(pen, at(0.3, -0.1), 3.9, 2.0, shadow, corner: 0.4)
  for wheel in [at(-1.1, 0.0), at(1.1, 0.0)] {
    brush.slab(pen, wheel, 0.8, 2.05, "#2c2722", corner: 0.15)
  }

  brush.slab(pen, Vector {}, 3.7, 1.75, "#eef0ea", corner: 0.3)
  brush.slab(pen, at(0.5, 0.0), 0.5, 1.5, "#4a6c7c", corner: 0.1)
  brush.slab(pen, at(-0.65, 0.0), 2.1, 1.55, "#6f7a4e", corner: 0.2)
}

// The village's frame has x = 0 at the far side of the world.
fn draw_village(pen: Pen, is_cheering: Bool, time: F64) {
  brush.slab(
    pen,
    at(-0.5, reach_meters / 2.0),
    14.0,
    reach_meters,
    "rgb(200 170 110 / 0.6)",
    corner: 5.0,
  )
  for id in 0..7 {
    spot = at(if id % 2 == 0 { -0.8 } else { 3.6 }, 3.5 + 4.4 * F64(id))
    brush.placed(pen, spot, 0.4 * scatter(id, 3) - 0.2, () => {
      if id == 4 {
        draw_roof(pen, 4.2, 5.6, "#5fa0b0", "#427f90")
      } else {
        draw_roof(pen, 3.4, 4.2, "#d9b566", "#b08a42")
      }
    })
  }

  // The voters are queuing already.
  for id in 0..26 {
    spot = at(-4.4 + 0.9 * scatter(id, 5), 2.5 + 1.1 * F64(id))
    draw_person(pen, spot, id, is_cheering, time)
  }
}

fn draw_roof(pen: Pen, width: F64, length: F64, sunny: Str, shaded: Str) {
  (x, y, ridge) = (width / 2.0, length / 2.0, (length - width) / 2.0 + 0.4)
  brush.slab(pen, at(0.35, 0.45), width, length, shadow, corner: 0.2)
  brush.slab(pen, Vector {}, width, length, sunny, corner: 0.1)
  brush.polygon(pen, [at(x, -y), at(x, y), at(-x, y), at(0.0, ridge), at(0.0, -ridge)], shaded)
  brush.line(
    pen,
    [at(-x, -y), at(0.0, -ridge), at(0.0, ridge), at(x, y)],
    0.07,
    "rgb(70 45 15 / 0.4)",
  )
}

fn draw_person(pen: Pen, spot: Vector, id: Int, is_cheering: Bool, time: F64) {
  wave = if is_cheering { 0.12 * (time * 11.0 + F64(id)).sin() } else { 0.0 }
  brush.placed(pen, spot, scatter(id, 9) - 0.5 + 0.15 * (time + F64(id)).sin(), () => {
    brush.oval(pen, at(0.12, 0.16), 0.3, 0.4, shadow)
    if is_cheering {
      brush.line(pen, [at(wave, -0.62), Vector {}, at(-wave, 0.62)], 0.13, "#8a5a3a")
    }

    brush.oval(pen, Vector {}, 0.23 + wave / 3.0, 0.38, festive[id * 5 % festive.size])
    brush.disc(pen, Vector {}, 0.17, "#2c2018")
  })
}

fn draw_bunting(pen: Pen, x: F64, time: F64) {
  brush.line(pen, [at(x, 2.0), at(x, reach_meters - 2.0)], 0.04, "#4e3822")
  for flag in 0..41 {
    y = 2.2 + 0.7 * F64(flag)
    tip = at(x + 0.55, y + 0.25 + 0.1 * (time * 3.0 + F64(flag)).sin())
    brush.polygon(pen, [at(x, y), tip, at(x, y + 0.5)], festive[flag % festive.size])
  }
}
