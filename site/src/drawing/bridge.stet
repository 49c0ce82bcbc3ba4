// The road, and what's left of its bridge, along the top of the reach.
import browser
import ../rules/surface { Channel, Surface }
import ../rules/vector { Vector }
import ./brush { Pen, at, scatter }
import ./camera { Camera }

pub const road_y = -3.2
const deck_width = 3.0
const plank_meters = 0.5

pub fn draw_road(pen: Pen, camera: Camera) {
  width = camera.screen.x / camera.scale
  brush.slab(pen, at(camera.center.x, road_y), width, deck_width + 0.4, "#c39d68")
  for rut in [-0.7, 0.7] {
    brush.slab(pen, at(camera.center.x, road_y + rut), width, 0.3, "#ad8755")
  }
}

pub fn draw(pen: Pen, surface: Surface, camera: Camera) {
  for channel in surface.channels {
    if camera.sees(at(channel.middle, road_y), 18.0) { draw_wreck(pen, channel) }
  }
}

fn draw_wreck(pen: Pen, channel: Channel) {
  (left, right) = (channel.left_shore(road_y), channel.right_shore(road_y))
  middle = (left + right) / 2.0
  for x in [middle - 2.0, middle + 3.5] {
    for side in [-1.2, 1.2] {
      brush.oval(pen, at(x, road_y + side + 0.4), 0.42, 0.8, "rgb(255 246 220 / 0.45)")
      brush.disc(pen, at(x, road_y + side), 0.3, "#4e3822")
    }
  }

  // A fallen span has lodged against the piles.
  brush.placed(pen, at(middle - 1.6, road_y - 2.6), 0.4, () => {
    pen.global_alpha = 0.55
    draw_deck(pen, 9)
  })

  brush.placed(pen, at(left - 3.5, road_y), 0.0, () => draw_deck(pen, 18))
  brush.placed(pen, at(right + 3.5, road_y), 0.0, () => {
    pen.scale(-1, 1)
    draw_deck(pen, 15)
  })
}

// A deck that runs along x, and whose last few planks hang loose.
fn draw_deck(pen: Pen, planks: Int) {
  length = F64(planks) * plank_meters
  brush.slab(pen, at(length / 2.0, 0.5), length, deck_width, "rgb(40 22 8 / 0.28)")
  for beam in [-1.0, 1.0] {
    brush.line(pen, [at(0.0, beam), at(length + 0.7 + 0.4 * beam, beam)], 0.25, "#4e3822")
  }

  for plank in 0..planks {
    looseness = if plank >= planks - 3 { 0.5 } else { 0.03 }
    skew = looseness * (scatter(plank, planks) - 0.5)
    color = if scatter(plank, 4) < 0.5 { "#9a7248" } else { "#876039" }
    brush.placed(pen, at(F64(plank) * plank_meters, skew), skew, () => {
      brush.slab(pen, Vector {}, plank_meters - 0.06, deck_width, color)
    })
  }

  for rail in [-1.4, 1.4] {
    brush.line(pen, [at(0.0, rail), at(length - 2.2, rail)], 0.14, "#e9dfc6")
  }
}
