// The banks and the sandbars, and what grows on them.
import browser
import ../rules/grid { reach_meters }
import ../rules/surface { Surface }
import ../rules/vector { Vector }
import ./bridge
import ./brush { Pen, at, scatter }
import ./camera { Camera }
import ./water

const beach_meters = 3.6

pub fn draw_ground(pen: Pen, surface: Surface, camera: Camera) {
  brush.slab(
    pen,
    camera.center,
    camera.screen.x / camera.scale,
    camera.screen.y / camera.scale,
    "#7ea24c",
  )
  camera.each_cell(5.0, (column, row) => {
    color = if (column + row) % 2 == 0 {
      "rgb(190 205 100 / 0.16)"
    } else {
      "rgb(50 105 55 / 0.12)"
    }

    brush.oval(pen, spot_in(column, row, 5.0), 3.6, 2.2, color, tilt: 3.0 * scatter(column, row))
  })

  (top, bottom) = (camera.top_left().y - 1.0, camera.bottom_right().y + 1.0)
  for channel in surface.channels {
    brush.polygon(pen, water.outline(channel, beach_meters + 0.6, top, bottom), "#b3b56c")
  }

  for channel in surface.channels {
    brush.polygon(pen, water.outline(channel, beach_meters, top, bottom), "#e2cc9a")
  }

  camera.each_cell(1.9, (column, row) => {
    spot = spot_in(column, row, 1.9)
    inland = -surface.offshore(spot)
    if inland > beach_meters {
      draw_tuft(pen, spot, scatter(row, column + 7))
    } else if inland > 0.0 {
      draw_pebbles(pen, spot, scatter(row, column + 7))
    }
  })
}

fn spot_in(column: Int, row: Int, meters: F64) -> Vector {
  at(F64(column) + scatter(column, row), F64(row) + scatter(row + 31, column)) * meters
}

fn draw_tuft(pen: Pen, root: Vector, luck: F64) {
  blades = [at(-0.2, -0.26), at(0.0, 0.0), at(0.02, -0.38), at(0.04, 0.0), at(0.24, -0.24)]
  brush.line(
    pen,
    blades.map(blade => root + blade),
    0.055,
    if luck < 0.5 { "#5c8539" } else { "#a5c067" },
  )
  if luck > 0.86 { brush.disc(pen, root + at(0.02, -0.4), 0.08, "#fff3c4") }
}

fn draw_pebbles(pen: Pen, spot: Vector, luck: F64) {
  brush.oval(pen, spot, 0.08 + 0.12 * luck, 0.06 + 0.08 * luck, "#b9a47e", tilt: 6.0 * luck)
  brush.disc(pen, spot + Vector.toward(20.0 * luck) * 0.45, 0.06, "#f4e6c0")
}

// Trees stand only where she never walks.
pub fn draw_trees(pen: Pen, surface: Surface, camera: Camera, time: F64) {
  camera.each_cell(3.7, (column, row) => {
    spot = spot_in(column, row, 3.7)
    is_beside_reach = spot.y < -7.5 or spot.y > reach_meters + 2.5
    is_inland = spot.x < -1.5 or spot.x > surface.width() + 8.0
    is_on_road = (spot.y - bridge.road_y).abs() < 3.5
    if (is_beside_reach or is_inland) and not is_on_road and surface.offshore(spot) < -5.2 {
      draw_tree(pen, spot, scatter(row, column + 3), time)
    }
  })
}

fn draw_tree(pen: Pen, trunk: Vector, luck: F64, time: F64) {
  size = 1.5 + 0.9 * luck
  crown = trunk + at(0.06 * (time + 9.0 * luck).sin(), 0.0)
  (dark, light) = if luck > 0.93 {
    ("#b8452c", "#e0693a")
  } else if luck > 0.5 {
    ("#2f6238", "#467f42")
  } else {
    ("#3d7239", "#5d964a")
  }

  brush.disc(pen, trunk + at(0.5, 0.7), size * 1.05, "rgb(20 45 25 / 0.25)")
  for lobe in 0..5 {
    brush.disc(
      pen,
      crown + Vector.toward(F64(lobe) * 1.26 + 9.0 * luck) * (size * 0.5),
      size * 0.6,
      dark,
    )
  }

  for lobe in 0..3 {
    offset = Vector.toward(F64(lobe) * 2.1 + 5.0 * luck) * (size * 0.33) - at(0.2, 0.25)
    brush.disc(pen, crown + offset, size * 0.42, light)
  }
}
