import ../rules/vector { Vector }

// `center` is the point of the world in the middle of the screen, `scale` is in pixels to the
// meter, and `screen` is the screen's size in pixels.
pub data Camera { center: Vector, scale: F64, screen: Vector }

pub fn Camera.to_world(self, pixel: Vector) -> Vector { @center + (pixel - @screen / 2.0) / @scale }
pub fn Camera.to_pixel(self, point: Vector) -> Vector { (point - @center) * @scale + @screen / 2.0 }
pub fn Camera.top_left(self) -> Vector { @to_world(Vector {}) }
pub fn Camera.bottom_right(self) -> Vector { @to_world(@screen) }

pub fn Camera.sees(self, point: Vector, margin: F64) -> Bool {
  (point.x - @center.x).abs() < @screen.x / 2.0 / @scale + margin
    and (point.y - @center.y).abs() < @screen.y / 2.0 / @scale + margin
}

pub fn Camera.glide_toward(edit self, goal: Camera, seconds: F64) {
  share = 1.0 - (-3.0 * seconds).exp()
  @center = @center + (goal.center - @center) * share
  @scale += (goal.scale - @scale) * share
  @screen = goal.screen
}

// Calls `visit` with the column and row of each cell of a grid that's in view, or nearly.
pub fn Camera.each_cell(self, meters: F64, visit: fn(Int, Int)) {
  (low, high) = (@top_left() / meters, @bottom_right() / meters)
  for row in low.y.to_int_clamped() - 2..=high.y.to_int_clamped() + 1 {
    for column in low.x.to_int_clamped() - 2..=high.x.to_int_clamped() + 1 { visit(column, row) }
  }
}

test "a pixel is found in the world" {
  camera = Camera {
    center: Vector { x: 10.0, y: 5.0 },
    scale: 20.0,
    screen: Vector { x: 400.0, y: 200.0 },
  }

  expect camera.to_world(Vector { x: 300.0, y: 60.0 }) == Vector { x: 15.0, y: 3.0 }
  expect camera.sees(Vector { x: 20.5, y: 5.0 }, 1.0)
    and not camera.sees(Vector { x: 10.0, y: 11.5 }, 1.0)
}
