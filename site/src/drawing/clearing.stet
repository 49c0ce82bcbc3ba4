// The part of the screen that the instruments leave clear, and how the camera keeps her in it.
import ../rules/journey { Journey }
import ../rules/vector { Vector }
import ./brush { at }
import ./camera { Camera }
import ./elephant

// With fewer pixels to the meter than this, the depths on the water couldn't be read.
const least_scale = 20.0

// An instrument or a button at the foot of the screen.
pub data Panel { left: F64, right: F64, top: F64 }

// `top` is where the header ends. It's all in pixels.
pub data Clearing { top: F64, panels: List<Panel> }

// Moves the camera, and draws it back, no more than it takes to show all of her.
pub fn Clearing.keep_her_in(self, edit camera: Camera, journey: Journey) {
  // She keeps to the middle of a very wide screen, where the panels in its corners don't matter.
  screen = camera.screen
  width = min(screen.x, 1.5 * screen.y)
  (left, right) = ((screen.x - width) / 2.0, (screen.x + width) / 2.0)
  height = @floor_between(left, right, screen) - @top
  camera.scale = min(camera.scale, max(min(width, height) / elephant.length, least_scale))

  (middle, reach) = elephant.bounds(journey)
  (pixel, margin) = (camera.to_pixel(middle), reach * camera.scale)
  x = max(min(pixel.x, right - margin.x), left + margin.x)
  bottom = @floor_between(x - margin.x, x + margin.x, screen)
  y = max(min(pixel.y, bottom - margin.y), @top + margin.y)
  camera.center = camera.center + (pixel - at(x, y)) / camera.scale
}

// The floor slopes away on each side of a panel, so that the view doesn't jump as she passes one.
fn Clearing.floor_between(self, left: F64, right: F64, screen: Vector) -> F64 {
  floors = @panels.map(panel => panel.top + max(max(panel.left - right, left - panel.right), 0.0))
  min(floors.min() else screen.y, screen.y)
}
