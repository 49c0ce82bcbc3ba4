// The main picture, seen from above.
import browser
import ../rules/journey { Journey }
import ../rules/surface { flooded_meters }
import ../rules/ways { Way }
import ./bridge
import ./brush { Pen }
import ./camera { Camera }
import ./effects { Effects }
import ./elephant
import ./land
import ./settlements
import ./soundings
import ./water
import ./weather

pub fn draw(pen: Pen, journey: Journey, ways: [Way?], effects: Effects, camera: Camera, time: F64) {
  pen.scale(camera.scale, camera.scale)
  pen.translate(-camera.top_left().x, -camera.top_left().y)
  land.draw_ground(pen, journey.surface, camera)
  bridge.draw_road(pen, camera)
  water.draw(pen, journey.surface, flooded_meters(journey.wader.rise), camera, time)
  bridge.draw(pen, journey.surface, camera)
  settlements.draw(pen, journey, camera, time)
  soundings.draw_on_water(pen, journey, ways, camera)
  effects.draw(pen)
  elephant.draw(pen, journey, effects, time)
  land.draw_trees(pen, journey.surface, camera, time)
  weather.draw(pen, journey, camera, time)
}
