// The canvas that fills the window, and the loop that draws the scene on it.
import browser
import ./controls
import ./drawing/brush { at }
import ./drawing/camera { Camera }
import ./drawing/framing { beside_menu, following }
import ./drawing/scene
import ./game
import ./hud { measure_clearing }
import ./pinch
import ./rules/journey { Journey }
import ./scenery_clock { scenery_time }

pub view RiverView() {
  <canvas
    class="scene"
    class.magnified={pinch.is_magnified}
    role="img"
    aria-label={describe(game.journey)}
    on.mount={await animate(element)}
    on.pointerdown={if game.screen == :playing { controls.press_pointer(event) }}
    on.pointermove={controls.move_pointer(event)}
    on.pointerup={controls.release_pointer(event)}
    on.pointercancel={controls.release_pointer(event)}
  ></canvas>
}

fn describe(journey: Journey) -> Text {
  position = journey.wader.position
  "The river. She is {position.x.to_fixed(0)} m across and {position.y.to_fixed(0)} m below the bridge."
}

fn animate(canvas: HTMLCanvasElement) {
  pen = canvas.get_context("2d") else return
  var camera = wanted_camera(), last_frame = await Window.next_frame()
  loop {
    now = await Window.next_frame()
    camera.glide_toward(wanted_camera(), (now - last_frame) / 1000.0)
    if measure_clearing() is some(room) { room.keep_her_in(edit camera, game.journey) }
    last_frame = now
    controls.look_through(camera)
    brush.fit(pen, camera.screen, min(window.device_pixel_ratio, 2.0))
    scene.draw(pen, game.journey, game.known_ways, game.effects, camera, scenery_time(now))
  }
}

fn wanted_camera() -> Camera {
  (width, height) = Window.size()
  screen = at(F64(width), F64(height))
  if game.screen == :menu { beside_menu(screen) } else { following(game.journey, screen) }
}
