// The canvas that fills the window, with the camera that follows her and the pointer that leads
// her.
import browser
import ./controls
import ./drawing/brush { at }
import ./drawing/camera { Camera }
import ./drawing/scene
import ./game
import ./rules/grid { reach_meters }
import ./rules/journey { Journey }
import ./rules/vector { Vector }

data Press { pointer_id: Int, pixel: Vector }

var press: Press? = none

pub view RiverView() {
  <canvas
    class="scene"
    role="img"
    aria-label={describe(game.journey)}
    on.mount={await animate(element)}
    on.pointerdown={if event.button == 0 { follow(event) }}
    on.pointermove={if @press?.pointer_id == event.id { follow(event) }}
    on.pointerup={lift(event)}
    on.pointercancel={lift(event)}
  ></canvas>
}

fn follow(event: PointerEvent) {
  @press = Press { pointer_id: event.id, pixel: at(event.x, event.y) }
}

fn lift(event: PointerEvent) {
  if @press?.pointer_id == event.id { @press = none }
}

fn describe(journey: Journey) -> Text {
  position = journey.wader.position
  "The river. She is {position.x.to_fixed(0)} m across and {position.y.to_fixed(0)} m below the bridge."
}

fn animate(canvas: HTMLCanvasElement) {
  pen = canvas.get_context("2d") else return
  var camera = framing(), last_frame = await Window.next_frame()
  loop {
    now = await Window.next_frame()
    camera.glide_toward(framing(), (now - last_frame) / 1000.0)
    last_frame = now
    controls.lead_to(@press.map(it => camera.to_world(it.pixel)))
    brush.fit(pen, camera.screen, min(window.device_pixel_ratio, 2.0))
    scene.draw(pen, game.journey, game.effects, camera, scenery_time(now))
  }
}

// The camera looks a little ahead of her, and leans toward the middle of the reach.
fn framing() -> Camera {
  (width, height) = Window.size()
  screen = at(F64(width), F64(height))
  ahead = game.journey.wader.position + Vector.toward(game.journey.heading) * 2.5
  center = at(ahead.x, brush.blend(ahead.y, reach_meters / 2.0, 0.15))
  Camera { center, scale: max((screen.x * screen.y).sqrt() / 23.0, 26.0), screen }
}

// The scenery's clock, in seconds. It stands still for someone who has asked for less motion.
pub fn scenery_time(frame_time: F64) -> F64 {
  if Window.matches_media("(prefers-reduced-motion: reduce)") { 0.0 } else { frame_time / 1000.0 }
}
