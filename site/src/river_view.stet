// The canvas that fills the window, with the camera that follows her and the pointer that leads
// her.
import browser
import ./controls
import ./drawing/brush { at }
import ./drawing/camera { Camera }
import ./drawing/clearing { Clearing, Panel }
import ./drawing/scene
import ./game
import ./rules/grid { reach_meters }
import ./rules/journey { Journey }
import ./rules/vector { Vector }

pub view RiverView() {
  var is_magnified = false

  task watch_zoom {
    viewport = window.visual_viewport else return
    loop {
      // A pinch can stop a hair short of the usual size.
      @is_magnified = viewport.scale > 1.01
      _ = await viewport.next_resize()
    }
  }

  // A pinch on another screen would leave the clock and the buttons off this one. A phone zooms
  // back out for this tag. In a browser that ignores it, the river takes a pinch while it's
  // magnified.
  if game.screen == :playing {
    <meta name="viewport" content="width=device-width, initial-scale=1, maximum-scale=1"/>
  }
  <canvas
    class="scene"
    class.magnified={@is_magnified}
    role="img"
    aria-label={describe(game.journey)}
    on.mount={await animate(element)}
    on.pointerdown={if game.screen == :playing { controls.press_pointer(event) }}
    on.pointermove={controls.move_pointer(event)}
    on.pointerup={controls.release_pointer(event)}
    on.pointercancel={controls.release_pointer(event)}
  ></canvas>
}

fn describe(journey: Journey) -> Text {
  position = journey.wader.position
  "The river. She is {position.x.to_fixed(0)} m across and {position.y.to_fixed(0)} m below the bridge."
}

fn animate(canvas: HTMLCanvasElement) {
  pen = canvas.get_context("2d") else return
  var camera = framing(), last_frame = await Window.next_frame()
  loop {
    now = await Window.next_frame()
    camera.glide_toward(framing(), (now - last_frame) / 1000.0)
    if measure_clearing() is some(room) { room.keep_her_in(edit camera, game.journey) }
    last_frame = now
    controls.look_through(camera)
    brush.fit(pen, camera.screen, min(window.device_pixel_ratio, 2.0))
    scene.draw(pen, game.journey, game.known_ways, game.effects, camera, scenery_time(now))
  }
}

// The menu has no instruments, and so no clearing.
fn measure_clearing() -> Clearing? {
  header = try document.query_selector(".hud > header")
  panels = document.query_selector_all(".hud > :not(header)").map(element => {
    box = element.get_bounding_client_rect()
    Panel { left: box.left, right: box.right, top: box.top }
  })

  Clearing { top: header.get_bounding_client_rect().bottom, panels }
}

fn framing() -> Camera {
  (width, height) = Window.size()
  screen = at(F64(width), F64(height))
  if game.screen == :menu { beside_menu(screen) } else { following(game.journey, screen) }
}

// The camera looks a little ahead of her, and leans toward the middle of the reach.
fn following(journey: Journey, screen: Vector) -> Camera {
  ahead = journey.wader.position + Vector.toward(journey.heading) * 2.5
  center = at(ahead.x, brush.blend(ahead.y, reach_meters / 2.0, 0.15))
  Camera { center, scale: max((screen.x * screen.y).sqrt() / 23.0, 26.0), screen }
}

// The menu covers the left of a wide screen, and the bottom of a narrow one.
fn beside_menu(screen: Vector) -> Camera {
  if screen.x < 760.0 {
    return Camera { center: at(14.0, 16.5 + screen.y * 0.36 / 24.0), scale: 24.0, screen }
  }

  scale = max((screen.x - 470.0) / 58.0, screen.y / 60.0)
  Camera { center: at((screen.x / 2.0 - 470.0) / scale, 14.5), scale, screen }
}

// The scenery's clock, in seconds. It stands still for someone who has asked for less motion.
pub fn scenery_time(frame_time: F64) -> F64 {
  if Window.matches_media("(prefers-reduced-motion: reduce)") { 0.0 } else { frame_time / 1000.0 }
}
