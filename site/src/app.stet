import browser
import ./drawing/brush
import ./drawing/camera { Camera }
import ./drawing/scene
import ./rules/journey { Journey }
import ./rules/riverbed { River }
import ./rules/village { first_river }

var journey = Journey(River(:amtola, first_river))

fn animate(canvas: HTMLCanvasElement) {
  pen = canvas.get_context("2d") else return
  loop {
    now = await Window.next_frame()
    (width, height) = Window.size()
    screen = brush.at(F64(width), F64(height))
    brush.fit(pen, screen, min(window.device_pixel_ratio, 2.0))
    camera = Camera { center: brush.at(28.0, 17.0), scale: 17.0, screen }
    scene.draw(pen, @journey, camera, now / 1000.0)
  }
}

view Page() {
  <main class="game">
    <canvas
      class="scene"
      role="img"
      aria-label="The river"
      on.mount={await animate(element)}
    ></canvas>
  </main>
}
