import ./controls
import ./river_view { RiverView }

view Page() {
  <main
    class="game"
    on.keydown={if event.key == " " { controls.toggle_sweeping() } else { controls.press(event) }}
    on.keyup={controls.release(event)}
  >
    <RiverView/>
  </main>
}
