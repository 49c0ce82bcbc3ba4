import ./controls
import ./instruments { LoadPanel, MapPanel }
import ./river_view { RiverView }

view Page() {
  <main
    class="game light"
    on.keydown={if event.key == " " { controls.toggle_sweeping() } else { controls.press(event) }}
    on.keyup={controls.release(event)}
  >
    <RiverView/>
    <div class="hud"><LoadPanel/><MapPanel/></div>
  </main>
}
