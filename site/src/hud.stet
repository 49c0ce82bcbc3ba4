// All that lies over the river during a crossing.
import browser
import icons { Icon }
import ./controls
import ./drawing/clearing { Clearing, Panel }
import ./game
import ./instruments { LoadPanel, MapPanel }
import ./sounds
import ./words

// `measure_clearing` takes every child of this but the header to stand at the foot of the screen.
// So anything that belongs at the top has to go in the header.
pub view Hud() {
  <div class="hud">
    <header>
      <hgroup class="panel errand">
        <h1>{words.errand(game.journey)}</h1>
        <p role="timer" class.alarm={game.journey.daylight_left() < 20.0}>
          <Icon name={if game.journey.daylight_left() > 0.0 { icons.sun } else { icons.moon }}/>
          {words.daylight(game.journey.daylight_left())}
        </p>
      </hgroup>
      <Advice/>
      <button
        class="icon"
        aria-label="Mute"
        aria-pressed={sounds.is_muted}
        data-tip="Mute"
        data-tip-keys="M"
        on.click={sounds.toggle_muting()}
      >
        <Icon name={if sounds.is_muted { icons.volume_x } else { icons.volume_2 }}/>
      </button>
      <button
        class="icon"
        aria-label="Pause"
        data-tip="Pause, and see the map"
        data-tip-keys="Esc"
        on.click={game.pause()}
      >
        <Icon name={icons.pause}/>
      </button>
    </header>
    <LoadPanel/>
    <TrunkButton/>
    <MapPanel/>
  </div>
}

// The room that the Hud leaves for her, for the camera. It's none in the menu, which has no Hud.
pub fn measure_clearing() -> Clearing? {
  header = try document.query_selector(".hud > header")
  panels = document.query_selector_all(".hud > :not(header)").map(element => {
    box = element.get_bounding_client_rect()
    Panel { left: box.left, right: box.right, top: box.top }
  })

  Clearing { top: header.get_bounding_client_rect().bottom, panels }
}

view Advice() {
  live remark = game.mahout.remark

  <div class="advice" role="status">
    if game.screen == :playing and @remark.topic != :silence {
      <p class.urgent={@remark.topic != :hint}>{@remark.text}</p>
    }
  </div>
}

// A second finger never makes a click, so a touch works the button as soon as it lands.
view TrunkButton() {
  <button
    class="trunk"
    class.sweeping={controls.is_sweeping}
    on.pointerdown={if event.button == 0 { controls.toggle_sweeping() }}
    on.click={if event.click_count == 0 { controls.toggle_sweeping() }}
  >
    <Icon name={icons.radar}/>
    if controls.is_sweeping { "Lift her trunk" } else { "Sweep her trunk" }
  </button>
}
