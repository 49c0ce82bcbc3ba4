import widgets/shortcuts { Command }
import widgets/tooltips { Tooltips }
import ./controls
import ./game
import ./hud { Hud }
import ./menu { Menu }
import ./pause { PauseDialog }
import ./report { HomeReport, VillageReport }
import ./river_view { RiverView }
import ./rules/journey { Journey }
import ./rules/riverbed { Bed }
import ./rules/wader { Wader }
import ./sounds

// The page learns of the bed only by playing a journey, so no picture or hint can look it up.
claim never uses Bed.level except [Journey.new, Journey.tick, Journey.start_home, Wader.depth]

type Shortcut = sweep | pause | mute

const commands = [
  Command { id: Shortcut.sweep, label: "Lower or lift her trunk", keys: "space" },
  Command { id: Shortcut.pause, label: "Pause", keys: "escape" },
  Command { id: Shortcut.mute, label: "Mute", keys: "m" },
]

var listener = shortcuts.Listener()

fn press_key(event: KeyEvent) {
  if game.screen != :playing { return }
  match @listener.press(event, commands) {
    none => controls.press_key(event)
    some(_) if event.repeat => return
    some(:sweep) => controls.toggle_sweeping()
    some(:pause) => game.pause()
    some(:mute) => sounds.toggle_muting()
  }
}

view Page() {
  <main class="game light" on.keydown={press_key(event)} on.keyup={controls.release_key(event)}>
    <RiverView/>
    if game.screen == :menu { <Menu/> } else { <Hud/> }
    if game.screen == :paused { <PauseDialog/> }
    if game.screen == :report {
      if game.journey.stage == :home { <HomeReport/> } else { <VillageReport/> }
    }
    <Tooltips/>
  </main>
}
