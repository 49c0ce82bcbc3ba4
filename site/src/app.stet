import browser
import widgets/shortcuts { Command }
import widgets/tooltips { Tooltips }
import ./chart { Chart }
import ./controls
import ./game
import ./hud { Hud }
import ./menu { Menu }
import ./pause { PauseDialog }
import ./pinch { ZoomReset }
import ./report { HomeReport, VillageReport }
import ./river_view { RiverView }
import ./rules/journey { Journey }
import ./rules/riverbed { Bed }
import ./rules/wader { Wader }
import ./sounds

// The page learns of the bed only by playing a journey, so no picture or hint can look it up.
claim never uses Bed.level except [Journey.new, Journey.tick, Journey.start_home, Wader.depth]

// Nor can one look ahead by playing a copy of the journey.
claim never uses Journey.tick except [game.tick_journey]

type Shortcut = sweep | mute | chart

// She walks whether or not Shift is held, so these work either way too.
const commands = [
  Command { id: Shortcut.sweep, label: "Lower or lift her trunk", keys: "space" },
  Command { id: Shortcut.sweep, label: "Lower or lift her trunk", keys: "shift+space" },
  Command { id: Shortcut.mute, label: "Mute", keys: "m" },
  Command { id: Shortcut.mute, label: "Mute", keys: "shift+m" },
  Command { id: Shortcut.chart, label: "Open the chart", keys: "c" },
  Command { id: Shortcut.chart, label: "Open the chart", keys: "shift+c" },
]

var listener = shortcuts.Listener()

fn press_key(event: KeyEvent) {
  if game.screen is not :playing | :cheering { return }
  match @listener.press(event, commands) {
    none => controls.press_key(event)
    some(_) if event.repeat => return
    some(:sweep) => if game.screen == :playing { controls.toggle_sweeping() }
    some(:mute) => sounds.toggle_muting()
    some(:chart) => game.open_chart()
  }
}

// The pause is part of a crossing, so C works there too. Space has to be left to its buttons.
fn press_key_in_pause(event: KeyEvent) {
  chart_commands = commands.filter(command => command.id == :chart)
  if @listener.press(event, chart_commands) is not none and not event.repeat { game.open_chart() }
}

// This hears a key ahead of the dialogs and the tooltips, which keep it from the page's handlers.
fn intercept_key(event: KeyboardEvent) {
  if event.repeat {
    // A key that's still held from one screen mustn't dismiss the next.
    if event.key is " " | "Escape" { event.prevent_default() }
  } else if event.key == "Escape" and game.screen == :playing {
    // Otherwise the same press would close the dialog that it opens.
    event.prevent_default()
    game.pause()
  }
}

// A key that's let go in another window is never reported, so the game waits for the player.
task keep_focus_and_pause_when_left {
  loop {
    await Window.wait_for(["blur"])
    keep_focus()
    game.pause()
  }
}

// Stet keeps a closed dialog in memory, and each one after it, until the focus goes back to where
// it was. So the focus has to be somewhere whenever a dialog opens. Page's `tabindex` gives it to
// the game itself when a control goes or the river is clicked. This does the same when the player
// tabs out of the page, and has to come before the pause opens.
fn keep_focus() {
  if game.screen != :menu and document.active_element?.tag_name == "BODY" {
    document.element("main.game").focus()
  }
}

view Page() {
  <main
    class="game light"
    tabindex="-1"
    on.mount={window.on_keydown(key => intercept_key(key), capture: true)}
    on.keydown={press_key(event)}
    on.keyup={controls.release_key(event)}
  >
    <ZoomReset/>
    <RiverView/>
    if game.screen == :menu { <Menu/> } else { <Hud/> }
    if game.screen == :paused { <PauseDialog on.keydown={press_key_in_pause(event)}/> }
    if game.screen == :chart { <Chart/> }
    if game.screen == :report {
      if game.journey.stage == :home { <HomeReport/> } else { <VillageReport/> }
    }
    <Tooltips/>
  </main>
}
