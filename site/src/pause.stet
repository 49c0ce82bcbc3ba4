import widgets/dialog { Dialog }
import widgets/shortcuts { KeyCaps }
import ./game
import ./instruments { RiverMap }
import ./words

pub view PauseDialog(...dialog) {
  <Dialog class="sheet" aria-label="Paused" on.close={game.resume()} ...>
    <div class="stack">
      <h2>"Paused"</h2>
      <RiverMap/>
      <ul class="lessons">
        <li>{words.limits(game.journey.lashing)}</li>
        <li>"Deep water lifts her, and she slides. Angle her upstream to hold her line."</li>
        <li>"She's slow while she sweeps, so lift her trunk over ground that you know."</li>
      </ul>
      <Keys/>
      <footer>
        <button type="button" on.click={game.return_to_menu()}>"Choose a river"</button>
        <button type="button" on.click={game.retry_crossing()}>"Restart this crossing"</button>
        <button type="button" on.click={game.open_chart()}>"Open the chart"</button>
        <button type="button" class="primary" autofocus on.click={game.resume()}>"Carry on"</button>
      </footer>
    </div>
  </Dialog>
}

pub view Keys() {
  <div class="keys">
    <ul>
      <li><KeyCaps keys="up"/><KeyCaps keys="down"/>"walk"</li>
      <li><KeyCaps keys="left"/><KeyCaps keys="right"/>"turn"</li>
      <li><KeyCaps keys="space"/>"lower or lift her trunk"</li>
      <li><KeyCaps keys="c"/>"open the chart"</li>
    </ul>
    <p>"To lead her by mouse or finger, press and hold where she should go."</p>
  </div>
}
