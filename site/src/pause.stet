import widgets/dialog { Dialog }
import ./game
import ./keys { Keys }
import ./map_views { RiverMap }
import ./words

pub view PauseDialog(...dialog) {
  <Dialog class="sheet" aria-label="Paused" on.close={game.resume()} ...>
    <div class="stack">
      <h2>"Paused"</h2>
      <RiverMap/>
      <ul class="lessons">
        <li>{words.limits(game.journey.lashing)}</li>
        <li>"Deep water lifts her, and she slides. Angle her upstream to hold her line."</li>
        <li>"She's slow while she sweeps, so lift her trunk over ground that you know."</li>
      </ul>
      <Keys/>
      <footer>
        <button type="button" on.click={game.return_to_menu()}>"Choose a river"</button>
        <button type="button" on.click={game.retry_crossing()}>"Restart this crossing"</button>
        <button type="button" on.click={game.open_chart()}>"Open the chart"</button>
        <button type="button" class="primary" autofocus on.click={game.resume()}>"Carry on"</button>
      </footer>
    </div>
  </Dialog>
}
