// The polling officer's report, at the village and again at home.
import icons { Icon }
import widgets/dialog { AlertDialog }
import ./game
import ./map_views { Channels, RiverMap }
import ./rules/depth { in_meters }
import ./rules/load { BallotBox, Lashing }
import ./rules/stars { Star }
import ./words

// Escape does nothing here, since the player has to choose which way to go.
pub view VillageReport() {
  <AlertDialog class="sheet" aria-label="Report" on.close={}>
    <div class="stack">
      <Boxes title="Arrived at {game.village.title}" boxes={game.journey.at_village}/>
      <p class="forecast">
        <Icon name={icons.cloud_rain}/>
        <span>
          "It rains in the hills while the village votes. The river will be "
          <strong>"{in_meters(game.village.rise)} m higher"</strong>
          " on the way home, over the same bed."
        </span>
      </p>
      <label>
        <input
          type="checkbox"
          checked={game.will_lash_higher}
          on.change={game.plan_lashing(checked)}
        />
        "Lash the boxes {in_meters(Lashing.high.lift)} m higher (takes {Lashing.high.seconds} seconds)"
      </label>
      <Channels/>
      <RiverMap/>
      <footer>
        <button type="button" on.click={game.retry_crossing()}>"Restart this crossing"</button>
        <button type="button" on.click={game.open_chart()}>"Open the chart"</button>
        <button type="button" class="primary" autofocus on.click={game.start_home()}>
          "Start for home"
        </button>
      </footer>
    </div>
  </AlertDialog>
}

pub view HomeReport() {
  is_last = game.village.next() is none

  <AlertDialog class="sheet" aria-label="Report" on.close={game.return_to_menu()}>
    <div class="stack">
      <Boxes
        title="Home from {game.village.title} in {words.clock(game.journey.seconds.floor())}"
        boxes={game.journey.at_home}
      />
      <ul class="goals">
        for star in Star.all {
          is_earned = stars.is_earned(star, game.journey)
          <li class.earned={is_earned}>
            <Icon name={icons.star}/>
            <span class="sr-only">
              if is_earned { "Won: " } else { "Missed: " }
            </span>
            {star.goal}
          </li>
        }
      </ul>
      <RiverMap/>
      <footer>
        <button type="button" on.click={game.retry_crossing()}>"Restart this crossing"</button>
        <button
          type="button"
          class.primary={is_last}
          autofocus={is_last}
          on.click={game.return_to_menu()}
        >
          "Choose a river"
        </button>
        if game.village.next() is some(next) {
          <button type="button" class="primary" autofocus on.click={game.go_on_to(next)}>
            "On to {next.title}"
          </button>
        }
      </footer>
    </div>
  </AlertDialog>
}

view Boxes(title: Str, boxes: List<BallotBox>) {
  <hgroup><h2>{title}</h2><p>{words.verdict(boxes)}</p></hgroup>
  <ol class="boxes">
    for box in boxes key box.number {
      <li class.wet={box.condition == :wet} style.--order={box.number}>
        <b><span class="sr-only">"Box "</span>"{box.number}"</b>" "<span>{box.condition.name}</span>
      </li>
    }
  </ol>
}
