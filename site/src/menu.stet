// The first screen, where the player chooses a village and a river.
import icons { Icon }
import ./game
import ./keys { Keys }
import ./records
import ./rules/depth { in_meters }
import ./rules/stars { Star }
import ./rules/village { RiverNumber, Village, last_river }

pub view Menu() {
  var number: RiverNumber? = game.river_number

  fn choose(village: Village) { game.choose(village, @number else game.river_number) }

  fn pick_at_random() {
    @number = 1 + Random.below(last_river)
    choose(game.village)
  }

  fn set_off() {
    if @number is none { return }
    choose(game.village)
    game.begin_crossing()
  }

  <form class="menu panel" on.submit={set_off()}>
    <hgroup>
      <h1>"Ballots " <span>"Across the River"</span></h1>
      <p>
        "The bridge is out, and a village is waiting to vote. Wade Champa the elephant over, "
        "feeling for the hidden ford with her trunk. Then bring the votes home, when the river is higher."
      </p>
    </hgroup>
    <fieldset class="villages">
      <legend class="sr-only">"Village"</legend>
      for village in Village.all {
        <VillageChoice village={village} on.choose={choose(village)}/>
      }
    </fieldset>
    <div class="river-choice">
      <label>
        "River number"
        <input inputmode="numeric" value={edit @number} on.input={choose(game.village)}/>
      </label>
      <button
        type="button"
        class="icon"
        aria-label="Pick another river"
        data-tip="Pick another river"
        on.click={pick_at_random()}
      >
        <Icon name={icons.dices}/>
      </button>
      <button class="primary" autofocus disabled={@number is none}>
        "Set off"<Icon name={icons.arrow_right}/>
      </button>
      if @number is none {
        <p class="danger" role="alert">"Choose a river from 1 to {last_river}."</p>
      }
      <Keys/>
    </div>
  </form>
}

view VillageChoice(village: Village, on.choose) {
  live best = records.best_stars(village)

  <label class="village">
    <input
      type="radio"
      name="village"
      aria-label={village.title}
      checked={game.village == village}
      on.change={on.choose()}
    />
    <span>
      <strong>{village.title}</strong>
      <small>
        "{village.channels.with_noun("channel", "channels")}, rising {in_meters(village.rise)} m"
      </small>
    </span>
    <span class="stars" role="img" aria-label="{@best} of {Star.all.size} stars">
      for i in 0..Star.all.size {
        <span class.earned={i < @best}><Icon name={icons.star}/></span>
      }
    </span>
  </label>
}
