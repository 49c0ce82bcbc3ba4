// The journey that's being played, and the loop that moves it on.
import router
import ./controls
import ./drawing/effects { Effects }
import ./mahout { Mahout, Remark, news_of }
import ./records
import ./rules/frame { Frame }
import ./rules/journey { Event, Journey, Orders }
import ./rules/riverbed { River }
import ./rules/stars
import ./rules/survey { Survey }
import ./rules/village { RiverNumber, Village, first_river }
import ./rules/ways
import ./sounds

pub type Screen = menu | playing | paused | cheering | report | chart

pub var screen = Screen.menu
pub var village = village_in_address()
pub var river_number = river_in_address()
pub var journey = Journey(River(village_in_address(), river_in_address()))
pub var effects = Effects {}
pub var mahout = Mahout()

// The checkbox in the village's report. It's kept here so that it outlasts a look at the chart.
pub var will_lash_higher = false

// The journey changes on every frame, and the survey only with a new sounding, so the search for
// the ways runs only then.
live survey = Survey.of(@journey)
pub live known_ways = ways.best_ways(@survey)

// The journey as it was when this crossing began.
var checkpoint: Journey? = none

fn village_in_address() -> Village {
  Village.from_name(router.query("village") else "") else :amtola
}

fn river_in_address() -> RiverNumber {
  number = router.query("river")?.to_int() else return first_river
  RiverNumber.of(number) else first_river
}

// The choice goes in the address, so that a link gives a friend the same river.
pub fn choose(chosen: Village, number: RiverNumber) {
  @village = chosen
  @river_number = number
  @journey = Journey(River(chosen, number))
  @effects = Effects {}
  @screen = :menu
  router.replace("?village={chosen.name}&river={number}")
}

pub fn return_to_menu() { choose(@village, @river_number) }

pub fn begin_crossing() {
  @checkpoint = @journey
  @mahout = Mahout()
  @effects = Effects {}
  controls.let_go()
  controls.lift_trunk()
  @screen = :playing
}

pub fn plan_lashing(is_higher: Bool) { @will_lash_higher = is_higher }

pub fn start_home() {
  @journey.start_home(lashing: if @will_lash_higher { :high } else { :usual })
  begin_crossing()
}

pub fn go_on_to(next: Village) {
  choose(next, @river_number)
  begin_crossing()
}

pub fn retry_crossing() {
  @journey = @checkpoint else return
  begin_crossing()
}

pub fn pause() {
  controls.let_go()
  if @screen == :playing { @screen = :paused }
}

pub fn resume() {
  if @screen == :paused { @screen = :playing }
}

pub fn open_chart() {
  controls.let_go()
  if @screen is :playing | :paused | :report { @screen = :chart }
}

pub fn close_chart() {
  @screen = if @journey.is_under_way() { :paused } else { :report }
}

task play {
  run while @screen == :playing

  var last_frame = await Window.next_frame()
  while @journey.is_under_way() {
    now = await Window.next_frame()
    advance(Frame(now - last_frame))
    last_frame = now
  }

  controls.let_go()
  controls.lift_trunk()
  records.record(@village, stars.count_earned(@journey))
  @will_lash_higher = false
  @screen = :cheering
}

// The report waits a moment, so that a key that was meant for her doesn't dismiss it.
task bring_report {
  run while @screen == :cheering

  await sleep(1.5s)
  @screen = :report
}

fn advance(frame: Frame) {
  orders = controls.orders(@journey)
  var news = List<Remark>()
  for _ in 0..frame.ticks {
    for event in tick_journey(frame, orders) {
      @effects.show(event, @journey)
      if news_of(event, @journey) is some(remark) { news.push(remark) }
      sounds.play(event, @journey)
    }
  }

  @effects.advance(frame.seconds(), @journey, orders.turn.clamp(-1.0, 1.0))
  @mahout.speak_for_frame(frame.seconds(), news, @journey, orders.is_sweeping, @survey, @known_ways)
}

fn tick_journey(frame: Frame, orders: Orders) -> List<Event> {
  @journey.tick(frame.tick_seconds, orders)
}
