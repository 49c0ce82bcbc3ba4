import random
import test_tabs { BrowserTab, becomes_true, css, wait }
import ./helpers { hold, on_the_bank, position, readings, walk_blindly_across }
import ./rules/fixtures { over_made_up_bed }
import ./rules/frame { Frame }
import ./rules/journey { Orders }
import ./rules/riverbed { River }
import ./rules/village { RiverNumber, Village }
import ./rules/ways { best_ways }

with test_tabs

fn advice(tab: BrowserTab) -> Text { tab.texts(css(".advice p")).join("") }

test "he gets a new player into the water and sweeping, and then keeps quiet" {
  tab = on_the_bank()
  expect advice(tab) == "Walk her down to the water. The village is off to the right."
  hold(tab, "up", 3s)
  expect advice(tab) == "She hasn't felt the bed ahead. Sweep her trunk."
  tab.press("space")
  wait(2s)
  expect advice(tab) == ""
}

test "he calmly tells of the rise as she starts for home, until she's on her way" {
  set_time_limit(3m)
  tab = on_the_bank("/?village=amtola&river=106")
  walk_blindly_across(tab)
  tab.click("Start for home")
  hint = "The river is up 0.3 m. Check the map before you trust your old path."
  wait(200ms)
  expect advice(tab) == hint and tab.count(css(".advice .urgent")) == 0
  wait(5s)
  expect advice(tab) == hint
  tab.key_down("up")
  expect becomes_true(3500ms, () => advice(tab) != hint)
}

test "she refuses the hole that she has sounded, and he says how deep it is" {
  tab = on_the_bank()
  tab.press("space")
  tab.key_down("up")
  expect becomes_true(20s, () => advice(tab).starts_with("It's"))
  expect advice(tab) == "It's 2.1 m there, and she won't step in. Find another way."
  wait(2s)
  expect position(tab)[0] == 25 and readings(tab)[3] == "6 of 6"
}

const refusing = "It's 2.1 m there, and she won't step in. Find another way."

// A remark, and the seconds after which it was first heard.
data Heard { text: Text, seconds: F64 }

// What he says over the next few seconds. Silence counts as a remark.
fn listen(tab: BrowserTab, seconds: Int) -> List<Heard> {
  var heard = List<Heard>()
  for tenth in 0..=10 * seconds {
    if tenth > 0 { wait(100ms) }
    text = advice(tab)
    if heard.last()?.text != text { heard.push(Heard { text, seconds: F64(tenth) / 10.0 }) }
  }

  heard
}

// When he began to say this, which he has to have done just once.
fn start_of(heard: [Heard], text: Str) -> F64 {
  [only] = heard.filter(it => it.text == text) else panic("he didn't say it once: {text}")
  only.seconds
}

test "once Up is let go, the refusal runs out, and he warns of the slide before the ducking" {
  set_time_limit(2m)
  tab = on_the_bank()
  tab.press("space")
  tab.key_down("up")
  expect becomes_true(20s, () => advice(tab) == refusing)
  tab.key_up("up")
  heard = listen(tab, 11)
  expect heard.filter(it => it.text.starts_with("It's")).map(it => it.text) == [refusing]
  expect heard[1].seconds.is_near(2.0, 0.15)
  expect start_of(heard, "She's sliding! Angle her upstream, toward the bridge.").is_near(7.3, 0.5)
  expect start_of(heard, "Water over the load! Boxes 1, 2 and 3 are wet.").is_near(10.3, 0.5)
}

type Control = key | mouse | finger

test "however she was driven at a hole, the refusal ends two seconds after the player lets go" {
  set_time_limit(3m)
  control = each(Control.all)
  tab = on_the_bank()
  tab.press("space")
  tab.point_at(css(".scene"), 800.0, 300.0)
  match control {
    :key => tab.key_down("w")
    :mouse => tab.pointer_down()
    :finger => tab.finger_down(css(".scene"), 800.0, 300.0)
  }

  expect becomes_true(20s, () => advice(tab).starts_with("It's"))
  wait(1s)
  match control {
    :key => tab.key_up("w")
    :mouse => tab.pointer_up()
    :finger => tab.finger_up()
  }

  heard = listen(tab, 4)
  expect heard.size > 1 and heard[1].seconds.is_near(2.0, 0.25)
  expect not heard[1..].any(it => it.text.starts_with("It's"))
}

test "while Up is held, the refusal stays up" {
  set_time_limit(2m)
  tab = on_the_bank()
  tab.press("space")
  tab.key_down("up")
  expect becomes_true(20s, () => advice(tab) == refusing)
  expect listen(tab, 5).map(it => it.text) == [refusing]
}

test "when she balks at a hole downstream, he says to angle her away from it" {
  set_time_limit(2m)
  tab = on_the_bank()
  hold(tab, "up", 5200ms)
  tab.press("space")
  hold(tab, "right", 900ms)
  wait(1s)
  tab.key_down("up")
  expect becomes_true(5s, () => advice(tab).starts_with("It's"))
  expect advice(tab) == "It's 2.0 m there, and she won't step in. Angle her upstream."
  wait(2s)
  expect position(tab) == [23, 19] and readings(tab)[3] == "6 of 6"
}

test "he tells of a ducking, and of the rapids" {
  set_time_limit(2m)
  tab = on_the_bank()
  tab.key_down("up")
  expect becomes_true(10s, () => advice(tab) == "Water over the load! Boxes 1 and 2 are wet.")
  tab.key_up("up")
  expect becomes_true(90s, () => advice(tab).starts_with("The rapids"))
  expect advice(tab) == "The rapids took her. Walking back cost 15 seconds."
  expect position(tab) == [10, 17]
}

test "he warns of a slide until she's angled upstream" {
  tab = on_the_bank()
  hold(tab, "up", 6500ms)
  expect becomes_true(
    15s,
    () => advice(tab) == "She's sliding! Angle her upstream, toward the bridge.",
  )
  hold(tab, "left", 500ms)
  wait(700ms)
  expect not advice(tab).starts_with("She's sliding")
}

const no_way_back = "We've no known way back over this channel."

test "he says that there's no way back as she reaches the far bank, and again after a restart" {
  set_time_limit(5m)
  tab = on_the_bank()
  for _ in 0..2 {
    tab.key_down("up")
    wait(12s)
    expect advice(tab) != no_way_back
    expect becomes_true(2s, () => advice(tab) == no_way_back)
    expect readings(tab)[0] == "0.0 m" and tab.count(css(".advice .urgent")) == 1
    expect becomes_true(10s, () => tab.count(css(".boxes")) == 1)
    tab.key_up("up")
    tab.click("Restart this crossing")
  }
}

fn listen_with_up_held(address: Str, seconds: Int) -> List<Heard> {
  tab = on_the_bank(address)
  tab.resize(480, 480)
  tab.key_down("up")
  listen(tab, seconds)
}

// When he stopped saying this.
fn end_of(heard: [Heard], text: Str) -> F64 {
  start = start_of(heard, text)
  heard.first_where(it => it.seconds > start)?.seconds else panic("he's still saying: {text}")
}

test "he adds the warning to news of a ducking as she reaches the far bank, until she arrives" {
  set_time_limit(2m)
  heard = listen_with_up_held("/?village=amtola&river=921", 17)
  both = "Water over the load! Box 1 is wet. {no_way_back}"
  expect start_of(heard, "Water over the load! Box 1 is wet.").is_near(12.0, 0.5)
  expect start_of(heard, both).is_near(14.1, 0.5) and end_of(heard, both).is_near(15.9, 0.5)
}

test "on a sandbar, the news and the warning stay up together, and he doesn't warn again" {
  set_time_limit(2m)
  heard = listen_with_up_held("/?village=bogoli&river=9", 22)
  both = "Water over the load! Boxes 1, 2 and 3 are wet. {no_way_back}"
  expect start_of(heard, both).is_near(14.3, 0.5) and end_of(heard, both) > 16.0
  expect heard.count(it => it.text.contains(no_way_back)) == 1
}

test "with no ducking, the warning stands alone for two seconds" {
  set_time_limit(2m)
  heard = listen_with_up_held("/?village=amtola&river=106", 16)
  expect start_of(heard, no_way_back).is_near(12.7, 0.5)
  expect end_of(heard, no_way_back).is_near(14.7, 0.5)
}

// A journey with the mahout aboard, and her column each time that he began to warn of no way back.
type Ride {
  journey: Journey,
  mahout: Mahout = Mahout(),
  warnings: List<Int> = [],
  ticks_warning: Int = 0,
}

// Plays a frame without the page, and returns what happened in it.
fn Ride.play(edit self, frame: Frame, orders: Orders) -> List<Event> {
  var events = List<Event>(), news = List<Remark>()
  for _ in 0..frame.ticks {
    for event in @journey.tick(frame.tick_seconds, orders) {
      events.push(event)
      if news_of(event, @journey) is some(remark) { news.push(remark) }
    }
  }

  known = Survey.of(@journey)
  ways = best_ways(known)
  @mahout.speak_for_frame(frame.seconds(), news, @journey, orders.is_sweeping, known, ways)
  events
}

// It goes at one tick to a frame.
fn Ride.run(edit self, seconds: Int, pace: F64) {
  for _ in 0..seconds * 50 {
    if not @journey.is_under_way() { return }
    was_warning = @mahout.remark.text.contains(no_way_back)
    _ = @play(Frame(20.0), Orders { pace })
    if not @mahout.remark.text.contains(no_way_back) { continue }
    @ticks_warning += 1
    if not was_warning { @warnings.push(@journey.wader.square.column) }
  }
}

test "news of a ducking stays up for four seconds, and then gives way to what's to be done" {
  journey = over_made_up_bed(:amtola, square => if square.column < 8 { 0 } else { 20 })
  var ride = Ride { journey }, heard = List<Text>()
  for _ in 0..400 {
    _ = ride.play(Frame(20.0), Orders { pace: 1.0 })
    heard.push(ride.mahout.remark.text)
  }

  expect 199 <= heard.count(text => text == "Water over the load! Box 1 is wet.") <= 200
  expect heard.last() == "She's out of her depth! Make for shallower water."
}

// Meghpara's channels are columns 12 to 25, 33 to 45 and 54 to 66 here. They're 0.8 m deep, but for
// one column of 1.4 m in each of these, which the flood drowns.
fn ride_over(drowning: [Int]) -> Ride {
  journey = over_made_up_bed(:meghpara, square => match square.column {
    column if drowning.has(column) => 14
    12..=25 | 33..=45 | 54..=66 => 8
    else => -10
  })

  Ride { journey }
}

test "he warns on the first square of the bank beyond each channel that has no way, and no other" {
  (drowning, expected) = each<(List<Int>, List<Int>)>(
    ([], []),
    ([40], [46]),
    ([20, 60], [26, 67]),
    ([20, 40, 60], [26, 46, 67]),
  )
  var ride = ride_over(drowning)
  ride.run(90, 1.0)
  expect ride.journey.stage == :at_village and ride.warnings == expected
}

test "he warns of a channel once, for as long as a refusal, however often she climbs its bank" {
  var ride = ride_over([20])
  while ride.warnings.is_empty() { ride.run(1, 1.0) }
  ride.run(4, -1.0)
  expect ride.journey.wader.depth() == 8
  ride.run(90, 1.0)
  expect ride.warnings == [26] and 100 <= ride.ticks_warning <= 101
}

test "he doesn't warn on the way home" {
  var ride = ride_over([20, 40, 60])
  ride.run(90, 1.0)
  ride.journey.start_home()
  var homeward = Ride { journey: ride.journey }
  homeward.run(15, 1.0)
  expect homeward.journey.wader.square.column < 60 and homeward.warnings == []
}

test "news of a ducking just short of the bank has the warning added, and lasts its four seconds" {
  journey = over_made_up_bed(:amtola, square => match square.column {
    12..=24 => 8
    25 => 19
    else => 0
  })

  var ride = Ride { journey }
  while ride.journey.wader.square.column < 26 { ride.run(1, 1.0) }
  expect ride.mahout.remark.text == "Water over the load! Box 1 is wet. {no_way_back}"
  ride.run(6, 0.0)

  // The deep square took her 42 of the news's 200 ticks.
  expect ride.warnings == [26] and ride.ticks_warning == 158
}

// What he's saying at the end of a frame, and what happened in it.
data Scene { text: Text, had_accident: Bool, is_warning_due: Bool }

// A careless way out, at ten frames a second. A warning is due as she first sets foot on the bank
// beyond a channel that has no known way.
fn careless_scenes(village: Village, number: RiverNumber) -> List<Scene> {
  var ride = Ride { journey: Journey(River(village, number)) }, rng = random.new(number)
  var scenes = List<Scene>(), banks_trodden = Set.of([0]), orders = Orders {}
  while ride.journey.is_under_way() and scenes.size < 900 {
    if scenes.size % 10 == 0 {
      turn = 0.6 * (rng.float() - 0.5) - 0.4 * (ride.journey.heading + 0.2)
      orders = Orders { turn, pace: 1.0, is_sweeping: rng.below(8) == 0 }
    }

    had_accident = ride.play(Frame(100.0), orders).any(event => event is :soaked | :washed_out)
    journey = ride.journey
    bank = if journey.wader.depth() > 0 {
      0
    } else {
      journey.surface.channels_before(journey.wader.position)
    }

    is_warning_due = not banks_trodden.has(bank) and best_ways(Survey.of(journey))[bank - 1] is none
    banks_trodden.add(bank)
    scenes.push(Scene { text: ride.mahout.remark.text, had_accident, is_warning_due })
  }

  scenes
}

test "each channel with no known way is warned of once, on the bank beyond it, for two seconds" (
  village: Village,
  number: RiverNumber,
) {
  set_time_limit(2m)
  scenes = careless_scenes(village, number)
  for i in 1..scenes.size {
    (before, scene) = (scenes[i - 1], scenes[i])
    has_begun = scene.text.contains(no_way_back) and not before.text.contains(no_way_back)
    expect has_begun == scene.is_warning_due
    if not has_begun { continue }

    // Any news that's less than four seconds old is still there in front of it.
    is_news_up = scenes[max(i - 38, 0)..=i].any(it => it.had_accident)
    expect not is_news_up or scene.text.starts_with("Water over the load!")
    for later in scenes[i + 1..min(i + 20, scenes.size)] {
      if later.had_accident { break }
      expect later.text == scene.text
    }
  }
}
