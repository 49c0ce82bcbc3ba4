import test_tabs { BrowserTab, becomes_true, css, wait }
import ./helpers { hold, on_the_bank, position, readings }
import ./rules/journey { Orders }
import ./rules/riverbed { Bed, River }

with test_tabs

fn advice(tab: BrowserTab) -> Text { tab.texts(css(".advice p")).join("") }

test "he gets a new player into the water and sweeping, and then keeps quiet" {
  tab = on_the_bank()
  expect advice(tab) == "Walk her down to the water. The village is off to the right."
  hold(tab, "up", 3s)
  expect advice(tab) == "She hasn't felt the bed ahead. Sweep her trunk."
  tab.press("space")
  wait(2s)
  expect advice(tab) == ""
}

test "she refuses the hole that she has sounded, and he says how deep it is" {
  tab = on_the_bank()
  tab.press("space")
  tab.key_down("up")
  expect becomes_true(20s, () => advice(tab).starts_with("It's"))
  expect advice(tab) == "It's 2.1 m there, and she won't step in. Find another way."
  wait(2s)
  expect position(tab)[0] == 25 and readings(tab)[3] == "6 of 6"
}

test "when she balks at a hole downstream, he says to angle her away from it" {
  set_time_limit(2m)
  tab = on_the_bank()
  hold(tab, "up", 5200ms)
  tab.press("space")
  hold(tab, "right", 900ms)
  wait(1s)
  tab.key_down("up")
  expect becomes_true(5s, () => advice(tab).starts_with("It's"))
  expect advice(tab) == "It's 2.0 m there, and she won't step in. Angle her upstream."
  wait(2s)
  expect position(tab) == [23, 19] and readings(tab)[3] == "6 of 6"
}

test "he tells of a ducking, and of the rapids" {
  set_time_limit(2m)
  tab = on_the_bank()
  tab.key_down("up")
  expect becomes_true(10s, () => advice(tab) == "Water over the load! Boxes 1 and 2 are wet.")
  tab.key_up("up")
  expect becomes_true(90s, () => advice(tab).starts_with("The rapids"))
  expect advice(tab) == "The rapids took her. Walking back cost 15 seconds."
  expect position(tab) == [10, 17]
}

test "he warns of a slide until she's angled upstream" {
  tab = on_the_bank()
  hold(tab, "up", 6500ms)
  expect becomes_true(
    15s,
    () => advice(tab) == "She's sliding! Angle her upstream, toward the bridge.",
  )
  hold(tab, "left", 500ms)
  wait(700ms)
  expect not advice(tab).starts_with("She's sliding")
}

test "news of a ducking stays up for four seconds, and then gives way to what's to be done" {
  bed = Bed.of(square => if square.column < 8 { 0 } else { 20 })
  var journey = Journey(River { surface: River(:amtola, 1).surface, bed }), mahout = Mahout()
  var heard = List<Text>()
  for _ in 0..400 {
    for event in journey.tick(0.02, Orders { pace: 1.0 }) { mahout.notice(event, journey) }
    mahout.look_around(0.02, journey, false)
    heard.push(mahout.remark.text)
  }

  expect 199 <= heard.count(text => text == "Water over the load! Box 1 is wet.") <= 200
  expect heard.last() == "She's out of her depth! Make for shallower water."
}
