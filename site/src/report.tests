import test_tabs { BrowserTab, css, role, wait }
import ./helpers {
  hold, map_color, on_the_bank, pilot_by_keys, readings, unsounded, walk_blindly_across,
}
import ./rules/journey { Journey }
import ./rules/riverbed { River }

with test_tabs

fn box_lines(tab: BrowserTab) -> Text { tab.texts(css(".boxes li")).join(", ") }

test "a careful journey earns three stars, which are still there after a reload" {
  set_time_limit(10m)
  tab = on_the_bank()
  var shadow = Journey(River(:amtola, 12))
  pilot_by_keys(tab, edit shadow)
  expect tab.is_visible("Arrived at Amtola") and tab.is_visible("Every box is dry.")
  expect box_lines(tab) == "Box 1 dry, Box 2 dry, Box 3 dry, Box 4 dry, Box 5 dry, Box 6 dry"

  // The square that was 1.0 m deep is 1.3 m now, and water that she never went near is still blank.
  expect map_color(tab, 12, 10, map: "dialog canvas") == "#cdeedd"
  tab.click("Start for home")
  wait(1s)
  expect tab.is_visible("Home from Amtola")
  expect tab.is_visible("Depths include the 0.3 m rise.")
  expect map_color(tab, 12, 10) == "#7ccbdc" and map_color(tab, 18, 1) == unsounded

  shadow.start_home()
  pilot_by_keys(tab, edit shadow)
  expect tab.is_visible("Home from Amtola in 1:13") and tab.is_visible("0:57 until dark")
  expect tab.texts(css(".goals li"))
    == ["Won: Delivered dry", "Won: Brought home dry", "Won: Home before dark"]
  tab.click("On to Bogoli")
  expect tab.is_visible("Out to Bogoli") and tab.is_visible("3:30 until dark")
  tab.reload()
  expect tab.count(role(:img, "3 of 3 stars")) == 1 and tab.count(role(:img, "0 of 3 stars")) == 3
}

test "walking blindly through the 2.7 m hole wets the five boxes that hang below that" {
  set_time_limit(5m)
  tab = on_the_bank()
  walk_blindly_across(tab)
  expect tab.is_visible("Boxes 1, 2, 3, 4 and 5 are wet.")
  expect box_lines(tab) == "Box 1 wet, Box 2 wet, Box 3 wet, Box 4 wet, Box 5 wet, Box 6 dry"
  expect tab.texts(css(".channels li")) == ["Channel 1: no known way."]
  tab.press("escape")
  tab.press("escape")
  tab.click("Restart this crossing")
  expect tab.is_visible("Out to Amtola") and readings(tab)[3] == "6 of 6"
}

test "a poor journey is reported as it was, and leaves a better record standing" {
  set_time_limit(5m)
  tab = on_the_bank()
  tab.store(:local, "ballots-across-the-river.records", `{"stars":{"amtola":2}}`)
  walk_blindly_across(tab)
  tab.click("Start for home")

  // Restarting the way home keeps the flood, the map and the ducking from the way out.
  hold(tab, "up", 1s)
  tab.press("escape")
  tab.click("Restart this crossing")
  expect tab.is_visible("Home from Amtola") and readings(tab)[3] == "1 of 6"

  hold(tab, "right", 300ms)
  walk_blindly_across(tab)
  expect tab.is_visible("Every box is wet.")
  expect tab.texts(css(".goals li"))
    == ["Missed: Delivered dry", "Missed: Brought home dry", "Won: Home before dark"]
  tab.click("Choose a river")
  expect tab.count(role(:img, "2 of 3 stars")) == 1
}

test "Escape in the report at home opens the menu at the same river, with the stars that she won" {
  set_time_limit(5m)
  tab = on_the_bank("/?village=amtola&river=106")
  walk_blindly_across(tab)
  tab.click("Start for home")
  walk_blindly_across(tab)
  expect tab.is_visible("Box 1 is wet.")
  tab.press("escape")
  expect tab.is_checked("Amtola") and tab.value("River number") == "106"
  expect tab.name_of(css(".village:has([aria-label=Amtola]) .stars")) == "2 of 3 stars"
}

test "home from the last village, there's none to go on to, and Enter opens the menu" {
  set_time_limit(15m)
  tab = on_the_bank("/?village=meghpara&river=12")
  tab.resize(480, 480)
  var shadow = Journey(River(:meghpara, 12))
  pilot_by_keys(tab, edit shadow)
  tab.click("Start for home")
  wait(1s)
  shadow.start_home()
  pilot_by_keys(tab, edit shadow)
  expect tab.texts(css("dialog button")) == ["Restart this crossing", "Choose a river"]
  expect tab.is_focused("Choose a river")
  tab.press("enter")
  expect tab.is_checked("Meghpara") and tab.value("River number") == "12"
}

// This river happens to be shallow enough to walk straight across.
test "a star goes to the village where it was won" {
  set_time_limit(5m)
  tab = on_the_bank("/?village=bogoli&river=594")
  tab.resize(480, 480)
  walk_blindly_across(tab)
  tab.reload()
  expect tab.count(css(".village:has([aria-label=Bogoli]) .earned")) == 1
    and tab.count(css(".earned")) == 1
}

// Walking straight across this river happens to follow the first channel's ford.
test "the village's report lists the channels from the home bank, each with its way or none" {
  set_time_limit(5m)
  tab = on_the_bank("/?village=bogoli&river=124")
  tab.resize(480, 480)
  walk_blindly_across(tab)
  expect tab.texts(css(".channels li"))
    == ["Channel 1: a known way, 1.8 m at its deepest in flood.", "Channel 2: no known way."]
}
