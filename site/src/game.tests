import test_tabs { BrowserTab, css, open_tab, role, wait }
import ./helpers {
  hold, map_color, on_the_bank, position, readings, unsounded, walk_blindly_across,
}
import ./rules/depth { in_meters }
import ./rules/fixtures { advance_a_tenth }
import ./rules/journey { Orders }

with test_tabs

// The depth under her every half second, as she walks straight in for eight seconds.
fn depths_on_page(tab: BrowserTab) -> List<Text> {
  tab.key_down("up")
  List.filled_by(16, _ => {
    wait(500ms)
    readings(tab)[0]
  })
}

fn depths_in(river: River) -> List<Text> {
  var shadow = Journey(river)
  List.filled_by(16, _ => {
    for _ in 0..5 { advance_a_tenth(edit shadow, Orders { pace: 1.0 }) }
    "{in_meters(shadow.wader.depth())} m"
  })
}

test "the first journey in README.md plays as it says, by the keys alone" {
  set_time_limit(5m)
  tab = open_tab("/?village=amtola&river=106")
  tab.resize(480, 480)
  tab.set_frame_rate(10)
  for verdict in ["Every box is dry.", "Box 1 is wet."] {
    tab.press("enter")
    walk_blindly_across(tab)
    expect tab.is_visible(verdict)
  }

  expect tab.count(css(".goals .earned")) == 2
}

test "a link puts her in the river that it names" {
  set_time_limit(2m)
  (goal, number) = each((Village.amtola, 1), (Village.kadamguri, 417), (Village.meghpara, 9999))
  tab = on_the_bank("/?village={goal.name}&river={number}")
  expect depths_on_page(tab) == depths_in(River(goal, number))
}

test "going on to the next village keeps the river's number, and the link names that river" {
  set_time_limit(5m)
  tab = on_the_bank("/?village=amtola&river=417")
  walk_blindly_across(tab)
  tab.click("Start for home")
  hold(tab, "right", 300ms)
  walk_blindly_across(tab)
  tab.click("On to Bogoli")
  wait(1s)
  expect tab.address() == "/?village=bogoli&river=417"
  expect depths_on_page(tab) == depths_in(River(:bogoli, 417))
}

test "she walks as far, and as much daylight goes, on a fast screen as on a slow one" {
  set_time_limit(2m)
  tab = on_the_bank()
  tab.resize(480, 480)
  tab.set_frame_rate(each(10, 25, 60))
  hold(tab, "up", 2s)
  wait(500ms)
  expect position(tab) == [15, 17] and tab.texts(role(:timer)) == ["2:06 until dark"]
}

test "a frame that stalls for a second counts as a tenth of one" {
  tab = on_the_bank()
  tab.set_frame_rate(1)
  hold(tab, "up", 20s)
  wait(14s)
  expect position(tab) == [15, 17] and tab.texts(role(:timer)) == ["2:06 until dark"]
}

test "a pause stops the daylight, and lets go of a held key" {
  tab = on_the_bank()
  tab.key_down("up")
  wait(500ms)
  tab.press("escape")
  tab.key_up("up")
  wait(5s)
  expect tab.texts(role(:timer)) == ["2:09 until dark"]
  tab.click("Carry on")
  wait(3s)
  expect tab.texts(role(:timer)) == ["2:06 until dark"] and position(tab) == [11, 17]
}

test "restarting a crossing brings back dry boxes, an empty map and the daylight" {
  tab = on_the_bank()
  hold(tab, "up", 8s)
  tab.press("space")
  expect readings(tab)[3] != "6 of 6" and map_color(tab, 12, 11) != unsounded
  tab.click("Pause")
  tab.click("Restart this crossing")
  wait(500ms)
  expect position(tab) == [10, 17] and readings(tab)[3] == "6 of 6"
  expect map_color(tab, 12, 11) == unsounded and tab.is_visible("2:10 until dark")
  expect tab.is_visible("Sweep her trunk")
}

test "leaving for the menu ends the journey" {
  tab = on_the_bank()
  hold(tab, "up", 2s)
  tab.press("escape")
  tab.click("Choose a river")
  hold(tab, "up", 1s)
  expect position(tab) == [10, 17] and tab.is_visible("Set off")
}

test "night falls when the daylight runs out, and she can still go on" {
  set_time_limit(3m)
  tab = on_the_bank()
  tab.resize(480, 480)
  by_day = tab.color_at(css(".scene"), 470.0, 200.0)
  wait(130s)
  expect tab.texts(role(:timer)) == ["Night has fallen"]
  expect tab.color_at(css(".scene"), 470.0, 200.0).r < by_day.r / 2
  hold(tab, "up", 2s)
  expect position(tab) == [15, 17]
}
