import test_tabs { BrowserTab, role, wait }
import ./helpers { hold, on_the_bank, position, readings, walk_blindly_across }
import ./rules/depth { in_meters }
import ./rules/fixtures { advance_a_tenth }
import ./rules/journey { Orders }

with test_tabs

// The depth under her every half second, as she walks straight in for eight seconds.
fn depths_on_page(tab: BrowserTab) -> List<Text> {
  tab.key_down("up")
  List.filled_by(16, _ => {
    wait(500ms)
    readings(tab)[0]
  })
}

fn depths_in(river: River) -> List<Text> {
  var shadow = Journey(river)
  List.filled_by(16, _ => {
    for _ in 0..5 { advance_a_tenth(edit shadow, Orders { pace: 1.0 }) }
    "{in_meters(shadow.wader.depth())} m"
  })
}

test "a link puts her in the river that it names" {
  set_time_limit(2m)
  (goal, number) = each((Village.amtola, 1), (Village.kadamguri, 417), (Village.meghpara, 9999))
  tab = on_the_bank("/?village={goal.name}&river={number}")
  expect depths_on_page(tab) == depths_in(River(goal, number))
}

test "going on to the next village keeps the river's number, and the link names that river" {
  set_time_limit(5m)
  tab = on_the_bank("/?village=amtola&river=417")
  walk_blindly_across(tab)
  tab.click("Start for home")
  hold(tab, "right", 300ms)
  walk_blindly_across(tab)
  tab.click("On to Bogoli")
  wait(1s)
  expect tab.address() == "/?village=bogoli&river=417"
  expect depths_on_page(tab) == depths_in(River(:bogoli, 417))
}

test "she walks as far, and as much daylight goes, on a fast screen as on a slow one" {
  set_time_limit(2m)
  tab = on_the_bank()
  tab.resize(480, 480)
  tab.set_frame_rate(each(10, 25, 60))
  hold(tab, "up", 2s)
  wait(500ms)
  expect position(tab) == [15, 17] and tab.texts(role(:timer)) == ["2:06 until dark"]
}

test "a frame that stalls for a second counts as a tenth of one" {
  tab = on_the_bank()
  tab.set_frame_rate(1)
  hold(tab, "up", 20s)
  wait(14s)
  expect position(tab) == [15, 17] and tab.texts(role(:timer)) == ["2:06 until dark"]
}
