// What Page itself handles, which is the shortcuts, a key that's held and the player's leaving.
import test_tabs { BrowserTab, becomes_true, css, wait }
import ./helpers { hold, on_the_bank, position }

with test_tabs

test "Escape pauses again after a pause by the button" {
  tab = on_the_bank()
  tab.click("Pause")
  tab.press("escape")
  wait(1s)
  tab.press("escape")
  expect tab.is_visible("Carry on")
}

// What else the player may be doing when they press a key.
type Meanwhile = nothing | holding_shift | pointing_at_button | tabbed_to_button

// Presses a key, and says whether her trunk is down, the sound is muted, the game is paused and the
// chart is open.
fn effects_of(tab: BrowserTab, key: Str, meanwhile: Meanwhile, button: Str) -> List<Bool> {
  match meanwhile {
    :nothing => {}
    :holding_shift => tab.key_down("shift")
    :pointing_at_button => tab.hover(button)
    :tabbed_to_button => while not tab.is_focused(button) { tab.press("tab") }
  }

  wait(500ms)
  tab.press(key)
  [
    tab.count(css(".trunk.sweeping")) == 1,
    tab.count(css("[aria-label=Mute][aria-pressed=true]")) == 1,
    tab.count(css("dialog[aria-label=Paused]")) == 1,
    tab.count(css("dialog[aria-label=Chart]")) == 1,
  ]
}

test "Space, M, Escape and C each do their one job, whatever else the player is doing" {
  set_time_limit(5m)
  var wrong = List<Text>()
  for (meanwhile, button) in [
    (Meanwhile.nothing, ""),
    (Meanwhile.holding_shift, ""),
    (Meanwhile.pointing_at_button, "Mute"),
    (Meanwhile.pointing_at_button, "Pause"),
    (Meanwhile.tabbed_to_button, "Mute"),
    (Meanwhile.tabbed_to_button, "Pause"),
  ] {
    for key in ["space", "m", "escape", "c"] {
      tab = on_the_bank()
      if effects_of(tab, key, meanwhile, button)
          != [key == "space", key == "m", key == "escape", key == "c"] {
        wrong.push("{key} while {meanwhile.name} {button}")
      }

      tab.store(:local, "ballots-across-the-river.muted", none)
      tab.close()
    }
  }

  expect wrong == []
}

test "Space and the button both work her trunk, and holding Space counts once" {
  tab = on_the_bank()
  tab.key_down("space")
  tab.key_repeat("space")
  tab.key_up("space")
  tab.click("Lift her trunk")
  tab.press("space")
  tab.press_in("Lift her trunk", "enter")
  tab.tap("Sweep her trunk")
  expect tab.is_visible("Lift her trunk")
}

test "muting is remembered, and Space still works her trunk after a click on Mute" {
  tab = on_the_bank()
  tab.click("Mute")
  tab.press("space")
  expect tab.is_visible("Lift her trunk")
  tab.reload()
  tab.click("Set off")
  expect tab.attribute("Mute", "aria-pressed") == "true"
  tab.press("m")
  expect tab.attribute("Mute", "aria-pressed") == "false"
}

test "the game pauses when the player goes to another tab" {
  tab = on_the_bank()
  tab.key_down("up")
  tab.hide()
  wait(10s)
  tab.show()
  tab.click("Carry on")
  wait(1500ms)
  expect position(tab) == [10, 17] and tab.is_visible("2:08 until dark")
}

test "no run of stray clicks and keys breaks the page" {
  set_time_limit(3m)
  on_the_bank().run_random_steps(60)
}

test "while the village cheers, M still mutes, and Space presses no button" {
  set_time_limit(3m)
  tab = on_the_bank()
  tab.click("Mute")
  tab.key_down("up")
  expect becomes_true(60s, () => position(tab)[0] == 45)
  wait(500ms)
  tab.press("space")
  after_space = tab.attribute("Mute", "aria-pressed")
  tab.press("m")
  expect [after_space, tab.attribute("Mute", "aria-pressed")] == ["true", "false"]
}

// Whether the repeats of a key that's already down, and letting it go, leave the page as it is.
fn does_no_more(tab: BrowserTab, key: Str) -> Bool {
  shown = tab.screen()
  var is_same = true
  for _ in 0..2 {
    tab.key_repeat(key)
    is_same = is_same and tab.screen() == shown
  }

  tab.key_up(key)
  is_same and tab.screen() == shown
}

test "holding Enter or Escape does no more than pressing it, on any control" {
  set_time_limit(5m)
  var repeating = List<Text>()
  for key in ["enter", "escape"] {
    for (is_paused, control) in [
      (false, "Mute"),
      (false, "Pause"),
      (false, "Sweep her trunk"),
      (true, "Carry on"),
      (true, "Restart this crossing"),
      (true, "Choose a river"),
      (true, "Open the chart"),
    ] {
      tab = on_the_bank()
      if is_paused { tab.click("Pause") }
      tab.focus(control)
      tab.key_down(key)
      if not does_no_more(tab, key) { repeating.push("{key} on {control}") }
      tab.close()
    }
  }

  expect repeating == []
}

test "no key that's held as she arrives dismisses either report" {
  set_time_limit(10m)
  (key, is_held_all_the_way, width, height) = each(
    ("space", true, 900, 600),
    ("space", false, 480, 480),
    ("enter", false, 480, 480),
    ("escape", false, 480, 480),
  )
  tab = on_the_bank()
  tab.resize(width, height)
  for (landing, title) in [(45, "Arrived at Amtola"), (11, "Home from Amtola")] {
    if is_held_all_the_way {
      tab.key_down(key)
      tab.click("Lift her trunk")
    }

    tab.key_down("up")
    expect becomes_true(60s, () => position(tab)[0] == landing)
    wait(500ms)
    tab.key_up("up")
    if not is_held_all_the_way { tab.key_down(key) }
    wait(2s)
    expect tab.count(css(".boxes")) == 1 and does_no_more(tab, key)
    expect tab.has_text(css("dialog h2"), title)

    // A fresh press still moves on.
    tab.press("enter")
    expect tab.count(css("dialog")) == 0
    hold(tab, "right", 300ms)
  }
}
