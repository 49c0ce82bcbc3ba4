// A closed screen that's kept shows here as its elements, which are over 50 KB. A canvas's pixels
// don't count, so test/memory.py measures those.
import test_tabs { BrowserTab, css, wait }
import ./helpers { on_the_bank, walk_blindly_across }

with test_tabs

// Tabbing out of the page pauses the game, and leaves the focus nowhere.
type Step = press(Text) | click(Text) | click_river | tab_out | cross

fn take_steps(tab: BrowserTab, steps: [Step], times: Int = 1) {
  for _ in 0..times {
    for step in steps {
      match step {
        :press(key) => tab.press(key)
        :click(button) => tab.click(button)
        :click_river => tab.click(css(".scene"))
        :tab_out => {
          tab.focus("Sweep her trunk")
          tab.press("tab")
        }
        :cross => walk_blindly_across(tab)
      }

      wait(100ms)
    }
  }
}

test "twenty looks at the chart keep no more memory than two" {
  set_time_limit(5m)
  tab = on_the_bank("/?village=meghpara")
  tab.resize(1280, 800)
  look: List<Step> = [:press("c"), :press("escape"), :press("escape")]
  take_steps(tab, look, times: 2)
  after_two = tab.memory()
  take_steps(tab, look, times: 18)
  expect tab.memory() - after_two < 30_000
}

// The bytes that are kept by four more times round some screens.
fn growth(approach: [Step], round: [Step]) -> Int {
  tab = on_the_bank("/?village=amtola&river=106")
  tab.resize(480, 480)
  take_steps(tab, approach)
  take_steps(tab, round, times: 3)
  before = tab.memory()
  take_steps(tab, round, times: 4)
  tab.memory() - before
}

test "no way round the pause, the chart and the menu keeps memory, wherever the focus was" {
  set_time_limit(10m)
  (approach, round) = each<(List<Step>, List<Step>)>(
    ([], [:press("escape"), :press("escape")]),
    ([], [:press("c"), :click("Close"), :click("Carry on")]),
    ([], [:click("Pause"), :click("Open the chart"), :press("escape"), :press("enter")]),
    ([], [:press("escape"), :click("Restart this crossing")]),
    ([], [:press("escape"), :click("Choose a river"), :click("Set off")]),
    ([:press("escape")], [:press("c"), :press("escape")]),
    ([:click_river, :press("c")], [:click("Close"), :click("Open the chart")]),
    ([:tab_out], [:press("c"), :press("escape")]),
    ([:tab_out], [:click("Carry on"), :tab_out]),
  )
  expect growth(approach, round) < 30_000
}

test "no way round the reports keeps memory" {
  set_time_limit(10m)
  (approach, round) = each<(List<Step>, List<Step>)>(
    ([:cross], [:click("Open the chart"), :click("Close")]),
    ([:tab_out, :click("Carry on"), :cross], [:click("Open the chart"), :press("escape")]),
    ([], [:cross, :click("Restart this crossing")]),
    ([:cross, :click("Start for home")], [:cross, :click("Restart this crossing")]),
  )
  expect growth(approach, round) < 30_000
}
