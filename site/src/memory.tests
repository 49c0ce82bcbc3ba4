// A closed screen that's kept shows here as its elements, which are at least 30 KB.
import test_tabs { BrowserTab, wait }
import ./helpers { on_the_bank }

with test_tabs

fn press_each(tab: BrowserTab, keys: [Str]) {
  for key in keys {
    tab.press(key)
    wait(100ms)
  }
}

test "twenty looks at the chart keep no more memory than two" {
  set_time_limit(5m)
  tab = on_the_bank("/?village=meghpara")
  tab.resize(1280, 800)
  for _ in 0..2 { press_each(tab, ["c", "escape", "escape"]) }
  after_two = tab.memory()
  for _ in 2..20 { press_each(tab, ["c", "escape", "escape"]) }
  expect tab.memory() - after_two < 30_000
}
