import test_tabs { css, wait }
import ./helpers { hold, on_the_bank, position }

with test_tabs

test "she walks at 2.6 m a second while a key is held, and stops when it's let go" {
  tab = on_the_bank()
  hold(tab, each("up", "w"), 2s)
  wait(1s)
  expect position(tab) == [15, 17]
}

test "she turns left to face upstream, and can walk backward" {
  tab = on_the_bank()
  hold(tab, "left", 900ms)
  hold(tab, "up", 2s)
  expect position(tab) == [10, 11]
  hold(tab, "down", 2s)
  expect position(tab) == [10, 14]
}

test "she follows a pointer only while it's pressed" {
  tab = on_the_bank()
  tab.point_at(css(".scene"), 380.0, 480.0)
  wait(1s)
  expect position(tab) == [10, 17]
  tab.pointer_down()
  wait(3s)
  tab.pointer_up()
  wait(1s)
  stopped_at = position(tab)
  expect stopped_at[1] >= 21
  wait(2s)
  expect position(tab) == stopped_at
}

test "she stops when a touch is interrupted" {
  tab = on_the_bank()
  tab.finger_down(css(".scene"), 700.0, 300.0)
  wait(1s)
  tab.cancel_touch()
  wait(3s)
  expect 12 <= position(tab)[0] <= 13
}
