import test_tabs { BrowserTab, css, wait }
import ./helpers { hold, on_the_bank, position, readings }

with test_tabs

test "she walks at 2.6 m a second while a key is held, and stops when it's let go" {
  tab = on_the_bank()
  hold(tab, each("up", "w"), 2s)
  wait(1s)
  expect position(tab) == [15, 17]
}

test "she turns left to face upstream, and can walk backward" {
  (left, up, down) = each(("left", "up", "down"), ("a", "w", "s"))
  tab = on_the_bank()
  hold(tab, left, 900ms)
  hold(tab, up, 2s)
  expect position(tab) == [10, 11]
  hold(tab, down, 2s)
  expect position(tab) == [10, 14]
}

test "she turns right to face downstream" {
  tab = on_the_bank()
  hold(tab, each("right", "d"), 900ms)
  hold(tab, "up", 2s)
  expect position(tab) == [10, 22]
}

test "she keeps walking until both of the keys that walk her are let go" {
  tab = on_the_bank()
  tab.key_down("w")
  hold(tab, "up", 1s)
  tab.key_up("w")
  wait(2s)
  expect position(tab) == [15, 17]
}

test "all four arrows together neither move her nor turn her" {
  tab = on_the_bank()
  arrows = ["up", "down", "left", "right"]
  for key in arrows { tab.key_down(key) }
  wait(2s)
  expect position(tab) == [10, 17]
  for key in arrows { tab.key_up(key) }
  hold(tab, "up", 2s)
  expect position(tab) == [15, 17]
}

test "the browser's own shortcuts don't move her" {
  tab = on_the_bank()
  tab.key_down(each("ctrl", "alt", "meta"))
  hold(tab, "s", 2s)
  expect position(tab) == [10, 17]
}

test "she follows a pointer only while it's pressed" {
  tab = on_the_bank()
  tab.point_at(css(".scene"), 380.0, 480.0)
  wait(1s)
  expect position(tab) == [10, 17]
  tab.pointer_down()
  wait(3s)
  tab.pointer_up()
  wait(1s)
  stopped_at = position(tab)
  expect stopped_at[1] >= 21
  wait(2s)
  expect position(tab) == stopped_at
}

test "she turns toward a pointer that's upstream of her" {
  tab = on_the_bank()
  tab.point_at(css(".scene"), 380.0, 130.0)
  tab.pointer_down()
  wait(3s)
  expect position(tab)[1] <= 12
}

test "a key wins over the mouse, which leads her once the key is let go" {
  tab = on_the_bank()
  tab.key_down("down")
  tab.point_at(css(".scene"), 800.0, 300.0)
  tab.pointer_down()
  wait(2s)
  expect position(tab) == [7, 17]
  tab.key_up("down")
  wait(3s)
  expect position(tab) == [14, 16]
}

test "her trunk sweeps while the pointer leads her, so she stops short of the hole" {
  set_time_limit(2m)
  tab = on_the_bank()
  tab.press("space")
  tab.point_at(css(".scene"), 800.0, 300.0)
  tab.pointer_down()
  wait(18s)
  expect position(tab)[0] == 25 and readings(tab)[3] == "6 of 6"
}

test "she stops when a touch is interrupted" {
  tab = on_the_bank()
  tab.finger_down(css(".scene"), 700.0, 300.0)
  wait(1s)
  tab.cancel_touch()
  wait(3s)
  expect 12 <= position(tab)[0] <= 13
}

test "she keeps following a finger after another has brushed the screen" {
  tab = on_the_bank()
  tab.finger_down(css(".scene"), 800.0, 300.0)
  tab.finger_down(css(".scene"), 450.0, 480.0, finger: 2)
  tab.finger_up(finger: 2)
  wait(2s)
  expect position(tab)[0] >= 14
}

// These three fingers are ahead of her, upstream of her and downstream of her.
fn put_down(tab: BrowserTab, finger: Int) {
  (x, y) = [(800.0, 300.0), (380.0, 130.0), (380.0, 480.0)][finger - 1]
  tab.finger_down(css(".scene"), x, y, finger: finger)
}

fn where_she_goes(pressed: [Int], lifted: [Int]) -> List<Int> {
  tab = on_the_bank()
  for finger in pressed { put_down(tab, finger) }
  for finger in lifted { tab.finger_up(finger: finger) }
  wait(2s)
  reached = position(tab)
  tab.close()
  reached
}

test "whichever fingers come and go, she follows the latest one that's still down" {
  set_time_limit(5m)
  lifted = each<List<Int>>([], [1], [2], [3], [1, 3], [3, 2], [2, 1], [2, 3, 1])
  latest = [1, 2, 3].last_where(finger => not lifted.has(finger))
  expected = if latest is some(finger) { where_she_goes([finger], []) } else { [10, 17] }
  expect where_she_goes([1, 2, 3], lifted) == expected
  expect (expected == [10, 17]) == (latest is none)
}

test "only the mouse's main button leads her or works her trunk" {
  tab = on_the_bank()
  tab.right_click(each(css(".scene"), "Sweep her trunk"))
  wait(1s)
  expect position(tab) == [10, 17] and tab.is_visible("Sweep her trunk")
}
