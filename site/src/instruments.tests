import test_tabs { BrowserTab, becomes_true, css, wait }
import ./helpers {
  flood_mark, hold, map_color, marked_corner, on_the_bank, pilot_by_keys, position, readings,
  side_view_color, unsounded, walk_blindly_across, way_line,
}
import ./rules/journey { Journey }
import ./rules/riverbed { River }
import ./rules/vector { Vector }

with test_tabs

test "the readings follow her from the bank into a hole" {
  tab = on_the_bank()
  expect readings(tab) == ["0.0 m", "100%", "0.0 m/s", "6 of 6"]
  tab.key_down("up")
  wait(4s)
  expect readings(tab) == ["1.0 m", "86%", "0.0 m/s", "6 of 6"]
  expect becomes_true(5s, () => readings(tab)[0] == "2.1 m")
  expect readings(tab) == ["2.1 m", "35%", "1.0 m/s", "4 of 6"]
}

// The clock and the names of the readings, where they're in the color of an alarm.
fn in_red(tab: BrowserTab) -> List<Text> { tab.texts(css("[role=timer].alarm, .load .alarm dt")) }

test "the clock turns red in its last 20 seconds, and so do a fast slide and a wet box" {
  set_time_limit(5m)
  tab = on_the_bank()
  tab.resize(480, 480)
  wait(108500ms)
  expect tab.is_visible("0:21 until dark") and in_red(tab) == []
  wait(2s)
  expect in_red(tab) == ["0:19 until dark"]

  tab.click("Pause")
  tab.click("Restart this crossing")
  tab.key_down("up")
  expect becomes_true(10s, () => readings(tab)[0] == "1.4 m")
  expect readings(tab)[2..] == ["0.2 m/s", "6 of 6"] and in_red(tab) == []
  expect becomes_true(5s, () => readings(tab)[0] == "2.1 m")
  expect readings(tab)[2..] == ["1.0 m/s", "4 of 6"] and in_red(tab) == ["Sliding", "Dry boxes"]
}

// Whether the side view shows water at this height, in the open space ahead of her.
fn is_muddy_at(tab: BrowserTab, meters: F64) -> Bool {
  color = side_view_color(tab, 3.05, meters)
  color.r > color.b + 30
}

test "the side view has the water at the depth where she stands" {
  tab = on_the_bank()
  expect not is_muddy_at(tab, 0.2)
  hold(tab, "up", 3500ms)
  expect readings(tab)[0] == "1.0 m"
  expect is_muddy_at(tab, 0.9) and not is_muddy_at(tab, 1.1)
}

test "the map gains the squares that her trunk sweeps, and no others" {
  tab = on_the_bank()
  hold(tab, "up", 5200ms)
  expect position(tab) == [23, 17]
  expect map_color(tab, 17, 11) == unsounded and map_color(tab, 16, 12) == unsounded
  tab.press("space")
  wait(3s)
  expect map_color(tab, 17, 11) == "#9c1f33" and map_color(tab, 16, 12) == "#2a6fb5"
  expect map_color(tab, 19, 11) == unsounded and map_color(tab, 15, 15) == unsounded
}

test "a hole shows in the river only once she has felt it" {
  tab = on_the_bank()
  hold(tab, "up", 5200ms)
  wait(2s)

  // The camera is now centered 2.5 m ahead of her, just by the 2.1 m square.
  before = tab.color_at(css(".scene"), 462.0, 340.0)
  tab.press("space")
  wait(3s)
  tab.press("space")
  wait(2s)
  after = tab.color_at(css(".scene"), 462.0, 340.0)
  expect before.g > before.b + 30 and before.g > 95
  expect after.r > 140 and after.g < 70
}

// Of 1.4, 1.7 and 2.1 m, which she has felt, and 1.7 m, which she hasn't, those that have a mark.
fn marks_on(tab: BrowserTab, map: Str) -> List<Bool> {
  [(16, 11), (16, 12), (17, 11), (13, 9)].map(((column, row)) => {
    map_color(tab, column, row, map: map, offset: marked_corner) == flood_mark
  })
}

test "every map marks a felt square that the flood will drown, until she starts for home" {
  set_time_limit(5m)
  tab = on_the_bank()
  tab.resize(1000, 800)
  hold(tab, "up", 5200ms)
  tab.press("space")
  wait(3s)
  tab.press("space")
  expect marks_on(tab, ".corner-map canvas") == [false, true, false, false]
  expect map_color(tab, 16, 12) == "#2a6fb5" and tab.is_visible("Drowns in flood")
  tab.press("escape")
  expect marks_on(tab, "dialog canvas") == [false, true, false, false]
  tab.click("Restart this crossing")
  wait(1s)
  expect marks_on(tab, ".corner-map canvas") == [false, false, false, false]

  // The pilot feels all four.
  var shadow = Journey(River(:amtola, 12))
  pilot_by_keys(tab, edit shadow)
  expect marks_on(tab, "dialog canvas") == [false, true, false, true]
  tab.click("Start for home")
  wait(1s)
  expect marks_on(tab, ".corner-map canvas") == [false, false, false, false]
  expect not tab.is_visible("Drowns in flood")
}

// Whether the line of a way crosses from column 11 to column 12, in rows 10, 11 and 12.
fn lines_on(tab: BrowserTab, map: Str) -> List<Bool> {
  [10, 11, 12].map(row => map_color(tab, 11, row, map: map, offset: Vector { x: 0.75 }) == way_line)
}

// Row 11 of this river happens to be a ford, even in flood.
test "a way is on every map as soon as it's known, and goes with its soundings" {
  set_time_limit(5m)
  tab = on_the_bank("/?village=amtola&river=11")
  tab.resize(1000, 800)
  tab.key_down("up")
  expect becomes_true(30s, () => position(tab)[0] >= 37)
  expect lines_on(tab, ".corner-map canvas") == [false, false, false]
  expect becomes_true(5s, () => position(tab)[0] >= 41)
  expect lines_on(tab, ".corner-map canvas") == [false, true, false]
  tab.press("escape")
  tab.key_up("up")
  expect lines_on(tab, "dialog canvas") == [false, true, false]
  tab.click("Carry on")
  walk_blindly_across(tab)
  expect lines_on(tab, "dialog canvas") == [false, true, false]
  tab.click("Restart this crossing")
  wait(1s)
  expect lines_on(tab, ".corner-map canvas") == [false, false, false]
}
