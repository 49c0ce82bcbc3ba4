import test_tabs { BoundingBox, BrowserTab, becomes_true, css, open_blank_tab, role, wait }
import ./drawing/soundings { band_of }
import ./helpers {
  flood_mark, hex_of, hold, map_color, marked_corner, on_the_bank, pilot_by_keys,
  pilot_by_keys_until, position, readings, unsounded, walk_blindly_with, way_line,
}
import ./rules/grid { Square, every_square }
import ./rules/journey { Journey }
import ./rules/riverbed { River }

with test_tabs

fn open_from_pause(tab: BrowserTab) {
  tab.click("Pause")
  tab.click("Open the chart")
  wait(500ms)
}

fn chosen_height(tab: BrowserTab) -> List<Text> { tab.texts(css("dialog [aria-pressed=true]")) }
fn channels(tab: BrowserTab) -> List<Text> { tab.texts(css(".chart .channels li")) }

fn chart_color(tab: BrowserTab, column: Int, row: Int, x: F64, y: F64) -> Text {
  map_color(tab, column, row, map: ".chart canvas", offset: at(x, y))
}

// The color just under a square's number, which is unsounded if it has no number.
fn patch_color(tab: BrowserTab, column: Int, row: Int) -> Text {
  chart_color(tab, column, row, 0.0, 0.25)
}

// The colors and the marks of row 9, from column 13 to 16.
fn row_nine(tab: BrowserTab) -> List<Text> {
  [13, 14, 15, 16].map(column => {
    is_marked = map_color(tab, column, 9, map: ".chart canvas", offset: marked_corner) == flood_mark
    patch_color(tab, column, 9) + if is_marked { " marked" } else { "" }
  })
}

// From here she feels 1.5, 1.6 and 2.1 m in row 9, but not the 1.6 m in column 13.
fn sound_row_nine(tab: BrowserTab) {
  hold(tab, "up", 5200ms)
  tab.press("space")
  wait(2s)
  hold(tab, "left", 400ms)
  wait(2s)
  tab.press("space")
}

test "the switch changes the chart's colors and nothing else, and shows no unfelt square" {
  set_time_limit(2m)
  tab = on_the_bank()
  sound_row_nine(tab)
  open_from_pause(tab)
  at_low_water: List<Text> = [unsounded, "#7ccbdc", "#2a6fb5 marked", "#9c1f33"]
  expect chosen_height(tab) == ["Low water"] and row_nine(tab) == at_low_water
  place = tab.bounding_box(css(".chart canvas"))
  tab.click("In flood")
  wait(500ms)
  expect row_nine(tab) == [unsounded, "#2a6fb5", "#9c1f33 marked", "#9c1f33"]
  expect chosen_height(tab) == ["In flood"] and tab.is_visible("Depths include the 0.3 m rise.")
  expect tab.bounding_box(css(".chart canvas")) == place and map_color(tab, 14, 9) == "#7ccbdc"

  tab.click("Close")
  expect tab.is_visible("Paused") and map_color(tab, 14, 9, map: "dialog canvas") == "#7ccbdc"
  tab.click("Open the chart")
  wait(500ms)
  expect chosen_height(tab) == ["Low water"] and row_nine(tab) == at_low_water
}

// Whether a square has a number in the ink of this depth, on a patch of its color.
fn is_written(tab: BrowserTab, square: Square, depth: Int) -> Bool {
  (column, row, band) = (square.column, square.row, band_of(depth))
  strip = List.filled_by(36, i => chart_color(tab, column, row, 0.02 * F64(i) - 0.36, 0.15))
  strip.has(band.ink) and patch_color(tab, column, row) == band.color
}

test "at the village it opens in flood, has every felt depth, and goes back to the report" {
  set_time_limit(5m)
  tab = on_the_bank()
  var shadow = Journey(River(:amtola, 12))
  walk_blindly_with(tab, edit shadow)
  tab.click("Open the chart")
  wait(500ms)
  expect chosen_height(tab) == ["In flood"] and channels(tab) == ["Channel 1: no known way."]
  for (height, rise) in [("In flood", 3), ("Low water", 0)] {
    tab.click(height)
    wait(500ms)
    for square, level in shadow.wader.soundings {
      expect is_written(tab, square, max(level + rise, 0)) == (level + rise > 0)
    }
  }

  tab.press("escape")
  expect tab.is_visible("Arrived at Amtola") and tab.count(css(".chart canvas")) == 0
  tab.click("Open the chart")
  expect chosen_height(tab) == ["In flood"]
  tab.click("Close")
  expect tab.is_visible("Arrived at Amtola")
}

// Whether the line of a way runs between columns 15 and 16 of row 16.
fn has_line(tab: BrowserTab, map: Str) -> Bool {
  [-0.06, 0.0, 0.06].any(y => map_color(tab, 15, 16, map: map, offset: at(0.75, y)) == way_line)
}

test "a way that she sounds on the way home is charted, until the crossing is restarted" {
  set_time_limit(10m)
  tab = on_the_bank()
  var shadow = Journey(River(:amtola, 12))
  pilot_by_keys(tab, edit shadow)
  tab.click("Start for home")
  wait(1s)
  shadow.start_home()
  pilot_by_keys_until(tab, edit shadow, it => it.wader.position.x < 14.0)
  expect has_line(tab, ".corner-map canvas")
  open_from_pause(tab)
  expect channels(tab) == ["Channel 1: a known way, 1.7 m at its deepest in flood."]
  expect has_line(tab, ".chart canvas") and patch_color(tab, 15, 16) == "#2a6fb5"
  expect not tab.is_visible("In flood") and not tab.is_visible("Low water")

  tab.press("escape")
  tab.click("Restart this crossing")
  open_from_pause(tab)
  expect channels(tab) == ["Channel 1: no known way."]
  expect not has_line(tab, ".chart canvas") and not has_line(tab, ".corner-map canvas")
}

// The part of Meghpara's river that's in the chart's frame, in meters. The map has 106 of its 118.
fn in_frame(tab: BrowserTab) -> BoundingBox {
  (frame, picture) = (tab.bounding_box(css(".frame")), tab.bounding_box(css(".chart canvas")))
  scale = picture.width / 106.0
  BoundingBox {
    x: 6.0 + (frame.x - picture.x) / scale,
    y: (frame.y - picture.y) / scale,
    width: frame.width / scale,
    height: frame.height / scale,
  }
}

type Mover = finger | arrows

// Moves the chart as far as it goes, toward the village and the rapids for 1, and away for -1.
fn move_to_corner(tab: BrowserTab, mover: Mover, way: F64) {
  match mover {
    :finger => for _ in 0..9 {
      tab.finger_down(css(".frame"), 180.0 + 150.0 * way, 100.0 + 60.0 * way)
      tab.finger_move(css(".frame"), 180.0 - 150.0 * way, 100.0 - 60.0 * way)
      tab.finger_up()
    }
    :arrows => for key in if way > 0.0 { ["right", "down"] } else { ["left", "up"] } {
      var last = in_frame(tab)
      loop {
        for _ in 0..8 { tab.press(key) }
        if replace(edit last, in_frame(tab)) == last { break }
      }
    }
  }

  wait(1s)
}

test "on a phone held either way it fills the screen, opens on her, and moves to every depth" {
  set_time_limit(5m)
  (width, height) = each((360, 640), (640, 360))
  mover = each(Mover.all)
  tab = open_blank_tab()
  tab.add_touch_screen()
  tab.resize(width, height)
  tab.visit("/?village=meghpara")
  tab.set_frame_rate(10)
  tab.click("Set off")
  hold(tab, "up", 4s)
  open_from_pause(tab)
  (screen, frame) = (tab.bounding_box(css("dialog")), tab.bounding_box(css(".frame")))
  expect screen == BoundingBox { x: 0.0, y: 0.0, width: F64(width), height: F64(height) }
  expect frame.width == screen.width and frame.height > 0.6 * screen.height
  expect not tab.overflows_horizontally(css("dialog"))

  // A square is 37 pixels across, and she's in the middle.
  opened = in_frame(tab)
  expect 1.5 * frame.width / opened.width > 37.0
  expect (opened.x + opened.width / 2.0 - F64(position(tab)[0])).abs() <= 0.6
  expect (opened.y + opened.height / 2.0 - F64(position(tab)[1])).abs() <= 0.6

  // The zoom buttons then lie over the last 6 m of the map, which are never under water.
  tab.click("In flood")
  move_to_corner(tab, mover, 1.0)
  far = in_frame(tab)
  expect (far.x + far.width).is_near(112.0, 0.1) and (far.y + far.height).is_near(33.0, 0.1)
  expect screen.width - tab.bounding_box("Zoom in").x < 6.0 * frame.width / far.width

  move_to_corner(tab, mover, -1.0)
  near = in_frame(tab)
  expect near.x.is_near(6.0, 0.1) and near.y.is_near(0.0, 0.1)
  expect near.width.is_near(opened.width, 0.01) and chosen_height(tab) == ["In flood"]
}

test "an arrow moves the chart by the same step, wherever the focus is" {
  tab = on_the_bank("/?village=meghpara")
  open_from_pause(tab)
  for target in ["Close", "Low water", "Zoom in", css(".zoomable-frame")] {
    before = tab.bounding_box(css(".chart canvas")).x
    tab.press_in(target, "right")
    wait(500ms)
    expect (before - tab.bounding_box(css(".chart canvas")).x).is_near(90.0, 1.0)
  }
}

// Her place, her readings and the daylight, and the river as it's painted around her.
fn state_of(tab: BrowserTab) -> List<Text> {
  painted = List.filled_by(20 * 10, i => {
    hex_of(tab.color_at(css(".scene"), 250.0 + 15.0 * F64(i % 20), 225.0 + 15.0 * F64(i / 20)))
  })

  [tab.name_of(css(".scene"))] + readings(tab) + tab.texts(role(:timer)) + painted
}

// She wades in until she's sliding, is interrupted, and then walks on for two seconds.
fn state_after(interrupt: fn(BrowserTab)) -> List<Text> {
  tab = on_the_bank()
  tab.set_reduced_motion(true)
  tab.key_down("up")
  expect becomes_true(10s, () => readings(tab)[2] != "0.0 m/s")
  interrupt(tab)
  tab.key_up("up")
  expect tab.is_visible("Paused")
  tab.click("Carry on")
  hold(tab, "up", 2s)
  tab.press("escape")
  wait(5s)
  state = state_of(tab)
  tab.close()
  state
}

test "a look at the chart while she's sliding leaves the journey just as a pause does" {
  set_time_limit(5m)
  charted = state_after(tab => {
    tab.press("c")
    wait(1s)
    expect chosen_height(tab) == ["Low water"]
    tab.click("In flood")
    opened = tab.bounding_box(css(".chart canvas"))
    tab.press("left")
    tab.press("down")
    wait(10s)
    moved = tab.bounding_box(css(".chart canvas"))
    expect moved.x > opened.x and moved.y < opened.y
    tab.press("escape")
  })

  expect charted == state_after(tab => tab.press("escape"))
}

test "C opens the chart from the pause too, but not with Ctrl, and a held Escape only closes it" {
  tab = on_the_bank()
  tab.press("ctrl+c")
  tab.press("escape")
  tab.press("ctrl+c")
  expect tab.is_visible("Paused")
  tab.press("c")
  expect chosen_height(tab) == ["Low water"]
  tab.key_down("escape")
  tab.key_repeat("escape")
  tab.key_up("escape")
  expect tab.is_visible("Paused")
  tab.press("space")
  expect tab.count(css("dialog")) == 0
}

test "C does nothing in the menu, or once she has arrived" {
  set_time_limit(3m)
  tab = on_the_bank()
  tab.key_down("up")
  expect becomes_true(60s, () => position(tab)[0] == 45)
  wait(500ms)
  tab.press("c")
  expect tab.count(css("dialog")) == 0
  wait(2s)
  tab.click("Restart this crossing")
  tab.press("escape")
  tab.click("Choose a river")
  tab.press("c")
  expect tab.count(css("dialog")) == 0 and tab.is_visible("Set off")
}
