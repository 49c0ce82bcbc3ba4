// What the page's tests share. What needs no page is in rules/fixtures.tests.
//
// Most of them play Amtola's first river. She sets off along row 11 of its bed, whose depths from
// column 10 to column 23 are 0.4, 1.0, 1.0, 1.0, 1.1, 1.0, 1.4, 2.1, 2.7, 2.4, 2.4, 2.1, 1.4 and
// 0.8 m.
import test_tabs { BrowserTab, TestColor, becomes_true, css, open_tab, wait }
import ./rules/fixtures { advance_a_tenth, walk_across }
import ./rules/journey { Journey, Orders }
import ./rules/pilot { Pilot }
import ./rules/vector { Vector }

pub fn on_the_bank(address: Str = "/") -> BrowserTab {
  tab = open_tab(address)
  tab.resize(900, 600)
  tab.set_frame_rate(10)
  tab.click("Set off")
  wait(1s)
  tab
}

// Her meters across the river and down it, from the canvas's label.
pub fn position(tab: BrowserTab) -> List<Int> {
  tab.name_of(css(".scene")).words().list().filter_map(word => word.utf8()?.to_int())
}

pub fn hold(tab: BrowserTab, key: Str, time: Duration) {
  tab.key_down(key)
  wait(time)
  tab.key_up(key)
  wait(1s)
}

pub fn walk_blindly_across(tab: BrowserTab) {
  tab.key_down("up")
  expect becomes_true(90s, () => tab.count(css(".boxes")) == 1)
  tab.key_up("up")
}

// `shadow` is the same journey, played by the rules alone, which says what the page should show.
pub fn walk_blindly_with(tab: BrowserTab, edit shadow: Journey) {
  walk_blindly_across(tab)
  _ = walk_across(edit shadow)
}

// The depth, her weight on her feet, how fast she's sliding and how many boxes are dry.
pub fn readings(tab: BrowserTab) -> List<Text> { tab.texts(css(".load dd")) }

// The color of a square on one of Amtola's maps, which show 44 m of the 56 m from side to side.
// It's read at `offset` meters from the square's center.
pub fn map_color(
  tab: BrowserTab,
  column: Int,
  row: Int,
  map: Str = ".corner-map canvas",
  offset: Vector = Vector {},
) -> Text {
  scale = tab.bounding_box(css(map)).width / 44.0
  color = tab.color_at(
    css(map),
    (1.5 * F64(column) + 0.75 + offset.x - 6.0) * scale,
    (1.5 * F64(row) + 0.75 + offset.y) * scale,
  )
  hex_of(color)
}

// The side view's color at a point that's so many meters ahead of her and above the bed.
pub fn side_view_color(tab: BrowserTab, ahead: F64, above: F64) -> TestColor {
  scale = tab.bounding_box(css(".load canvas")).width / 280.0
  tab.color_at(css(".load canvas"), (131.6 + 46.0 * ahead) * scale, (176.0 - 46.0 * above) * scale)
}

pub fn hex_of(color: TestColor) -> Text { "#{color.r.hex(2)}{color.g.hex(2)}{color.b.hex(2)}" }

pub const unsounded = "#dcc69a"
pub const way_line = "#12873c"
pub const flood_mark = "#ffd83d"

// Where a square's flood mark is, from its center.
pub const marked_corner = Vector { x: 0.48, y: -0.48 }

// Plays a crossing on the keys, as the pilot would. `shadow` is moved on in step with the page, so
// that the pilot has something to look at.
pub fn pilot_by_keys(tab: BrowserTab, edit shadow: Journey) {
  pilot_by_keys_until(tab, edit shadow, it => not it.is_under_way())
}

pub fn pilot_by_keys_until(tab: BrowserTab, edit shadow: Journey, is_done: fn(Journey) -> Bool) {
  var pilot = Pilot(), last = Orders {}, unplayed = 0s
  while not is_done(shadow) {
    orders = pilot.orders(shadow)
    if orders != last {
      wait(replace(edit unplayed, 0s))
      change_keys(tab, last, orders)
    }

    advance_a_tenth(edit shadow, orders)
    unplayed += 100ms
    last = orders
  }

  wait(unplayed)
  change_keys(tab, last, Orders { is_sweeping: last.is_sweeping })
  wait(2s)
}

fn change_keys(tab: BrowserTab, from: Orders, to: Orders) {
  if from.is_sweeping != to.is_sweeping { tab.press("space") }
  for (key, was_down, is_down) in [
    ("up", from.pace > 0.0, to.pace > 0.0),
    ("left", from.turn < 0.0, to.turn < 0.0),
    ("right", from.turn > 0.0, to.turn > 0.0),
  ] {
    if is_down and not was_down { tab.key_down(key) }
    if was_down and not is_down { tab.key_up(key) }
  }
}
