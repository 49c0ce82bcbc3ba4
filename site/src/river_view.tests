// These read the main picture back, pixel by pixel. `shadow` is moved on in step with the page, and
// says where things should be.
import test_tabs { BrowserTab, TestColor, css, wait }
import ./drawing/soundings { band_of }
import ./helpers {
  flood_mark, hex_of, marked_corner, on_the_bank, pilot_by_keys, side_view_color, walk_blindly_with,
}
import ./rules/depth { Depth }
import ./rules/grid { every_square }
import ./rules/riverbed { River }
import ./rules/vector { Vector }

with test_tabs

const wide_screen = Vector { x: 2600.0, y: 700.0 }

// Widens the window until most of the river is in view, and lets the camera come to rest.
fn settled_camera(tab: BrowserTab, shadow: Journey) -> Camera {
  tab.resize(Int(wide_screen.x), Int(wide_screen.y))
  wait(3s)
  following(shadow, wide_screen)
}

fn color_in_world(tab: BrowserTab, view_from: Camera, point: Vector) -> TestColor {
  pixel = (point - view_from.top_left()) * view_from.scale
  tab.color_at(css(".scene"), pixel.x, pixel.y)
}

// The depth that the rules give a square, and which points of it the page has inked.
data Numeral { depth: Depth, is_inked: List<Bool> }

fn read_numerals(tab: BrowserTab, shadow: Journey) -> List<Numeral> {
  view_from = settled_camera(tab, shadow)
  var numerals = List<Numeral>()
  for square, _ in shadow.wader.soundings {
    depth = shadow.wader.charted_depth(square) else continue
    if depth == 0 or not view_from.sees(square.center(), -0.5) { continue }
    has_pale_ink = band_of(depth) is :sliding | :too_deep
    is_inked = List.filled_by(26 * 12, i => {
      offset = at(F64(i % 26) - 12.5, F64(i / 26) - 5.5) * 0.032
      (color_in_world(tab, view_from, square.center() + offset).g > 135) == has_pale_ink
    })

    numerals.push(Numeral { depth, is_inked })
  }

  numerals
}

fn Numeral.difference_from(self, other: Numeral) -> Int {
  List.filled_by(@is_inked.size, i => @is_inked[i] != other.is_inked[i]).count(differs => differs)
}

// Fonts differ, so the numbers of the way out serve as samples of what each depth looks like.
test "on the way home, the numbers on the water include the rise" {
  set_time_limit(5m)
  tab = on_the_bank()
  var shadow = Journey(River(:amtola, 12))
  walk_blindly_with(tab, edit shadow)
  samples = read_numerals(tab, shadow)
  tab.click("Start for home")
  shadow.start_home()
  known = read_numerals(tab, shadow).filter(it => samples.any(sample => sample.depth == it.depth))
  readings = known.filter_map(it => samples.min_by(sample => sample.difference_from(it))?.depth)
  expect readings == known.map(it => it.depth)

  // These three were 1.1, 1.0 and 1.3 m on the way out.
  expect readings == [14, 13, 16]
}

// The odd boxes ride on her left and the even ones on her right. She has to be facing the village.
fn boxes_on_her_back(tab: BrowserTab, shadow: Journey) -> Text {
  view_from = settled_camera(tab, shadow)
  corners =
    List.filled_by(6, i => at(0.58 * F64(i / 2) - 1.39, if i % 2 == 0 { -0.58 } else { 0.14 }))
  corners.map(it => tin_name(color_in_world(tab, view_from, shadow.wader.position + it))).join(" ")
}

// In the side view, each box is read just above its bottom, from 1.8 m up to 2.8 m.
fn boxes_at_her_side(tab: BrowserTab) -> Text {
  corners = List.filled_by(6, i => at(if i % 2 == 0 { -0.92 } else { -0.36 }, 1.88 + 0.2 * F64(i)))
  corners.map(it => tin_name(side_view_color(tab, it.x, it.y))).join(" ")
}

fn tin_name(color: TestColor) -> Text {
  match hex_of(color) {
    "#fbf3dd" => "dry"
    "#3d566b" => "wet"
    else => hex_of(color)
  }
}

test "both pictures paint each box as dry or wet, just as it is" {
  set_time_limit(5m)
  tab = on_the_bank()
  var shadow = Journey(River(:amtola, 12))
  expect boxes_on_her_back(tab, shadow) == "dry dry dry dry dry dry"
  expect boxes_at_her_side(tab) == "dry dry dry dry dry dry"
  tab.resize(900, 600)
  walk_blindly_with(tab, edit shadow)
  expect boxes_on_her_back(tab, shadow) == "wet wet wet wet wet dry"
  expect boxes_at_her_side(tab) == "wet wet wet wet wet dry"
}

test "the water has a mark on each felt square from 1.6 to 1.8 m, and on no other" {
  set_time_limit(5m)
  tab = on_the_bank()
  var shadow = Journey(River(:amtola, 12))
  pilot_by_keys(tab, edit shadow)
  view_from = settled_camera(tab, shadow)
  in_view = every_square().filter(square => view_from.sees(square.center(), -0.75))
  marked = in_view.filter(square => {
    hex_of(color_in_world(tab, view_from, square.center() + marked_corner)) == flood_mark
  })

  expect marked.size >= 10
  expect marked == in_view.filter(square => 16 <= (shadow.wader.soundings.get(square) else 0) <= 18)
}

fn is_way_green(color: TestColor) -> Bool { color.g > color.r + 80 and color.g > color.b + 40 }

// The colors along the middle of row 11, every 4 cm for 80 cm from a point.
fn colors_from(tab: BrowserTab, view_from: Camera, x: F64) -> List<TestColor> {
  List.filled_by(21, i => color_in_world(tab, view_from, at(x + 0.04 * F64(i), 17.25)))
}

// Row 11 of this river happens to be a ford, even in flood.
test "a way is on the water only on the way home, where it hides no depth" {
  set_time_limit(5m)
  tab = on_the_bank("/?village=amtola&river=11")
  var shadow = Journey(River(:amtola, 11))
  walk_blindly_with(tab, edit shadow)
  expect not colors_from(tab, settled_camera(tab, shadow), 34.1).any(is_way_green)
  tab.click("Start for home")
  shadow.start_home()
  view_from = settled_camera(tab, shadow)
  expect colors_from(tab, view_from, 34.1).count(is_way_green) >= 14

  // The number in column 24 is in dark ink on a pale tile.
  number = colors_from(tab, view_from, 36.35)
  expect not number.any(is_way_green)
  expect number.any(color => color.g < 90) and number.any(color => color.g > 170)
}
