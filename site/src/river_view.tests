// These read the main picture back, pixel by pixel. `shadow` is moved on in step with the page, and
// says where things should be.
import math { pi }
import test_tabs { BoundingBox, BrowserTab, TestColor, css, wait }
import ./drawing/clearing { Clearing, Panel }
import ./drawing/elephant
import ./drawing/soundings { band_of }
import ./helpers {
  flood_mark, hex_of, hold, marked_corner, on_the_bank, pilot_by_keys, position, side_view_color,
  walk_blindly_across, walk_blindly_with,
}
import ./rules/depth { Depth }
import ./rules/fixtures { standing_at }
import ./rules/grid { every_square }
import ./rules/riverbed { River }
import ./rules/vector { Vector, turn_between }

with test_tabs

const wide_screen = Vector { x: 2600.0, y: 700.0 }

// Widens the window until most of the river is in view, and lets the camera come to rest.
fn settled_camera(tab: BrowserTab, shadow: Journey) -> Camera {
  tab.resize(Int(wide_screen.x), Int(wide_screen.y))
  wait(3s)
  following(shadow, wide_screen)
}

fn color_in_world(tab: BrowserTab, view_from: Camera, point: Vector) -> TestColor {
  pixel = (point - view_from.top_left()) * view_from.scale
  tab.color_at(css(".scene"), pixel.x, pixel.y)
}

// The depth that the rules give a square, and which points of it the page has inked.
data Numeral { depth: Depth, is_inked: List<Bool> }

fn read_numerals(tab: BrowserTab, shadow: Journey) -> List<Numeral> {
  view_from = settled_camera(tab, shadow)
  var numerals = List<Numeral>()
  for square, _ in shadow.wader.soundings {
    depth = shadow.wader.charted_depth(square) else continue
    if depth == 0 or not view_from.sees(square.center(), -0.5) { continue }
    has_pale_ink = band_of(depth) is :sliding | :too_deep
    is_inked = List.filled_by(26 * 12, i => {
      offset = at(F64(i % 26) - 12.5, F64(i / 26) - 5.5) * 0.032
      (color_in_world(tab, view_from, square.center() + offset).g > 135) == has_pale_ink
    })

    numerals.push(Numeral { depth, is_inked })
  }

  numerals
}

fn Numeral.difference_from(self, other: Numeral) -> Int {
  List.filled_by(@is_inked.size, i => @is_inked[i] != other.is_inked[i]).count(differs => differs)
}

// Fonts differ, so the numbers of the way out serve as samples of what each depth looks like.
test "on the way home, the numbers on the water include the rise" {
  set_time_limit(5m)
  tab = on_the_bank()
  var shadow = Journey(River(:amtola, 12))
  walk_blindly_with(tab, edit shadow)
  samples = read_numerals(tab, shadow)
  tab.click("Start for home")
  shadow.start_home()
  known = read_numerals(tab, shadow).filter(it => samples.any(sample => sample.depth == it.depth))
  readings = known.filter_map(it => samples.min_by(sample => sample.difference_from(it))?.depth)
  expect readings == known.map(it => it.depth)

  // These three were 1.1, 1.0 and 1.3 m on the way out.
  expect readings == [14, 13, 16]
}

// The odd boxes ride on her left and the even ones on her right. She has to be facing the village.
fn boxes_on_her_back(tab: BrowserTab, shadow: Journey) -> Text {
  view_from = settled_camera(tab, shadow)
  corners =
    List.filled_by(6, i => at(0.58 * F64(i / 2) - 1.39, if i % 2 == 0 { -0.58 } else { 0.14 }))
  corners.map(it => tin_name(color_in_world(tab, view_from, shadow.wader.position + it))).join(" ")
}

// In the side view, each box is read just above its bottom, from 1.8 m up to 2.8 m.
fn boxes_at_her_side(tab: BrowserTab) -> Text {
  corners = List.filled_by(6, i => at(if i % 2 == 0 { -0.92 } else { -0.36 }, 1.88 + 0.2 * F64(i)))
  corners.map(it => tin_name(side_view_color(tab, it.x, it.y))).join(" ")
}

fn tin_name(color: TestColor) -> Text {
  match hex_of(color) {
    "#fbf3dd" => "dry"
    "#3d566b" => "wet"
    else => hex_of(color)
  }
}

test "both pictures paint each box as dry or wet, just as it is" {
  set_time_limit(5m)
  tab = on_the_bank()
  var shadow = Journey(River(:amtola, 12))
  expect boxes_on_her_back(tab, shadow) == "dry dry dry dry dry dry"
  expect boxes_at_her_side(tab) == "dry dry dry dry dry dry"
  tab.resize(900, 600)
  walk_blindly_with(tab, edit shadow)
  expect boxes_on_her_back(tab, shadow) == "wet wet wet wet wet dry"
  expect boxes_at_her_side(tab) == "wet wet wet wet wet dry"
}

test "the water has a mark on each felt square from 1.6 to 1.8 m, and on no other" {
  set_time_limit(5m)
  tab = on_the_bank()
  var shadow = Journey(River(:amtola, 12))
  pilot_by_keys(tab, edit shadow)
  view_from = settled_camera(tab, shadow)
  in_view = every_square().filter(square => view_from.sees(square.center(), -0.75))
  marked = in_view.filter(square => {
    hex_of(color_in_world(tab, view_from, square.center() + marked_corner)) == flood_mark
  })

  expect marked.size >= 10
  expect marked == in_view.filter(square => 16 <= (shadow.wader.soundings.get(square) else 0) <= 18)
}

fn is_way_green(color: TestColor) -> Bool { color.g > color.r + 80 and color.g > color.b + 40 }

// The colors along the middle of row 11, every 4 cm for 80 cm from a point.
fn colors_from(tab: BrowserTab, view_from: Camera, x: F64) -> List<TestColor> {
  List.filled_by(21, i => color_in_world(tab, view_from, at(x + 0.04 * F64(i), 17.25)))
}

// Row 11 of this river happens to be a ford, even in flood.
test "a way is on the water only on the way home, where it hides no depth" {
  set_time_limit(5m)
  tab = on_the_bank("/?village=amtola&river=11")
  var shadow = Journey(River(:amtola, 11))
  walk_blindly_with(tab, edit shadow)
  expect not colors_from(tab, settled_camera(tab, shadow), 34.1).any(is_way_green)
  tab.click("Start for home")
  shadow.start_home()
  view_from = settled_camera(tab, shadow)
  expect colors_from(tab, view_from, 34.1).count(is_way_green) >= 14

  // The number in column 24 is in dark ink on a pale tile.
  number = colors_from(tab, view_from, 36.35)
  expect not number.any(is_way_green)
  expect number.any(color => color.g < 90) and number.any(color => color.g > 170)
}

const tail_tuft = "#37353c"

// The pixels of a phone's screen, `step` apart and within `reach` of a point, that have her hide.
fn hide_around(
  tab: BrowserTab,
  screen: Vector,
  middle: Vector,
  reach: Int,
  step: Int,
) -> List<Vector> {
  var found = List<Vector>()
  for down in -reach..=reach by step {
    for across in -reach..=reach by step {
      pixel = middle + at(F64(across), F64(down))
      if not (0.0 <= pixel.x < screen.x and 0.0 <= pixel.y < screen.y) { continue }
      color = hex_of(tab.color_at(css(".scene"), pixel.x, pixel.y))
      if color == elephant.hide or color == elephant.hide_dark or color == tail_tuft {
        found.push(pixel)
      }
    }
  }

  found
}

fn middle_of(pixels: [Vector]) -> Vector {
  at(pixels.sum(it => it.x), pixels.sum(it => it.y)) / F64(pixels.size)
}

fn find_her(tab: BrowserTab, screen: Vector) -> List<Vector> {
  glimpses = hide_around(tab, screen, screen / 2.0, 320, 14)
  expect not glimpses.is_empty()
  hide_around(tab, screen, middle_of(glimpses), 99, 3)
}

fn covers(tab: BrowserTab) -> List<BoundingBox> {
  tab.bounding_boxes(css(".hud .panel, .hud button, .advice p"))
}

fn is_on_screen(box: BoundingBox, screen: Vector) -> Bool {
  box.x >= 0.0 and box.x + box.width <= screen.x and box.y >= 0.0 and box.y + box.height <= screen.y
}

// Whether all within `margin` pixels of a point is on the screen, with nothing over it.
fn is_in_sight(pixel: Vector, margin: F64, screen: Vector, panels: [BoundingBox]) -> Bool {
  (x, y, side) = (pixel.x - margin, pixel.y - margin, 2.0 * margin)
  box = BoundingBox { x, y, width: side, height: side }
  is_on_screen(box, screen) and not panels.any(panel => panel.overlaps(box))
}

test "on a phone, she's in view by the rapids and by the bridge, and a finger leads her there" {
  set_time_limit(10m)
  screen = each(at(640.0, 360.0), at(360.0, 640.0))
  (moves, below_bridge) = each<(List<(Text, Duration)>, Int)>(
    ([("right", 900ms), ("up", 5s), ("left", 1400ms)], 29),
    ([("up", 2900ms), ("left", 900ms), ("up", 7s), ("right", 1700ms)], 1),
  )
  tab = on_the_bank("/?village=meghpara&river=12")
  tab.resize(Int(screen.x), Int(screen.y))
  tab.set_reduced_motion(true)
  for (key, time) in moves { hold(tab, key, time) }
  expect position(tab)[1] == below_bridge
  panels = covers(tab)
  expect panels.all(panel => is_on_screen(panel, screen))
  expect find_her(tab, screen).filter(it => not is_in_sight(it, 3.0, screen, panels)) == []

  // She ends up in line with the finger, from her tail to her trunk.
  finger = at(12.0, 0.45 * screen.y)
  tab.finger_down(css(".scene"), finger.x, finger.y)
  wait(3s)
  her = find_her(tab, screen)
  by_distance = her.sorted_by(it => (it - finger).length().to_int_clamped())
  (trunk, tail) = (by_distance[0], by_distance[her.size - 1])
  expect (trunk - tail).length() > 120.0
  expect turn_between((trunk - tail).angle(), (finger - tail).angle()).abs() < 0.08
}

// The box on the screen round her square, her trunk, her ears, her hind feet and her tail.
fn box_round_her(journey: Journey, view_from: Camera) -> BoundingBox {
  (ahead, right) = (Vector.toward(journey.heading), Vector.toward(journey.heading + pi / 2.0))
  var points = [-0.75, 0.75].map(side => journey.wader.square.center() + at(side, side))
  for (x, y) in [(2.1, 0.3), (0.0, 1.4), (-2.45, 1.0), (-3.17, 0.4)] {
    for side in [-y, y] {
      points.push(journey.wader.position + ahead * x + right * side)
    }
  }

  pixels = points.map(point => (point - view_from.top_left()) * view_from.scale)
  (across, down) = (pixels.map(it => it.x).sorted(), pixels.map(it => it.y).sorted())
  (x, y, last) = (across[0], down[0], pixels.size - 1)
  BoundingBox { x, y, width: across[last] - x, height: down[last] - y }
}

// She faces every way, at the top and the bottom of squares from the bridge down to the rapids.
fn every_pose() -> List<Journey> {
  journey = Journey(River(:amtola, 12))
  [0.7, 1.49, 9.0, 16.49, 24.0, 31.5, 32.99].flat_map(y => {
    List.filled_by(16, i => standing_at(journey, at(9.01, y), F64(i) * pi / 8.0))
  })
}

// Windows from 360 by 640 up, held either way, on both sides of each change in the layout.
fn every_window() -> List<Vector> {
  [360, 412, 639, 640, 759, 760, 940, 941, 1280, 2600].flat_map(width => {
    heights = [360, 420, 421, 520, 521, 640, 800, 1600].filter(height => max(width, height) >= 640)
    heights.map(height => at(F64(width), F64(height)))
  })
}

fn clearing_of(tab: BrowserTab) -> Clearing {
  header = tab.bounding_box(css(".hud > header"))
  panels = tab.bounding_boxes(css(".hud > :not(header)"))
    .map(box => { Panel { left: box.x, right: box.x + box.width, top: box.y } })

  Clearing { top: header.y + header.height, panels }
}

// The moments with the widest map, a long remark and the tallest map.
type Crowding = at_meghpara | after_ducking | going_home

fn crowded_tab(crowding: Crowding) -> BrowserTab {
  match crowding {
    :at_meghpara => on_the_bank("/?village=meghpara")
    :after_ducking => {
      tab = on_the_bank("/?village=bogoli&river=9")
      tab.key_down("up")
      wait(15s)
      expect tab.has_text(css(".advice p"), "are wet. We've no known way back")
      tab
    }
    :going_home => {
      tab = on_the_bank("/?village=amtola&river=106")
      walk_blindly_across(tab)
      tab.click("Start for home")
      wait(1s)
      tab
    }
  }
}

test "in any window, wherever she is and however she faces, nothing hides her or her square" {
  set_time_limit(5m)
  (tab, poses) = (crowded_tab(each(Crowding.all)), every_pose())
  var wrong = List<Text>()
  for screen in every_window() {
    tab.resize(Int(screen.x), Int(screen.y))
    (panels, room) = (covers(tab), clearing_of(tab))
    expect panels.size == 7
    is_tidy = List.filled_by(7, i => {
      is_on_screen(panels[i], screen) and not panels[..i].any(other => other.overlaps(panels[i]))
    })

    // The camera may be at rest, or lagging, or far behind after the rapids or a restart.
    is_she_in_sight = poses.all(pose => {
      [at(0.0, 0.0), at(-2.0, -2.0), at(2.0, 2.0), at(90.0, 16.0), at(-36.0, -16.0)].all(lag => {
        var view_from = following(pose, screen)
        view_from.center = view_from.center + lag
        room.keep_her_in(edit view_from, pose)
        her = box_round_her(pose, view_from)
        is_clear = is_on_screen(her, screen) and not panels.any(it => it.overlaps(her))
        is_clear and view_from.scale >= 24.0
      })
    })

    if is_tidy.has(false) or not is_she_in_sight { wrong.push("{screen.x} by {screen.y}") }
  }

  expect (wrong.size, wrong) == (0, [])
}
