// Where the panels, the buttons and the words are, in windows of every size, and that none of them
// hides her. style.css lists the layouts.
import math { pi }
import test_tabs { BoundingBox, BrowserTab, css, open_blank_tab, open_tab, wait }
import ./drawing/brush { at }
import ./drawing/camera { Camera }
import ./drawing/clearing { Clearing, Panel }
import ./drawing/elephant
import ./drawing/framing { following }
import ./helpers { hex_of, hold, on_the_bank, position, walk_blindly_across }
import ./rules/fixtures { standing_at }
import ./rules/journey { Journey }
import ./rules/riverbed { River }
import ./rules/vector { Vector, turn_between }

with test_tabs

fn is_above(a: BoundingBox, b: BoundingBox) -> Bool { a.y + a.height <= b.y }

fn is_level_and_left_of(a: BoundingBox, b: BoundingBox) -> Bool {
  a.x + a.width <= b.x and not is_above(a, b) and not is_above(b, a)
}

fn place_of_side_view(tab: BrowserTab) -> Str {
  if not tab.is_visible(css(".load canvas")) { return "missing" }
  (picture, figures) = (tab.bounding_box(css(".load canvas")), tab.bounding_box(css(".load dl")))
  if is_above(picture, figures) { return "above" }
  if is_level_and_left_of(picture, figures) { "left" } else { "elsewhere" }
}

test "the side view is left of the readings, or above them or missing where there's less room" {
  tab = on_the_bank()
  for (width, height, place) in [
    (640, 360, "missing"),
    (759, 420, "missing"),
    (700, 421, "above"),
    (700, 520, "above"),
    (760, 420, "left"),
    (700, 521, "left"),
    (360, 640, "left"),
  ] {
    tab.resize(width, height)
    expect (width, height, place_of_side_view(tab)) == (width, height, place)
  }
}

fn place_of_advice(tab: BrowserTab) -> Str {
  advice = tab.bounding_box(css(".advice p"))
  (clock, mute) = (tab.bounding_box(css(".errand")), tab.bounding_box("Mute"))
  if is_above(clock, advice) and is_above(mute, advice) { return "below" }
  if is_level_and_left_of(clock, advice) and is_level_and_left_of(advice, mute) {
    "between"
  } else {
    "elsewhere"
  }
}

test "the mahout speaks below the clock and Mute, or between them on a short screen" {
  tab = on_the_bank()
  for (width, height, place) in [
    (640, 360, "between"),
    (700, 520, "between"),
    (700, 521, "below"),
    (360, 640, "below"),
  ] {
    tab.resize(width, height)
    expect (width, height, place_of_advice(tab)) == (width, height, place)
  }
}

const tail_tuft = "#37353c"

// The pixels of a phone's screen, `step` apart and within `reach` of a point, that have her hide.
fn hide_around(
  tab: BrowserTab,
  screen: Vector,
  middle: Vector,
  reach: Int,
  step: Int,
) -> List<Vector> {
  var found = List<Vector>()
  for down in -reach..=reach by step {
    for across in -reach..=reach by step {
      pixel = middle + at(F64(across), F64(down))
      if not (0.0 <= pixel.x < screen.x and 0.0 <= pixel.y < screen.y) { continue }
      color = hex_of(tab.color_at(css(".scene"), pixel.x, pixel.y))
      if color == elephant.hide or color == elephant.hide_dark or color == tail_tuft {
        found.push(pixel)
      }
    }
  }

  found
}

fn middle_of(pixels: [Vector]) -> Vector {
  at(pixels.sum(it => it.x), pixels.sum(it => it.y)) / F64(pixels.size)
}

fn find_her(tab: BrowserTab, screen: Vector) -> List<Vector> {
  glimpses = hide_around(tab, screen, screen / 2.0, 320, 14)
  expect not glimpses.is_empty()
  hide_around(tab, screen, middle_of(glimpses), 99, 3)
}

fn covers(tab: BrowserTab) -> List<BoundingBox> {
  tab.bounding_boxes(css(".hud .panel, .hud button, .advice p"))
}

fn is_on_screen(box: BoundingBox, screen: Vector) -> Bool {
  box.x >= 0.0 and box.x + box.width <= screen.x and box.y >= 0.0 and box.y + box.height <= screen.y
}

// Whether all within `margin` pixels of a point is on the screen, with nothing over it.
fn is_in_sight(pixel: Vector, margin: F64, screen: Vector, panels: [BoundingBox]) -> Bool {
  (x, y, side) = (pixel.x - margin, pixel.y - margin, 2.0 * margin)
  box = BoundingBox { x, y, width: side, height: side }
  is_on_screen(box, screen) and not panels.any(panel => panel.overlaps(box))
}

test "on a phone, she's in view by the rapids and by the bridge, and a finger leads her there" {
  set_time_limit(10m)
  screen = each(at(640.0, 360.0), at(360.0, 640.0))
  (moves, below_bridge) = each<(List<(Text, Duration)>, Int)>(
    ([("right", 900ms), ("up", 5s), ("left", 1400ms)], 29),
    ([("up", 2900ms), ("left", 900ms), ("up", 7s), ("right", 1700ms)], 1),
  )
  tab = on_the_bank("/?village=meghpara&river=12")
  tab.resize(Int(screen.x), Int(screen.y))
  tab.set_reduced_motion(true)
  for (key, time) in moves { hold(tab, key, time) }
  expect position(tab)[1] == below_bridge
  panels = covers(tab)
  expect panels.all(panel => is_on_screen(panel, screen))
  expect find_her(tab, screen).filter(it => not is_in_sight(it, 3.0, screen, panels)) == []

  // She ends up in line with the finger, from her tail to her trunk.
  finger = at(12.0, 0.45 * screen.y)
  tab.finger_down(css(".scene"), finger.x, finger.y)
  wait(3s)
  her = find_her(tab, screen)
  by_distance = her.sorted_by(it => (it - finger).length().to_int_clamped())
  (trunk, tail) = (by_distance[0], by_distance[her.size - 1])
  expect (trunk - tail).length() > 120.0
  expect turn_between((trunk - tail).angle(), (finger - tail).angle()).abs() < 0.08
}

// The box on the screen round her square, her trunk, her ears, her hind feet and her tail.
fn box_round_her(journey: Journey, view_from: Camera) -> BoundingBox {
  (ahead, right) = (Vector.toward(journey.heading), Vector.toward(journey.heading + pi / 2.0))
  var points = [-0.75, 0.75].map(side => journey.wader.square.center() + at(side, side))
  for (x, y) in [(2.1, 0.3), (0.0, 1.4), (-2.45, 1.0), (-3.17, 0.4)] {
    for side in [-y, y] {
      points.push(journey.wader.position + ahead * x + right * side)
    }
  }

  pixels = points.map(point => (point - view_from.top_left()) * view_from.scale)
  (across, down) = (pixels.map(it => it.x).sorted(), pixels.map(it => it.y).sorted())
  (x, y, last) = (across[0], down[0], pixels.size - 1)
  BoundingBox { x, y, width: across[last] - x, height: down[last] - y }
}

// She faces every way, at the top and the bottom of squares from the bridge down to the rapids.
fn every_pose() -> List<Journey> {
  journey = Journey(River(:amtola, 12))
  [0.7, 1.49, 9.0, 16.49, 24.0, 31.5, 32.99].flat_map(y => {
    List.filled_by(16, i => standing_at(journey, at(9.01, y), F64(i) * pi / 8.0))
  })
}

// Windows from 360 by 640 up, held either way, on both sides of each change in the layout, and two
// common phones that are held sideways.
fn every_window() -> List<Vector> {
  phones: List<Vector> = [at(844.0, 390.0), at(667.0, 375.0)]
  phones + [360, 412, 639, 640, 759, 760, 940, 941, 1280, 2600].flat_map(width => {
    heights = [360, 420, 421, 520, 521, 640, 800, 1600].filter(height => max(width, height) >= 640)
    heights.map(height => at(F64(width), F64(height)))
  })
}

fn clearing_of(tab: BrowserTab) -> Clearing {
  header = tab.bounding_box(css(".hud > header"))
  panels = tab.bounding_boxes(css(".hud > :not(header)"))
    .map(box => { Panel { left: box.x, right: box.x + box.width, top: box.y } })

  Clearing { top: header.y + header.height, panels }
}

// The moments with the widest map, a long remark and the tallest map.
type Crowding = at_meghpara | after_ducking | going_home

fn crowded_tab(crowding: Crowding) -> BrowserTab {
  match crowding {
    :at_meghpara => on_the_bank("/?village=meghpara")
    :after_ducking => {
      tab = on_the_bank("/?village=bogoli&river=9")
      tab.key_down("up")
      wait(15s)
      expect tab.has_text(css(".advice p"), "are wet. We've no known way back")
      tab
    }
    :going_home => {
      tab = on_the_bank("/?village=amtola&river=106")
      walk_blindly_across(tab)
      tab.click("Start for home")
      wait(1s)
      tab
    }
  }
}

test "in any window the controls are all in view, and none hides her or her square in any pose" {
  set_time_limit(5m)
  (tab, poses) = (crowded_tab(each(Crowding.all)), every_pose())
  var wrong = List<Text>()
  for screen in every_window() {
    tab.resize(Int(screen.x), Int(screen.y))
    (panels, room) = (covers(tab), clearing_of(tab))
    expect panels.size == 7
    is_tidy = List.filled_by(7, i => {
      is_on_screen(panels[i], screen) and not panels[..i].any(other => other.overlaps(panels[i]))
    })

    // The camera may be at rest, or lagging, or far behind after the rapids or a restart.
    is_she_in_sight = poses.all(pose => {
      [at(0.0, 0.0), at(-2.0, -2.0), at(2.0, 2.0), at(90.0, 16.0), at(-36.0, -16.0)].all(lag => {
        var view_from = following(pose, screen)
        view_from.center = view_from.center + lag
        room.keep_her_in(edit view_from, pose)
        her = box_round_her(pose, view_from)
        is_clear = is_on_screen(her, screen) and not panels.any(it => it.overlaps(her))
        is_clear and view_from.scale >= 24.0
      })
    })

    if is_tidy.has(false) or not is_she_in_sight { wrong.push("{screen.x} by {screen.y}") }
  }

  expect (wrong.size, wrong) == (0, [])
}

test "the menu's instructions fit on a small laptop" {
  tab = open_tab("/")
  tab.resize(1366, each(650, 731))
  (menu, keys) = (tab.bounding_box(css(".menu")), tab.bounding_box(css(".keys")))
  expect menu.y >= 0.0 and keys.y + keys.height <= menu.y + menu.height
}

// Those of these parts of a panel that are scrolled out of it, or that lie under an earlier one.
fn out_of_view(tab: BrowserTab, panel: Str, parts: [Str]) -> List<Text> {
  wait(1500ms)
  frame = tab.bounding_box(css(panel))
  boxes = parts.map(part => tab.bounding_box(css("{panel} {part}")))
  var hidden = List<Text>()
  for i, box in boxes {
    is_inside = box.y >= frame.y and box.y + box.height <= frame.y + frame.height + 0.5
    if not is_inside or boxes[..i].any(other => other.overlaps(box)) { hidden.push(parts[i]) }
  }

  hidden
}

test "on any phone, each screen opens with what it has to say and its buttons in view" {
  set_time_limit(10m)
  (width, height) = each((568, 320), (844, 390), (320, 568), (360, 640), (640, 360))
  tab = open_blank_tab()
  tab.add_touch_screen()
  tab.resize(width, height)
  tab.visit("/")
  tab.set_frame_rate(10)
  menu = out_of_view(tab, ".menu", [".river-choice", "hgroup", ".village:has(:checked)"])
  instructions = out_of_view(tab, ".menu", [".keys"])
  tab.type("River number", "0")
  mistake = out_of_view(tab, ".menu", [".river-choice input", ".danger"])
  tab.type("River number", "12")
  tab.click("Set off")
  tab.click("Pause")
  pause = out_of_view(tab, "dialog", ["footer", "h2", "canvas"])
  tab.click("Carry on")
  walk_blindly_across(tab)
  village = out_of_view(tab, "dialog", ["footer", "hgroup", ".boxes", ".forecast", "label"])
  tab.click("Start for home")
  hold(tab, "right", 300ms)
  walk_blindly_across(tab)
  home = out_of_view(tab, "dialog", ["footer", "hgroup", ".boxes", ".goals"])
  expect [menu, instructions, mistake, pause, village, home] == [[], [], [], [], [], []]
}

test "on a phone that's held sideways, the report opens with its boxes in view" {
  set_time_limit(3m)
  tab = on_the_bank()
  tab.resize(667, 320)
  walk_blindly_across(tab)
  wait(2s)
  expect tab.bounding_box(css(".boxes")).y >= tab.bounding_box(css("dialog")).y
}
