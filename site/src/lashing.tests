// The checkbox that lashes the boxes higher, and what the page then shows. The rule itself is
// tested in rules/lashing.tests.
//
// Holding Up takes her over Amtola 106 with every box dry, and into 2.0 m of water on the way home.
import test_tabs { BrowserTab, becomes_true, css, open_tab, role, wait }
import ./helpers {
  hex_of, hold, map_color, on_the_bank, readings, side_view_color, walk_blindly_across,
}

with test_tabs

const checkbox = "Lash the boxes 0.2 m higher (takes 30 seconds)"

fn in_report_at_amtola(number: Int, dawdling: Duration = 0s) -> BrowserTab {
  tab = open_tab("/?village=amtola&river={number}")
  tab.resize(480, 480)
  tab.set_frame_rate(10)
  tab.click("Set off")
  wait(dawdling)
  walk_blindly_across(tab)
  expect tab.is_visible("Every box is dry.") and not tab.is_checked(checkbox)
  tab
}

fn clock(tab: BrowserTab) -> Text { tab.texts(role(:timer)).join("") }

// The title and the verdict of the report at home, and the stars that she missed.
fn report(tab: BrowserTab) -> List<Text> {
  tab.texts(css("dialog hgroup > *")) + tab.texts(css(".goals li:not(.earned)"))
}

// What the page showed during a crossing.
data Seen { depths: Set<Text> = Set(), dry_counts: Set<Text> = Set(), has_cried: Bool = false }

fn watch_crossing(tab: BrowserTab) -> Seen {
  var seen = Seen {}
  tab.key_down("up")
  expect becomes_true(60s, () => {
    panel = readings(tab)
    seen.depths.add(panel[0])
    seen.dry_counts.add(panel[3])
    if tab.has_text(css(".advice"), "Water over the load!") { seen.has_cried = true }
    tab.count(css(".boxes")) == 1
  })

  tab.key_up("up")
  seen
}

fn expect_a_ducking(tab: BrowserTab) {
  seen = watch_crossing(tab)
  expect seen.depths.has("2.0 m") and seen.has_cried and seen.dry_counts.has("5 of 6")
  expect report(tab) == ["Home from Amtola in 0:31", "Box 1 is wet.", "Missed: Brought home dry"]
}

fn expect_a_dry_way_home(tab: BrowserTab) {
  seen = watch_crossing(tab)
  expect seen.depths.has("2.0 m") and not seen.has_cried and seen.dry_counts == Set.of(["6 of 6"])
  expect report(tab) == ["Home from Amtola in 1:01", "Every box is dry."]
  expect tab.count(css(".goals .earned")) == 3
}

test "unticked, 2.0 m of water wets box 1" {
  set_time_limit(5m)
  tab = in_report_at_amtola(106)
  tab.click("Start for home")
  expect clock(tab) == "1:55 until dark"
  expect_a_ducking(tab)
}

test "ticked, the same water wets no box, for 30 seconds of daylight" {
  set_time_limit(5m)
  tab = in_report_at_amtola(106)
  tab.click(checkbox)
  expect clock(tab) == "1:55 until dark"
  tab.click("Start for home")
  expect clock(tab) == "1:25 until dark"
  expect_a_dry_way_home(tab)

  // The report at home can restart the crossing too.
  tab.click("Restart this crossing")
  expect clock(tab) == "1:25 until dark"
  expect_a_dry_way_home(tab)
}

test "in deeper water, lashing saves one box" {
  set_time_limit(5m)
  (number, is_ticked, verdict) = each(
    (184, false, "Boxes 1 and 2 are wet."),
    (184, true, "Box 1 is wet."),
    (179, false, "Every box is wet."),
    (179, true, "Boxes 1, 2, 3, 4 and 5 are wet."),
  )
  tab = in_report_at_amtola(number)
  if is_ticked { tab.click(checkbox) }
  tab.click("Start for home")
  expect watch_crossing(tab).has_cried and report(tab)[1] == verdict
}

test "lashing takes its 30 seconds even if that brings on the night" {
  set_time_limit(5m)
  tab = in_report_at_amtola(106, dawdling: 90s)
  tab.click(checkbox)
  expect clock(tab) == "0:25 until dark"
  tab.click("Start for home")
  expect clock(tab) == "Night has fallen"
  walk_blindly_across(tab)
  expect report(tab)
    == ["Home from Amtola in 2:31", "Every box is dry.", "Missed: Home before dark"]
}

test "the tick outlasts a look at the chart, but not a restart, and can be taken back" {
  set_time_limit(5m)
  tab = in_report_at_amtola(106)
  tab.click(checkbox)
  tab.click("Open the chart")
  tab.click("Close")
  expect tab.is_checked(checkbox) and clock(tab) == "1:55 until dark"
  tab.click("Restart this crossing")
  expect clock(tab) == "2:10 until dark"
  walk_blindly_across(tab)
  expect not tab.is_checked(checkbox)
  tab.press_in(checkbox, "space")
  expect tab.is_checked(checkbox)
  tab.click(checkbox)
  tab.click("Start for home")
  expect_a_ducking(tab)
}

test "a box that got wet on the way out is still wet once it's lashed higher" {
  set_time_limit(5m)
  tab = on_the_bank()
  walk_blindly_across(tab)
  tab.click(checkbox)
  tab.click("Start for home")
  expect readings(tab)[3] == "1 of 6"
}

// The heights in decimeters of the red line, and of the bottom and the top of the odd boxes' stack
// and the even ones'. The boxes have to be dry.
fn heights_in_side_view(tab: BrowserTab) -> List<Int> {
  tab.resize(1000, 600)
  wait(200ms)
  heights = List.filled_by(11, i => 16 + 2 * i)
  var found = heights.filter(height => [2.9, 2.96, 3.02, 3.08].any(x => {
    color = side_view_color(tab, x, F64(height) / 10.0)
    color.r > color.g + 40
  }))

  for x in [-0.92, -0.36] {
    tins = heights.filter(it => hex_of(side_view_color(tab, x, F64(it + 1) / 10.0)) == "#fbf3dd")
    found.extend([tins[0], tins[tins.size - 1] + 2])
  }

  tab.resize(480, 480)
  found
}

fn first_lesson(tab: BrowserTab) -> Text {
  tab.press("escape")
  tab.texts(css(".lessons li"))[0]
}

test "the side view and the pause have the lashing through a restart, but not on a new journey" {
  set_time_limit(5m)
  tab = in_report_at_amtola(106)
  tab.click(checkbox)
  expect heights_in_side_view(tab) == [18, 18, 30, 20, 32]
  tab.click("Start for home")
  expect heights_in_side_view(tab) == [20, 20, 32, 22, 34]
  hold(tab, "up", 9s)
  expect first_lesson(tab)
    == "The lowest box hangs at 2.0 m. She refuses anything over 1.8 m, if she has felt it first."
  tab.click("Restart this crossing")
  expect clock(tab) == "1:25 until dark"
  expect_a_dry_way_home(tab)
  tab.click("On to Bogoli")
  expect clock(tab) == "3:30 until dark" and heights_in_side_view(tab) == [18, 18, 30, 20, 32]
  expect first_lesson(tab)
    == "The lowest box hangs at 1.8 m. She refuses anything deeper, if she has felt it first."
}

// On the way out she felt 1.4, 1.6, 1.6 and 1.4 m in these squares.
test "ticked, the map still colors 1.9 m as too deep, and shows no way through it" {
  set_time_limit(5m)
  tab = in_report_at_amtola(106)
  tab.click(checkbox)
  tab.click("Start for home")
  tab.resize(1000, 600)
  wait(500ms)
  expect [13, 14, 15, 16].map(column => map_color(tab, column, 11))
    == ["#2a6fb5", "#9c1f33", "#9c1f33", "#2a6fb5"]
  tab.press("c")
  expect tab.texts(css(".channels li")) == ["Channel 1: no known way."]
}
