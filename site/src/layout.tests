// Where the panels, the buttons and the words are, in windows of every size.
import test_tabs { BoundingBox, BrowserTab, css }
import ./helpers { on_the_bank }

with test_tabs

fn is_above(a: BoundingBox, b: BoundingBox) -> Bool { a.y + a.height <= b.y }

fn is_level_and_left_of(a: BoundingBox, b: BoundingBox) -> Bool {
  a.x + a.width <= b.x and not is_above(a, b) and not is_above(b, a)
}

fn place_of_side_view(tab: BrowserTab) -> Str {
  if not tab.is_visible(css(".load canvas")) { return "missing" }
  (picture, figures) = (tab.bounding_box(css(".load canvas")), tab.bounding_box(css(".load dl")))
  if is_above(picture, figures) { return "above" }
  if is_level_and_left_of(picture, figures) { "left" } else { "elsewhere" }
}

test "the side view is left of the readings, or above them or missing where there's less room" {
  tab = on_the_bank()
  for (width, height, place) in [
    (640, 360, "missing"),
    (759, 420, "missing"),
    (700, 421, "above"),
    (700, 520, "above"),
    (760, 420, "left"),
    (700, 521, "left"),
    (360, 640, "left"),
  ] {
    tab.resize(width, height)
    expect (width, height, place_of_side_view(tab)) == (width, height, place)
  }
}

fn place_of_advice(tab: BrowserTab) -> Str {
  advice = tab.bounding_box(css(".advice p"))
  (clock, mute) = (tab.bounding_box(css(".errand")), tab.bounding_box("Mute"))
  if is_above(clock, advice) and is_above(mute, advice) { return "below" }
  if is_level_and_left_of(clock, advice) and is_level_and_left_of(advice, mute) {
    "between"
  } else {
    "elsewhere"
  }
}

test "the mahout speaks below the clock and Mute, or between them on a short screen" {
  tab = on_the_bank()
  for (width, height, place) in [
    (640, 360, "between"),
    (700, 520, "between"),
    (700, 521, "below"),
    (360, 640, "below"),
  ] {
    tab.resize(width, height)
    expect (width, height, place_of_advice(tab)) == (width, height, place)
  }
}
