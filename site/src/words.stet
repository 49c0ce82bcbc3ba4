// The sentences that the page makes from a journey.
import ./rules/depth { in_meters, wading_limit }
import ./rules/journey { Journey }
import ./rules/load { BallotBox, Lashing }
import ./rules/ways { Way }

pub fn errand(journey: Journey) -> Text {
  village = journey.surface.village.title
  if journey.has_started_home() { "Home from {village}" } else { "Out to {village}" }
}

pub fn clock(seconds: F64) -> Text {
  whole = seconds.ceil().to_int_clamped(0)
  "{whole / 60}:{(whole % 60).zero_pad(2)}"
}

pub fn daylight(seconds_left: F64) -> Text {
  if seconds_left > 0.0 { "{clock(seconds_left)} until dark" } else { "Night has fallen" }
}

expect daylight(130.0) == "2:10 until dark" and daylight(0.2) == "0:01 until dark"
expect daylight(0.0) == "Night has fallen"

pub fn verdict(boxes: [BallotBox]) -> Text {
  wet = load.wet_numbers(boxes)
  if wet.size == boxes.size { return "Every box is wet." }
  match wet {
    [] => "Every box is dry."
    [only] => "Box {only} is wet."
    [.., last] => "Boxes {wet[..wet.size - 1].map(n => "{n}").join(", ")} and {last} are wet."
  }
}

expect verdict(load.inspect(18)) == "Every box is dry."
expect verdict(load.inspect(19)) == "Box 1 is wet."
expect verdict(load.inspect(23)) == "Boxes 1, 2 and 3 are wet."
expect verdict(load.inspect(29)) == "Every box is wet."

pub fn limits(lashing: Lashing) -> Text {
  lowest = in_meters(load.height_of(1, lashing))
  too_deep = if lashing == :usual { "deeper" } else { "over {in_meters(wading_limit)} m" }
  "The lowest box hangs at {lowest} m. She refuses anything {too_deep}, if she has felt it first."
}

// The player counts the channels from 1.
pub fn way_over(channel: Int, best: Way?) -> Text {
  way = best else return "Channel {channel + 1}: no known way."
  "Channel {channel + 1}: a known way, {in_meters(way.deepest)} m at its deepest in flood."
}

expect way_over(1, none) == "Channel 2: no known way."

expect way_over(0, Way { squares: [], total: 231, deepest: 17 })
  == "Channel 1: a known way, 1.7 m at its deepest in flood."
