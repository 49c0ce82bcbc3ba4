// The sentences that the page makes from a journey.
import ./rules/journey { Journey }
import ./rules/load { BallotBox }

pub fn errand(journey: Journey) -> Text {
  village = journey.surface.village.title
  if journey.stage is :outward | :at_village { "Out to {village}" } else { "Home from {village}" }
}

pub fn clock(seconds: F64) -> Text {
  whole = seconds.ceil().to_int_clamped(0)
  "{whole / 60}:{(whole % 60).zero_pad(2)}"
}

pub fn daylight(seconds_left: F64) -> Text {
  if seconds_left > 0.0 { "{clock(seconds_left)} until dark" } else { "Night has fallen" }
}

expect daylight(130.0) == "2:10 until dark" and daylight(0.2) == "0:01 until dark"
expect daylight(0.0) == "Night has fallen"

pub fn verdict(boxes: [BallotBox]) -> Text {
  wet = load.wet_numbers(boxes)
  if wet.size == boxes.size { return "Every box is wet." }
  match wet {
    [] => "Every box is dry."
    [only] => "Box {only} is wet."
    [.., last] => "Boxes {wet[..wet.size - 1].map(n => "{n}").join(", ")} and {last} are wet."
  }
}

expect verdict(load.inspect(18)) == "Every box is dry."
expect verdict(load.inspect(19)) == "Box 1 is wet."
expect verdict(load.inspect(23)) == "Boxes 1, 2 and 3 are wet."
expect verdict(load.inspect(29)) == "Every box is wet."
