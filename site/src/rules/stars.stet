// What a journey earns.
import ./journey { Journey }
import ./load { BallotBox }

pub table Star  | goal: Str {
  delivered_dry | "Delivered dry"
  home_dry      | "Brought home dry"
  before_dark   | "Home before dark"
}

pub fn is_earned(star: Star, journey: Journey) -> Bool {
  // Nothing is earned for a trip home that hasn't been made, or for a wet box.
  claim if result and star != :delivered_dry { journey.stage == :home }
  claim if result and star == :home_dry { journey.wader.deepest <= load.height_of(1) }

  match star {
    :delivered_dry => journey.stage != :outward and are_dry(journey.at_village)
    :home_dry => journey.stage == :home and are_dry(journey.at_home)
    :before_dark => journey.stage == :home and journey.daylight_left() > 0.0
  }
}

pub fn count_earned(journey: Journey) -> Int { Star.all.count(star => is_earned(star, journey)) }

fn are_dry(boxes: [BallotBox]) -> Bool { boxes.all(box => box.condition == :dry) }
