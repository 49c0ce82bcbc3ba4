// What a journey earns.
import ./journey { Journey }
import ./load { BallotBox }

pub table Star  | goal: Str {
  delivered_dry | "Delivered dry"
  home_dry      | "Brought home dry"
  before_dark   | "Home before dark"
}

pub fn is_earned(star: Star, journey: Journey) -> Bool {
  // Each star is earned just when its goal is met. No box is wet until the water is over 1.8 m,
  // or 2.0 m on the way home if they're lashed higher.
  claim if star == :delivered_dry {
    result
      == (journey.stage != :outward and every box in journey.at_village { box.condition == :dry })
  }

  claim if star == :delivered_dry and journey.stage == :at_village {
    result == (journey.wader.deepest <= 18)
  }

  claim if star == :home_dry { result == (journey.stage == :home and has_kept_dry(journey)) }

  claim if star == :before_dark {
    result == (journey.stage == :home and journey.seconds < F64(journey.surface.village.daylight))
  }

  // A wet box is never said to have come home dry.
  claim if result and star == :home_dry { not journey.has_wet(1) }

  match star {
    :delivered_dry => journey.stage != :outward and are_dry(journey.at_village)
    :home_dry => journey.stage == :home and are_dry(journey.at_home)
    :before_dark => journey.stage == :home and journey.daylight_left() > 0.0
  }
}

pub fn count_earned(journey: Journey) -> Int {
  claim result
    == Int(is_earned(:delivered_dry, journey))
      + Int(is_earned(:home_dry, journey))
      + Int(is_earned(:before_dark, journey))

  // A player who has kept every box dry, and is home in time, is never short of a star.
  claim if journey.stage == :home and has_kept_dry(journey) {
    result == if journey.daylight_left() > 0.0 { 3 } else { 2 }
  }

  Star.all.count(star => is_earned(star, journey))
}

spec fn has_kept_dry(journey: Journey) -> Bool {
  journey.deepest_out <= 18
    and journey.wader.deepest <= if journey.lashing == :high { 20 } else { 18 }
}

fn are_dry(boxes: [BallotBox]) -> Bool { boxes.all(box => box.condition == :dry) }
