// What the pictures remember from one frame to the next. None of it affects the rules.
import ../rules/grid { Square }
import ../rules/journey { Event, Journey }
import ../rules/vector { Vector }

pub const ripple_seconds = 1.1
const balk_seconds = 1.2

pub data Ripple { center: Vector, size: F64, age: F64 = 0.0 }
pub data Balk { square: Square, age: F64 = 0.0 }

pub data Effects {
  ripples: List<Ripple> = [],
  // The step that she has just refused.
  balk: Balk? = none,
  // Her legs swing by the meters that she has walked and turned.
  gait: F64 = 0.0,
  // The depth where she stands, in meters, eased so that the water doesn't jump between squares.
  waterline: F64 = 0.0,
}

pub fn Effects.advance(edit self, seconds: F64, journey: Journey, turn: F64) {
  for edit ripple in @ripples { ripple.age += seconds }
  @ripples.retain(ripple => ripple.age < ripple_seconds)
  if edit @balk is some(balk) { balk.age += seconds }
  if @balk is some(balk) and balk.age > balk_seconds { @balk = none }
  @gait += (journey.speed + 0.7 * turn.abs()) * seconds
  @waterline += (F64(journey.wader.depth()) / 10.0 - @waterline) * min(7.0 * seconds, 1.0)
}

pub fn Effects.show(edit self, event: Event, journey: Journey) {
  match event {
    :sounded(square) if (journey.wader.charted_depth(square) else 0) > 0 =>
      @ripples.push(Ripple { center: journey.trunk_tip(), size: 1.0 })
    :refused(square) if @balk is none => @balk = Balk { square }
    :soaked => @ripples.push(Ripple { center: journey.wader.position, size: 4.0 })
    else => return
  }
}
