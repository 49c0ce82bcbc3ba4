// What the pictures remember from one frame to the next, and the flash and the ripples that are
// drawn from it. None of it affects the rules.
import browser
import ../rules/grid { Square }
import ../rules/journey { Event, Journey }
import ../rules/vector { Vector }
import ./brush { Pen }
import ./soundings { side }

const ripple_seconds = 1.1
pub const balk_seconds = 1.2

pub data Ripple { center: Vector, size: F64, age: F64 = 0.0 }
pub data Balk { square: Square, age: F64 = 0.0 }

pub data Effects {
  ripples: List<Ripple> = [],
  // The step that she has just refused.
  balk: Balk? = none,
  // Her legs swing by the meters that she has walked and turned.
  gait: F64 = 0.0,
  // The depth where she stands, in meters, eased so that the water doesn't jump between squares.
  waterline: F64 = 0.0,
}

pub fn Effects.advance(edit self, seconds: F64, journey: Journey, turn: F64) {
  for edit ripple in @ripples { ripple.age += seconds }
  @ripples.retain(ripple => ripple.age < ripple_seconds)
  if edit @balk is some(balk) { balk.age += seconds }
  if @balk is some(balk) and balk.age > balk_seconds { @balk = none }
  @gait += (journey.speed + 0.7 * turn.abs()) * seconds
  @waterline += (F64(journey.wader.depth()) / 10.0 - @waterline) * min(7.0 * seconds, 1.0)
}

pub fn Effects.show(edit self, event: Event, journey: Journey) {
  match event {
    :sounded(square) if (journey.wader.charted_depth(square) else 0) > 0 =>
      @ripples.push(Ripple { center: journey.trunk_tip(), size: 1.0 })
    :refused(square) if @balk is none => @balk = Balk { square }
    :soaked => @ripples.push(Ripple { center: journey.wader.position, size: 4.0 })
    else => return
  }
}

// The flash on a square that she has refused, and the ripples.
pub fn Effects.draw(self, pen: Pen) {
  // The only numbers on the water are her soundings.
  claim brush.label never called

  if @balk is some(balk) {
    flash = 0.6 * (balk.age * 8.0).sin().abs()
    brush.slab(pen, balk.square.center(), side, side, "rgb(255 120 100 / {flash})", corner: 0.28)
  }

  for ripple in @ripples {
    spread = ripple.age / ripple_seconds
    color = "rgb(255 250 235 / {0.8 * (1.0 - spread)})"
    brush.ring(pen, ripple.center, ripple.size * (0.2 + spread), 0.07 * ripple.size, color)
  }
}
