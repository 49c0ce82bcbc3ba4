// The journey that's being played, and the loop that moves it on.
import ./controls
import ./drawing/effects { Effects }
import ./rules/journey { Journey, longest_tick }
import ./rules/riverbed { River }
import ./rules/village { first_river }

// A hidden tab gets no frames, so a longer gap than this counts as this many milliseconds.
const longest_frame = 100.0

pub var journey = Journey(River(:amtola, first_river))
pub var effects = Effects {}

task play {
  var last_frame = await Window.next_frame()
  loop {
    now = await Window.next_frame()
    advance(min(now - last_frame, longest_frame) / 1000.0)
    last_frame = now
  }
}

fn advance(seconds: F64) {
  ticks = (seconds / longest_tick).ceil().to_int_clamped(1, 10)
  orders = controls.orders(@journey)
  for _ in 0..ticks {
    for event in @journey.tick(seconds / F64(ticks), orders) { @effects.show(event, @journey) }
  }

  @effects.advance(seconds, @journey, orders.turn.clamp(-1.0, 1.0))
}

// A key that's let go in another window is never reported.
task release_keys {
  loop {
    await Window.wait_for(["blur"])
    controls.let_go()
  }
}
