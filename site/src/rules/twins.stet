// Two journeys that differ only in their lashing and their clocks stay in step. None of this is
// ever run.
import ./frame { longest_tick }
import ./journey { Journey, Orders, homeward }
import ./load { BoxNumber }

// She's in the same place, moving the same way, with the same map.
spec fn are_in_step(a: Journey, b: Journey) -> Bool {
  identical(a.surface, b.surface)
    and identical(a.wader, b.wader)
    and a.stage == b.stage
    and a.deepest_out == b.deepest_out
    and identical(a.heading, b.heading)
    and identical(a.speed, b.speed)
    and identical(a.trunk, b.trunk)
}

pub proof fn twins_start_home_in_step(journey: Journey) {
  claim are_in_step(homeward(journey, :usual), homeward(journey, :high))
}

// A claim can't make a call that edits, so this lemma is an ordinary function.
pub fn tick_twins(edit a: Journey, edit b: Journey, seconds: F64, orders: Orders) {
  proved require are_in_step(a, b) and a.is_under_way() and 0.0 <= seconds <= longest_tick
  claim are_in_step(a, b)

  proof maps_go_by_entries()
  _ = a.tick(seconds, orders)
  _ = b.tick(seconds, orders)
  prove identical(a.heading, b.heading)
  prove identical(a.wader.position, b.wader.position)
  prove a.stage == b.stage
  prove identical(a.trunk, b.trunk)
  prove identical(a.wader, b.wader)
}

// The player never pays for a lashing and loses a box by it.
pub proof fn lashing_wets_no_box(usual: Journey, high: Journey, number: BoxNumber) {
  require are_in_step(usual, high) and usual.lashing == :usual
  claim if high.boxes()[number - 1].condition == :wet {
    usual.boxes()[number - 1].condition == :wet
  }
}
