// The journeys that tests start from, and the plain ways to move one on. The page's tests use these
// too. The careful player is in pilot.tests.
import random
import ./depth { Level }
import ./grid { Square }
import ./journey { Event, Journey, Orders, rigged }
import ./load { BallotBox }
import ./riverbed { Bed, River }
import ./stars { Star }
import ./vector { Vector }
import ./village { Village }

// A journey with the shores of a village's river number 1, over a bed that the test makes up.
pub fn over_made_up_bed(village: Village, level_at: fn(Square) -> Level) -> Journey {
  Journey(River { surface: River(village, 1).surface, bed: Bed.of(level_at) })
}

// She's still on the home bank, but has felt just these squares.
pub fn having_felt(take river: River, squares: [Square]) -> Journey {
  journey = Journey(river)
  var wader = copy journey.wader
  for square in squares { wader.feel(square.center()) }
  rigged(journey, wader, journey.heading)
}

pub fn standing_at(journey: Journey, position: Vector, heading: F64) -> Journey {
  var wader = copy journey.wader
  wader.carry(position)
  rigged(journey, wader, heading)
}

pub fn along_row(row: Int, first: Int, last: Int) -> List<Square> {
  List.filled_by(last - first + 1, i => Square { column: first + i, row })
}

pub fn run(edit journey: Journey, seconds: Int, orders: Orders) -> List<Event> {
  var events = List<Event>()
  for _ in 0..seconds * 50 { events.append(journey.tick(0.02, orders)) }
  events
}

// This is one frame of a page test.
pub fn advance_a_tenth(edit journey: Journey, orders: Orders) {
  for _ in 0..5 { _ = journey.tick(0.02, orders) }
}

// She walks straight ahead, with her trunk up, until she arrives.
pub fn walk_across(edit journey: Journey) -> List<Event> {
  var events = List<Event>()
  while journey.is_under_way() { events.append(journey.tick(0.02, Orders { pace: 1.0 })) }
  events
}

pub fn earned(journey: Journey) -> List<Star> {
  Star.all.filter(star => stars.is_earned(star, journey))
}

// A second's orders from a careless player, who weaves toward the far bank and sweeps now and then.
pub fn careless_orders(journey: Journey, edit rng: random.Rng) -> Orders {
  course = if journey.stage == :outward { 0.0 } else { 3.14 }
  turn = 0.4 * (course - journey.heading) + 0.6 * (rng.float() - 0.5)
  Orders { turn, pace: 1.0, is_sweeping: rng.below(6) == 0 }
}

pub fn conditions(boxes: [BallotBox]) -> Text { boxes.map(box => box.condition.name).join(" ") }
