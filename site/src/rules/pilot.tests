// A careful player, who sees only the map and has only the keys, and looks ten times a second. It
// shows that the rivers can be won, and lets the page's tests play a whole game.
import ./depth { is_too_deep }
import ./fixtures { advance_a_tenth }
import ./grid { Column, Row, Square, row_count, square_at }
import ./journey { Journey, Orders }
import ./load
import ./riverbed { River }
import ./vector { Vector, turn_between }
import ./village { RiverNumber, Village, first_river }

pub type Pilot { route: List<Square> = [], soundings_seen: Int = 0 }

pub fn Pilot.new() -> Pilot { Pilot {} }

pub fn Pilot.orders(edit self, journey: Journey) -> Orders {
  here = journey.wader.square
  if not @route.has(here) or journey.wader.soundings.size != @soundings_seen {
    @route = best_route(journey)
    @soundings_seen = journey.wader.soundings.size
  }

  ahead = @route[(@route.find(here) else return Orders {}) + 1..]
  next = ahead.first() else return Orders { pace: 1.0 }
  aim = next.center() * 0.7 + (ahead.get(1) else next).center() * 0.3
  course = aim - journey.wader.position
  wanted = course / course.length() - Vector { y: journey.sliding_speed() * 1.1 }
  turn = turn_between(journey.heading, wanted.angle())
  is_risky = journey.wader.depth() > 5
  is_unsure = is_risky and not journey.wader.soundings.has(next)
  Orders {
    turn: if turn.abs() < 0.12 { 0.0 } else { turn.sign() },
    pace: if turn.abs() < 0.9 and not is_unsure { 1.0 } else { 0.0 },
    is_sweeping: is_risky
      and ahead[..min(2, ahead.size)].any(it => not journey.wader.soundings.has(it)),
  }
}

fn neighbor(square: Square, across: Int, down: Int) -> Square? {
  Square { column: try Column.of(square.column + across), row: try Row.of(square.row + down) }
}

fn is_known_deep(journey: Journey, square: Square?) -> Bool {
  is_too_deep(journey.wader.charted_depth(square else return true) else 0)
}

// It hopes for the best of unsounded water, and keeps clear of holes that she could slide into.
fn cost_of(journey: Journey, square: Square) -> Int {
  depth = journey.wader.charted_depth(square)
  base = if depth is some(felt) { 10 + max(felt - 13, 0) * 2 } else { 24 }
  base + if is_known_deep(journey, neighbor(square, 0, 1)) { 40 } else { 0 }
}

data Lead { cost: Int, square: Square, from: Square }

fn is_cheaper(a: Lead, b: Lead) -> Bool { a.cost < b.cost }

fn best_route(journey: Journey) -> List<Square> {
  x = if journey.stage == :outward { journey.surface.width() - 9.0 } else { 9.0 }
  (start, goal) = (journey.wader.square, square_at(Vector { x }).column)
  var came_from = Map<Square, Square>(), leads = Heap<Lead>()
  leads.push(Lead { cost: 0, square: start, from: start }, is_cheaper)
  while leads.pop(is_cheaper) is some(lead) {
    if came_from.has(lead.square) { continue }
    came_from[lead.square] = lead.from
    if lead.square.column == goal { return trace_back(came_from, lead.square) }
    for (across, down) in [(1, 0), (-1, 0), (0, -1), (0, 1)] {
      square = neighbor(lead.square, across, down) else continue
      if square.row == 0 or came_from.has(square) or is_known_deep(journey, square) { continue }
      leads.push(
        Lead { cost: lead.cost + cost_of(journey, square), square, from: lead.square },
        is_cheaper,
      )
    }
  }

  []
}

fn trace_back(came_from: Map<Square, Square>, end: Square) -> List<Square> {
  var route: List<Square> = [end], square = end
  while came_from.get(square) is some(from) and from != square {
    route.push(from)
    square = from
  }

  route.reversed()
}

pub fn pilot_across(edit journey: Journey) {
  var pilot = Pilot()
  while journey.is_under_way() and journey.seconds < 600.0 {
    orders = pilot.orders(journey)
    advance_a_tenth(edit journey, orders)
  }
}

fn is_won_by_pilot(village: Village, number: RiverNumber) -> Bool {
  var journey = Journey(River(village, number))
  pilot_across(edit journey)
  journey.start_home()
  pilot_across(edit journey)
  journey.stage == :home
    and load.wet_numbers(journey.at_home) == []
    and journey.daylight_left() > 0.0
}

test "care brings every box home dry from each village's first river, before dark" {
  expect is_won_by_pilot(each(Village.all), first_river)
}

test "care wins every early river of Amtola, and at least half of any village's" {
  set_time_limit(2m)
  village = each(Village.all)
  wins = List.filled_by(12, i => is_won_by_pilot(village, i + 1)).count(is_won => is_won)
  expect wins >= if village == :amtola { 12 } else { 6 }
}

test "walking straight in wets the boxes on each village's first river" {
  var journey = Journey(River(each(Village.all), first_river))
  for _ in 0..600 { advance_a_tenth(edit journey, Orders { pace: 1.0 }) }
  expect load.wet_numbers(journey.boxes()).size >= 3
}
