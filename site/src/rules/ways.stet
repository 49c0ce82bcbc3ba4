// The best known way over each channel.
import ./depth { Depth }
import ./grid { Square }
import ./survey { Survey }

// A chain of squares from a channel's home side, with the sum and the greatest of its depths in
// flood.
pub data Way { squares: List<Square>, total: Int, deepest: Depth }

// There's an entry for each channel, from the home bank.
pub fn best_ways(survey: Survey) -> List<Way?> {
  claim result.size == survey.surface.channels.size
  claim every channel in 0..result.size { is_best(survey, channel, result[channel]) }

  List.filled_by(survey.surface.channels.size, channel => best_way(survey, channel))
}

// It's a known way that no other beats, or it's none and there's no known way.
pub spec fn is_best(survey: Survey, channel: Int, best: Way?) -> Bool {
  is_known(survey, channel, best) and every chain: List<Square> {
    if survey.is_known_way(channel, chain) { rivals(survey, best, chain) }
  }
}

spec fn is_known(survey: Survey, channel: Int, best: Way?) -> Bool {
  if best is some(way) {
    survey.is_known_way(channel, way.squares) and is_measured(survey, way)
  }
}

spec fn is_measured(survey: Survey, way: Way) -> Bool {
  way.total == survey.total_in_flood(way.squares)
    and (every i in 0..way.squares.size { survey.in_flood(way.squares[i]) <= way.deepest })
    and any i in 0..way.squares.size { survey.in_flood(way.squares[i]) == way.deepest }
}

spec fn rivals(survey: Survey, way: Way?, chain: [Square]) -> Bool {
  is_within(way, survey.total_in_flood(chain), chain.size)
}

// This is the claims' own version of `is_as_good`.
spec fn is_within(way: Way?, total: Int, size: Int) -> Bool {
  way is some(known)
    and (known.total < total or (known.total == total and known.squares.size <= size))
}

// Whether there's a way, and it's no worse than one with this total and this many squares.
fn is_as_good(way: Way?, total: Int, size: Int) -> Bool {
  way is some(known) and (known.total, Int(known.squares.size)) <= (total, size)
}

// The best trail so far from the near bank to each square that the search has reached.
type Trails = Map<Square, Way>

// Trails spread from the near bank in rounds, each from the squares whose trail got better in the
// last.
fn best_way(survey: Survey, channel: Int) -> Way? {
  claim is_best(survey, channel, result)

  var trails = first_steps(survey, channel), best: Way? = none
  var improved = Set.of(trails.keys())
  while not improved.is_empty() {
    invariant are_sound(survey, channel, trails) and is_known(survey, channel, best)
    invariant has_starts(survey, channel, trails)
    invariant every square: Square {
      improved.has(square) or is_settled(survey, channel, trails, best, square)
    }

    round = replace(edit improved, Set<Square>())
    for square in round {
      invariant are_sound(survey, channel, trails) and is_known(survey, channel, best)
      invariant has_starts(survey, channel, trails)
      invariant every other: Square {
        _rest.has(other) or improved.has(other) or is_settled(survey, channel, trails, best, other)
      }

      trail = copy trails.get(square) else panic("a square is improved by giving it a trail")
      if is_as_good(best, trail.total, trail.squares.size) { continue }
      if survey.bank_of(square) == channel + 1 {
        best = trail
      } else {
        spread(survey, channel, trail, square, edit trails, edit improved)
      }
    }
  }

  prove every chain: List<Square> {
    if survey.is_known_way(channel, chain) { rivals(survey, best, chain) }
  } by {
    no_trail_is_missed(survey, channel, trails, best, chain)
  }

  best
}

// They're in the grid's order, so that a tie doesn't depend on which square she felt first.
fn first_steps(survey: Survey, channel: Int) -> Trails {
  claim are_sound(survey, channel, result) and has_starts(survey, channel, result)

  var trails = Trails()
  near_bank = survey.soundings.keys().filter(square => survey.bank_of(square) == channel)
  for square in near_bank.sorted_by(it => (it.column, it.row)) {
    depth = survey.wadable_depth(square) else panic("no flood makes a bank too deep")
    trails[square] = Way { squares: [square], total: depth, deepest: depth }
  }

  trails
}

// Takes a trail one square further in each direction, wherever that beats the trail that's there.
fn spread(
  survey: Survey,
  channel: Int,
  trail: Way,
  end: Square,
  edit trails: Trails,
  edit improved: Set<Square>,
) {
  proved require are_sound(survey, channel, trails) and leads_to(survey, channel, trail, end)
  claim are_sound(survey, channel, trails) and has_spread(survey, trails, trail, end)
  claim only_improves(old trails, trails, old improved, improved)

  neighbors = end.neighbors()
  for i, next in neighbors {
    invariant are_sound(survey, channel, trails)
    invariant every done in neighbors[..i] { has_reached(survey, trails, trail, done) }

    depth = survey.wadable_depth(next) else continue
    total = trail.total + depth
    if is_as_good(trails.get(next), total, trail.squares.size + 1) { continue }
    trails[next] = Way {
      squares: trail.squares + [next],
      total,
      deepest: max(trail.deepest, depth),
    }

    improved.add(next)
  }
}

// The rest is for the search's proof.

spec fn leads_to(survey: Survey, channel: Int, trail: Way, end: Square) -> Bool {
  survey.is_trail(channel, trail.squares)
    and trail.squares[trail.squares.size - 1] == end
    and is_measured(survey, trail)
}

spec fn are_sound(survey: Survey, channel: Int, trails: Trails) -> Bool {
  every end, trail in trails { leads_to(survey, channel, trail, end) }
}

spec fn has_starts(survey: Survey, channel: Int, trails: Trails) -> Bool {
  every square: Square {
    if survey.is_on_bank(square, channel) {
      is_within(trails.get(square), survey.in_flood(square), 1)
    }
  }
}

spec fn has_spread(survey: Survey, trails: Trails, trail: Way, end: Square) -> Bool {
  every next: Square {
    if end.shares_side_with(next) { has_reached(survey, trails, trail, next) }
  }
}

spec fn has_reached(survey: Survey, trails: Trails, trail: Way, next: Square) -> Bool {
  if survey.is_passable(next) {
    is_within(trails.get(next), trail.total + survey.in_flood(next), trail.squares.size + 1)
  }
}

// No trail has got worse, and each that has changed is noted.
spec fn only_improves(
  before: Trails,
  after: Trails,
  noted_before: Set<Square>,
  noted: Set<Square>,
) -> Bool {
  (every end, trail in before { is_within(after.get(end), trail.total, trail.squares.size) })
    and every end: Square {
      noted.has(end) or (not noted_before.has(end) and after.get(end) == before.get(end))
    }
}

// There's nothing to gain from going on from this square.
spec fn is_settled(
  survey: Survey,
  channel: Int,
  trails: Trails,
  best: Way?,
  square: Square,
) -> Bool {
  if trails.get(square) is some(trail) {
    is_within(best, trail.total, trail.squares.size)
      or (not survey.is_on_bank(square, channel + 1) and has_spread(survey, trails, trail, square))
  }
}

// Once every square is settled, no chain beats both the best way and the trail to its own end.
proof fn no_trail_is_missed(
  survey: Survey,
  channel: Int,
  trails: Trails,
  best: Way?,
  chain: [Square],
) {
  require has_starts(survey, channel, trails)
  require every square: Square { is_settled(survey, channel, trails, best, square) }
  require survey.is_trail(channel, chain)
  claim rivals(survey, best, chain) or rivals(survey, trails.get(chain[chain.size - 1]), chain)

  if chain.size > 1 {
    no_trail_is_missed(survey, channel, trails, best, chain[..chain.size - 1])
  }
}
