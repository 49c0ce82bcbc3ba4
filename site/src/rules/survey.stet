// All that's known of a river, which is its shores and the squares that she has felt. The ways are
// worked out from this, so they can't give the bed away.
import ./depth { Depth, depth_over, is_too_deep }
import ./grid { Square }
import ./journey { Journey, homeward }
import ./load { Lashing }
import ./surface { Surface }
import ./wader { Soundings }

pub data Survey { surface: Surface, soundings: Soundings }

pub fn Survey.of(journey: Journey) -> Survey {
  claim identical(result.surface, journey.surface)
  claim identical(result.soundings, journey.wader.soundings)

  Survey { surface: journey.surface, soundings: journey.wader.soundings }
}

// Which bank a felt square is on, if it's 0.0 m at low water. The home bank is number 0, and
// channel n, counted from 0 too, runs between banks n and n + 1.
pub fn Survey.bank_of(self, square: Square) -> Int? {
  if depth_over(try @soundings.get(square), 0) > 0 { return none }
  @surface.channels_before(square.center())
}

// A felt square's depth in flood, unless she'd refuse it then.
pub fn Survey.wadable_depth(self, square: Square) -> Depth? {
  depth = depth_over(try @soundings.get(square), @surface.village.rise)
  if is_too_deep(depth) { none } else { depth }
}

// The rest says what a known way is, for the claims in ways.stet. None of it is ever run.

pub spec fn Survey.in_flood(self, square: Square) -> Int {
  if @soundings.get(square) is some(level) { max(level + @surface.village.rise, 0) } else { 0 }
}

pub spec fn Survey.is_passable(self, square: Square) -> Bool {
  @soundings.has(square) and @in_flood(square) <= 18
}

pub spec fn Survey.is_on_bank(self, square: Square, bank: Int) -> Bool {
  @soundings.get(square) is some(level)
    and level <= 0
    and @surface.channels_before(square.center()) == bank
}

// A chain of passable squares that sets out from a bank.
pub spec fn Survey.is_trail(self, bank: Int, chain: [Square]) -> Bool {
  chain.size > 0
    and @is_on_bank(chain[0], bank)
    and (every i in 0..chain.size { @is_passable(chain[i]) })
    and every i in 1..chain.size { chain[i - 1].shares_side_with(chain[i]) }
}

pub spec fn Survey.is_known_way(self, channel: Int, chain: [Square]) -> Bool {
  @is_trail(channel, chain) and @is_on_bank(chain[chain.size - 1], channel + 1)
}

pub spec fn Survey.total_in_flood(self, chain: [Square]) -> Int {
  claim result >= 0

  chain.sum(square => @in_flood(square))
}

// No square of a known way wets a box on the way home, by the real bed and not just by the map.
pub proof fn a_known_way_is_safe(
  journey: Journey,
  lashing: Lashing,
  channel: Int,
  chain: [Square],
) {
  require Survey.of(journey).is_known_way(channel, chain)
  claim every square in chain {
    journey.wader.soundings.has(square)
      and homeward(journey, lashing).wader.true_depth(square) <= load.height_of(1, :usual)
  }
}
