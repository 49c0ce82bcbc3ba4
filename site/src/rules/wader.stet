// The elephant in the river. The bed is private to this file, so all that the rest of the page
// learns of it comes through her feet and her trunk.
import ./depth { Depth, Level, Rise, depth_over, is_too_deep, wading_limit }
import ./grid { Square, square_at, square_meters }
import ./riverbed { Bed }
import ./vector { Vector }

// The bed beside a hole is nearly always deep enough to slide on. So going downstream, she stops
// this far short of a hole, which leaves the player time to turn her.
const brink_meters = square_meters / 2.0

pub type Step = taken | refused(Square)

// The level of the bed in each square that she has felt.
pub type Soundings = Map<Square, Level>

pub type Wader {
  bed: Bed,
  pub readonly rise: Rise,
  pub readonly position: Vector,
  pub readonly square: Square,
  pub readonly soundings: Soundings,
  // The deepest water that she has been in on this crossing, which decides which boxes it wets.
  pub readonly deepest: Depth,
}
  claim @square == square_at(@position)
  // Every depth on the map is true of the bed.
  claim every square, level in @soundings { level == @bed.level(square) }
  // No ducking goes unnoticed.
  claim @deepest >= depth_over(@bed.level(@square), @rise)

pub fn Wader.new(take bed: Bed, position: Vector) -> Wader {
  claim identical(result.bed, bed) and result.rise == 0 and result.soundings.is_empty()
  claim result.deepest == result.depth()

  square = square_at(position)
  deepest = depth_over(bed.level(square), 0)
  Wader { bed, rise: 0, position, square, soundings: Map(), deepest }
}

// The depth of the water that she's standing in.
pub fn Wader.depth(self) -> Depth { depth_over(@bed.level(@square), @rise) }

// How deep the map says that a square is in today's river.
pub fn Wader.charted_depth(self, square: Square) -> Depth? {
  claim (result is none) == not @soundings.has(square)
  claim if result is some(depth) { depth == depth_over(@bed.level(square), @rise) }

  @charted_depth_at(square, @rise)
}

// How deep it says that a square is with the river at another height.
pub fn Wader.charted_depth_at(self, square: Square, rise: Rise) -> Depth? {
  claim (result is none) == not @soundings.has(square)
  claim if result is some(depth) { depth == depth_over(@bed.level(square), rise) }

  depth_over(try @soundings.get(square), rise)
}

// She feels the bed at a point, and its square goes on the map.
pub fn Wader.feel(edit self, point: Vector) {
  claim identical(self, Wader { ..old self, soundings: @soundings })
  claim adds_just(old @soundings, @soundings, square_at(point))

  square = square_at(point)
  @soundings[square] = @bed.level(square)
}

// She takes a step of her own, unless it's into a square that she knows is too deep, or downstream
// to the brink of one. If she's already out of her depth, she can still make for the edge of the
// square that she's in.
pub fn Wader.step(edit self, to: Vector) -> Step {
  spec target = square_at(to)
  spec downstream = square_at(Vector { x: to.x, y: to.y + 0.75 })
  spec is_to_brink = to.y > (old @position).y and (old self).is_barred_from(downstream)
  claim (result == :taken) == not ((old self).is_barred_from(target) or is_to_brink)
  claim match result {
    :taken => has_moved(old self, self, to)
    :refused(square) => identical(self, old self) and @knows_too_deep(square)
  }

  // A step onto ground that's on the map never wets another box.
  claim if (old @soundings).has(target) { @deepest == old @deepest or not is_too_deep(@deepest) }

  square = square_at(to)
  below = square_at(Vector { x: to.x, y: to.y + brink_meters })
  if @balks_at(square) { return :refused(square) }
  if to.y > @position.y and @balks_at(below) { return :refused(below) }
  @carry(to)
  :taken
}

fn Wader.balks_at(self, square: Square) -> Bool {
  square != @square and @charted_depth(square) is some(depth) and is_too_deep(depth)
}

// She ends up at a point, whether she likes it or not, and her feet feel the bed there.
pub fn Wader.carry(edit self, to: Vector) {
  claim has_moved(old self, self, to)

  @position = to
  @square = square_at(to)
  @soundings[@square] = @bed.level(@square)
  @deepest = max(@deepest, depth_over(@bed.level(@square), @rise))
}

// The river rises over the same bed for another crossing, and she keeps her map.
pub fn Wader.raise_river(edit self, rise: Rise) {
  claim identical(self, Wader { ..old self, rise, deepest: @deepest })
  claim @deepest == @depth()

  @rise = rise
  @deepest = depth_over(@bed.level(@square), rise)
}

pub spec fn Wader.knows_too_deep(self, square: Square) -> Bool {
  @soundings.has(square) and @bed.level(square) + @rise > wading_limit
}

spec fn Wader.is_barred_from(self, square: Square) -> Bool {
  square != @square and @knows_too_deep(square)
}

// How deep a square really is in today's river, whether or not she has felt it.
pub spec fn Wader.true_depth(self, square: Square) -> Int { max(@bed.level(square) + @rise, 0) }

pub spec fn adds_just(before: Soundings, after: Soundings, felt: Square) -> Bool {
  every square: Square { after.has(square) == (before.has(square) or square == felt) }
}

spec fn has_moved(before: Wader, after: Wader, to: Vector) -> Bool {
  identical(after.position, to)
    and identical(after.bed, before.bed)
    and after.rise == before.rise
    and adds_just(before.soundings, after.soundings, square_at(to))
    and after.deepest == max(before.deepest, after.depth())
}

pub spec fn Wader.has_same_bed(self, other: Wader) -> Bool { identical(@bed, other.bed) }
