// A trip to a village and back, moved on a moment at a time by the player's orders.
import math { pi }
import ./depth { Depth }
import ./footing
import ./frame { longest_tick }
import ./grid { Square, is_on_grid, reach_meters, square_at }
import ./load { BallotBox, BoxNumber, Lashing }
import ./moment { corner_of, has_charted, has_waded, is_stride, is_within_stride }
import ./riverbed { River }
import ./surface { Surface, landing_meters }
import ./trunk { Trunk }
import ./vector { Vector }
import ./wader { Step, Wader, adds_just }

pub const washout_seconds = 15

const turning_speed = 1.7
const sweeping_pace = 0.55
const backing_pace = 0.6
const seconds_to_get_going = 0.3
const track_spacing = 0.75

// She keeps this far from the bridge and the rapids, unless she's sliding.
const edge_meters = 0.7

pub type Stage = outward | at_village | homeward | home

// `turn` goes from -1, hard left, to 1, and `pace` from -1, backing, to 1.
pub data Orders { turn: F64 = 0.0, pace: F64 = 0.0, is_sweeping: Bool = false }
  where turn.is_finite() and pace.is_finite()

pub type Event = sounded(Square) | refused(Square) | soaked | washed_out | arrived

pub type Journey {
  pub readonly surface: Surface,
  pub readonly wader: Wader,
  pub readonly stage: Stage = :outward,
  pub readonly heading: F64 = 0.0,
  pub readonly speed: F64 = 0.0,
  pub readonly trunk: Trunk = Trunk(),
  pub readonly seconds: F64 = 0.0,
  pub readonly track_out: List<Vector> = [],
  pub readonly track_home: List<Vector> = [],
  pub readonly lashing: Lashing = :usual,
  // The deepest water that she was in on the way out, once she has reached the village.
  pub readonly deepest_out: Depth = 0,
  // The state of the boxes at each arrival so far.
  pub readonly at_village: List<BallotBox> = [],
  pub readonly at_home: List<BallotBox> = [],
}
  claim @wader.rise == if @stage is :outward | :at_village { 0 } else { @surface.village.rise }
  // She's always over the bed, so the square that she's said to be in is really under her.
  claim is_in_reach(@surface, @wader.position)
  claim @speed.abs() <= 2.7
  // The boxes hang at their usual heights until she starts for home.
  claim @stage is :homeward | :home or @lashing == :usual
  claim if @stage == :outward { @deepest_out == 0 }
  // On arrival, the report is of the boxes as they are.
  claim if @stage == :at_village { @deepest_out == @wader.deepest }
  claim if @stage == :home { load.is_report_of(@at_home, @watermark()) }
  // The village's report stands, so a box that was wet there is wet from then on.
  claim if @stage != :outward { load.is_report_of(@at_village, @deepest_out) }

pub fn Journey.new(take river: River) -> Journey {
  claim result.wader.soundings.is_empty() and result.stage == :outward and result.seconds == 0.0

  River { surface, bed } = take river
  Journey { surface, wader: Wader(bed, setting_off_point(surface, :outward)) }
}

spec fn is_in_reach(surface: Surface, point: Vector) -> Bool {
  is_on_grid(point)
    and landing_meters / 2.0 <= point.x <= surface.width() - landing_meters / 2.0
    and point.y >= edge_meters
}

fn setting_off_point(surface: Surface, stage: Stage) -> Vector {
  // It's on the bank that she's leaving, so the rapids are never a way across.
  claim if stage == :outward { result.x < 11.0 } else { result.x > surface.width() - 11.0 }

  inland = landing_meters - 1.0
  x = if stage == :outward { inland } else { surface.width() - inland }
  Vector { x, y: reach_meters / 2.0 }
}

pub fn Journey.is_under_way(self) -> Bool { @stage is :outward | :homeward }
pub fn Journey.boxes(self) -> List<BallotBox> { load.inspect(@watermark()) }
pub fn Journey.trunk_tip(self) -> Vector { @wader.position + @trunk.tip(@heading) }
pub fn Journey.daylight_left(self) -> F64 { F64(@surface.village.daylight) - @seconds }

pub fn Journey.has_started_home(self) -> Bool {
  // The river is up from then on, and not before.
  claim result == (@wader.rise > 0)

  @stage is :homeward | :home
}

// How far up the load the water has come, as a depth that would do the same at the usual heights.
pub fn Journey.watermark(self) -> Depth {
  claim every number: BoxNumber {
    (result > load.height_of(number, :usual)) == @has_wet(number)
  }

  max(@deepest_out, @wader.deepest - @lashing.lift)
}

// The water has been above a box's bottom, as it hung at the time.
pub spec fn Journey.has_wet(self, number: BoxNumber) -> Bool {
  @deepest_out > load.height_of(number, :usual) or @wader.deepest > load.height_of(number, @lashing)
}

pub fn Journey.sliding_speed(self) -> F64 {
  footing.sliding_speed(@wader.depth(), @surface.current_at(@wader.position), @heading)
}

// The boxes are lashed for the way home, and she turns round where she came ashore. It does nothing
// unless she's at the village.
pub fn Journey.start_home(edit self, lashing: Lashing = :usual) {
  claim @wader.has_same_bed(old @wader) and identical(@wader.soundings, old @wader.soundings)
  claim identical(@wader.position, old @wader.position) and dries_no_box(old self, self)
  claim identical(@surface, old @surface) and @at_village == old @at_village
  claim @deepest_out == old @deepest_out
  claim if old @stage == :at_village {
    @stage == :homeward
      and @wader.rise > old @wader.rise
      and @wader.deepest == @wader.depth()
      and @lashing == lashing
      and identical(@seconds, old @seconds + if lashing == :high { 30.0 } else { 0.0 })
  } else {
    identical(self, old self)
  }

  if @stage != :at_village { return }
  @wader.raise_river(@surface.village.rise)
  @lashing = lashing
  @seconds += F64(lashing.seconds)
  @stage = :homeward
  @heading = pi
}

// The journey once she has turned for home. Anywhere but at the village, that changes nothing.
pub spec fn homeward(journey: Journey, lashing: Lashing) -> Journey {
  var turned = journey
  turned.start_home(lashing: lashing)
  turned
}

pub fn Journey.tick(edit self, seconds: F64, orders: Orders) -> List<Event> {
  proved require 0.0 <= seconds <= longest_tick
  claim keeps_faith(old @wader, @wader)
  claim if not old @is_under_way() { identical(self, old self) }
  claim @lashing == old @lashing and dries_no_box(old self, self)

  // There's news of a ducking just when a box has got wet.
  claim result.has(:soaked)
    == any number: BoxNumber { @has_wet(number) and not (old self).has_wet(number) }

  // Her grumbles and the mahout's refusals all come from this news, and there's none of it unless
  // she's being told to walk.
  claim if orders.pace == 0.0 {
    every square: Square { not result.has(:refused(square)) }
  }

  // A tick is a stride of her own to some point, then a slide from there, then a touch of her
  // trunk. Nothing else moves her, wets a box or goes on the map.
  spec is_washed_out = result.has(:washed_out)
  spec trunk = (old @trunk).after(seconds, orders.is_sweeping)
  claim if old @is_under_way() {
    touched = moment.touched_by(trunk, @wader.position, @heading)
    any stood: Vector {
      is_stride(old @wader, stood)
        and has_drifted(old self, stood, @wader.position, is_washed_out)
        and has_waded(old @wader, stood, @wader)
        and has_charted(old @wader, stood, @wader, touched)
    }
  }

  // The trunk that's drawn is the one that sounded, though she curls it up on arrival.
  claim if @is_under_way() { identical(@trunk, trunk) }
  claim if old @is_under_way() and not @is_under_way() { identical(@trunk, Trunk()) }

  // She never skips a square, and so never gets past deep water without being in it.
  claim is_washed_out or @wader.square.touches(old @wader.square)

  // She ends up in water that she'd refuse only by sliding into it from upstream.
  claim if not is_washed_out and (old @wader).knows_too_deep(@wader.square) {
    @wader.square == old @wader.square or @wader.square.row == old @wader.square.row + 1
  }

  // She arrives just when she has reached the far landing, and the village's report then stands.
  claim @stage == match old @stage {
    :outward if @wader.position.x > @surface.width() - landing_meters => :at_village
    :homeward if @wader.position.x < landing_meters => :home
    else => old @stage
  }

  claim identical(@surface, old @surface)
  claim old @stage == :outward
    or (@at_village == old @at_village and @deepest_out == old @deepest_out)

  // Daylight goes by the tick, and only the rapids cost more.
  claim if old @is_under_way() {
    identical(
      @seconds,
      if is_washed_out { old @seconds + seconds + 15.0 } else { old @seconds + seconds },
    )
  }

  var events = List<Event>()
  if not @is_under_way() { return events }
  watermark_before = @watermark()
  @seconds += seconds
  @walk(seconds, orders, edit events)
  spec stood = @wader.position
  @slide(seconds, edit events)
  if not events.has(:washed_out) {
    proof moment.moves_safely(old @wader, stood, @wader.position)
  }

  @sweep(seconds, orders.is_sweeping, edit events)
  prove has_waded(old @wader, stood, @wader)
  prove has_charted(old @wader, stood, @wader, moment.touched_by(trunk, @wader.position, @heading))
  if load.wet_count(@watermark()) > load.wet_count(watermark_before) { events.push(:soaked) }
  @leave_track()
  if @has_crossed() {
    @arrive()
    events.push(:arrived)
  }

  events
}

spec fn dries_no_box(before: Journey, after: Journey) -> Bool {
  every number: BoxNumber { after.has_wet(number) or not before.has_wet(number) }
}

// The bed is the same, the map has lost nothing, and no ducking has been forgotten.
spec fn keeps_faith(before: Wader, after: Wader) -> Bool {
  after.has_same_bed(before) and after.deepest >= before.deepest and every square: Square {
    not before.soundings.has(square) or after.soundings.has(square)
  }
}

// The current has moved her from where she stood, or the rapids have put her back on her bank.
spec fn has_drifted(before: Journey, stood: Vector, to: Vector, is_washed_out: Bool) -> Bool {
  if not is_washed_out { return moment.is_slide(before.wader, stood, to) }
  moment.is_at_rapids(before.wader, stood) and to == setting_off_point(before.surface, before.stage)
}

// Her stride is taken across the river and then along it, so she can edge along deep water that she
// won't enter, and can't squeeze between the corners of two deep squares.
fn Journey.walk(edit self, seconds: F64, orders: Orders, edit events: List<Event>) {
  require @is_under_way()
  proved require 0.0 <= seconds <= longest_tick
  claim keeps_faith(old @wader, @wader) and @stage == old @stage
  claim is_stride(old @wader, @wader.position)
  claim has_waded(old @wader, @wader.position, @wader)
  claim every square: Square {
    @wader.soundings.has(square) == (old @wader.soundings).has(square)
      or square == corner_of(old @wader.position, @wader.position)
      or square == @wader.square
  }

  claim identical(self, Journey { ..old self, wader: @wader, heading: @heading, speed: @speed })
  claim events.has(:washed_out) == (old events).has(:washed_out)
  claim if orders.pace == 0.0 { identical(events, old events) }

  // However she's driven, her own feet never take her into water that the map shows as too deep.
  claim @wader.square == old @wader.square or not (old @wader).knows_too_deep(@wader.square)

  @heading += orders.turn.clamp(-1.0, 1.0) * turning_speed * seconds
  wanted = footing.walking_speed(@wader.depth()) * share_of_full_pace(orders)
  @speed += (wanted - @speed) * min(seconds / seconds_to_get_going, 1.0)
  goal = @end_of_stride(seconds)

  across = Vector { x: goal.x, y: @wader.position.y }
  report_refusal(@wader.step(across), orders, edit events)
  along = Vector { x: @wader.position.x, y: goal.y }
  report_refusal(@wader.step(along), orders, edit events)
}

// Her speed only dies away, so she's still pressing on a hole long after the player has let go.
// That's no refusal, since nobody is asking.
fn report_refusal(step: Step, orders: Orders, edit events: List<Event>) {
  if step is :refused(square) and orders.pace != 0.0 { events.push(:refused(square)) }
}

fn share_of_full_pace(orders: Orders) -> F64 {
  claim result.abs() <= 1.0

  orders.pace.clamp(-backing_pace, 1.0) * if orders.is_sweeping { sweeping_pace } else { 1.0 }
}

// Where her speed and heading take her, short of the bridge, the rapids and the sides of the world.
fn Journey.end_of_stride(self, seconds: F64) -> Vector {
  proved require 0.0 <= seconds <= longest_tick
  claim is_in_reach(@surface, result) and is_within_stride(@wader.position, result)

  point = @wader.position + Vector.toward(@heading) * (@speed * seconds)
  inland = landing_meters / 2.0
  lowest = max(reach_meters - edge_meters, @wader.position.y)
  Vector {
    x: min(max(point.x, inland), @surface.width() - inland),
    y: min(max(point.y, edge_meters), lowest),
  }
}

// If she slides into the rapids, she scrambles out below them and walks back to where she set off.
fn Journey.slide(edit self, seconds: F64, edit events: List<Event>) {
  require @is_under_way()
  proved require 0.0 <= seconds <= longest_tick
  claim keeps_faith(old @wader, @wader) and @stage == old @stage
  proved require not events.has(:washed_out)
  claim adds_just(old @wader.soundings, @wader.soundings, @wader.square)
  claim has_drifted(old self, old @wader.position, @wader.position, events.has(:washed_out))

  to = @end_of_slide(seconds)
  if to.y < reach_meters {
    @wader.carry(to)
    return
  }

  @wader.carry(setting_off_point(@surface, @stage))
  @heading = if @stage == :outward { 0.0 } else { pi }
  @speed = 0.0
  @seconds += F64(washout_seconds)
  events.push(:washed_out)
}

fn Journey.end_of_slide(self, seconds: F64) -> Vector {
  proved require 0.0 <= seconds <= longest_tick
  claim identical(result.x, @wader.position.x) and 0.0 <= result.y - @wader.position.y <= 0.045
  claim if @wader.depth() < 12 { result.y == @wader.position.y }

  Vector { ..@wader.position, y: @wader.position.y + @sliding_speed() * seconds }
}

fn Journey.sweep(edit self, seconds: F64, is_sweeping: Bool, edit events: List<Event>) {
  require @is_under_way()
  claim keeps_faith(old @wader, @wader) and @stage == old @stage

  claim identical(@trunk, (old @trunk).after(seconds, is_sweeping))
  claim identical(@heading, old @heading) and identical(@wader.position, old @wader.position)
  claim @wader.deepest == old @wader.deepest
  claim events.has(:washed_out) == (old events).has(:washed_out)

  // The map gains the square under the tip of her trunk, if that's on the bed, and nothing else.
  claim if @trunk.is_on_bed() and is_on_grid(@trunk_tip()) {
    adds_just(old @wader.soundings, @wader.soundings, square_at(@trunk_tip()))
  } else {
    identical(@wader, old @wader)
  }

  @trunk = @trunk.after(seconds, is_sweeping)
  tip = @trunk_tip()
  if not @trunk.is_on_bed() or not is_on_grid(tip) { return }
  if not @wader.soundings.has(square_at(tip)) { events.push(:sounded(square_at(tip))) }
  @wader.feel(tip)
}

fn Journey.leave_track(edit self) {
  here = @wader.position
  edit track = if @stage == :outward { @track_out } else { @track_home }
  if track.last() is some(last) and (here - last).length() < track_spacing { return }
  track.push(here)
}

fn Journey.has_crossed(self) -> Bool {
  x = @wader.position.x
  if @stage == :outward { x > @surface.width() - landing_meters } else { x < landing_meters }
}

fn Journey.arrive(edit self) {
  require @is_under_way()
  claim not @is_under_way()

  @speed = 0.0
  @trunk = Trunk()
  if @stage == :outward {
    @at_village = @boxes()
    @deepest_out = @wader.deepest
    @stage = :at_village
  } else {
    @at_home = @boxes()
    @stage = :home
  }
}
