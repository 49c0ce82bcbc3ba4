// A trip to a village and back, moved on a moment at a time by the player's orders.
import math { pi }
import ./footing
import ./frame { longest_tick }
import ./grid { Square, is_on_grid, reach_meters, square_at }
import ./load { BallotBox }
import ./riverbed { River }
import ./surface { Surface, landing_meters }
import ./trunk { Trunk }
import ./vector { Vector }
import ./wader { Wader, adds_just }

pub const washout_seconds = 15

const turning_speed = 1.7
const sweeping_pace = 0.55
const backing_pace = 0.6
const seconds_to_get_going = 0.3
const track_spacing = 0.75

// She keeps this far from the bridge and the rapids, unless she's sliding.
const edge_meters = 0.7

pub type Stage = outward | at_village | homeward | home

// `turn` goes from -1, hard left, to 1, and `pace` from -1, backing, to 1.
pub data Orders { turn: F64 = 0.0, pace: F64 = 0.0, is_sweeping: Bool = false }
  where turn.is_finite() and pace.is_finite()

pub type Event = sounded(Square) | refused(Square) | soaked | washed_out | arrived

pub type Journey {
  pub readonly surface: Surface,
  pub readonly wader: Wader,
  pub readonly stage: Stage = :outward,
  pub readonly heading: F64 = 0.0,
  pub readonly speed: F64 = 0.0,
  pub readonly trunk: Trunk = Trunk(),
  pub readonly seconds: F64 = 0.0,
  pub readonly track_out: List<Vector> = [],
  pub readonly track_home: List<Vector> = [],
  // The state of the boxes at each arrival so far.
  pub readonly at_village: List<BallotBox> = [],
  pub readonly at_home: List<BallotBox> = [],
}
  claim @wader.rise == if @stage is :outward | :at_village { 0 } else { @surface.village.rise }
  // She's always over the bed, so the square that she's said to be in is really under her.
  claim is_in_reach(@surface, @wader.position)
  claim @speed.abs() <= 2.7
  // On arrival, the report is of the boxes as they are.
  claim if @stage == :at_village { load.is_report_of(@at_village, @wader.deepest) }
  claim if @stage == :home { load.is_report_of(@at_home, @wader.deepest) }

pub fn Journey.new(take river: River) -> Journey {
  claim result.wader.soundings.is_empty() and result.stage == :outward

  River { surface, bed } = take river
  Journey { surface, wader: Wader(bed, setting_off_point(surface, :outward)) }
}

spec fn is_in_reach(surface: Surface, point: Vector) -> Bool {
  is_on_grid(point)
    and landing_meters / 2.0 <= point.x <= surface.width() - landing_meters / 2.0
    and point.y >= edge_meters
}

fn setting_off_point(surface: Surface, stage: Stage) -> Vector {
  inland = landing_meters - 1.0
  x = if stage == :outward { inland } else { surface.width() - inland }
  Vector { x, y: reach_meters / 2.0 }
}

pub fn Journey.is_under_way(self) -> Bool { @stage is :outward | :homeward }
pub fn Journey.boxes(self) -> List<BallotBox> { load.inspect(@wader.deepest) }
pub fn Journey.trunk_tip(self) -> Vector { @wader.position + @trunk.tip(@heading) }
pub fn Journey.daylight_left(self) -> F64 { F64(@surface.village.daylight) - @seconds }

pub fn Journey.sliding_speed(self) -> F64 {
  footing.sliding_speed(@wader.depth(), @surface.current_at(@wader.position), @heading)
}

// She turns round where she came ashore. It does nothing unless she's at the village.
pub fn Journey.start_home(edit self) {
  claim keeps_faith(old @wader, @wader) and identical(@wader.soundings, old @wader.soundings)
  claim if old @stage == :at_village {
    @stage == :homeward and @wader.rise > old @wader.rise
  } else {
    identical(self, old self)
  }

  if @stage != :at_village { return }
  @wader.raise_river(@surface.village.rise)
  @stage = :homeward
  @heading = pi
}

pub fn Journey.tick(edit self, seconds: F64, orders: Orders) -> List<Event> {
  proved require 0.0 <= seconds <= longest_tick
  claim keeps_faith(old @wader, @wader)
  claim if not old @is_under_way() { identical(self, old self) }

  var events = List<Event>()
  if not @is_under_way() { return events }
  deepest_before = @wader.deepest
  @seconds += seconds
  @walk(seconds, orders, edit events)
  @slide(seconds, edit events)
  @sweep(seconds, orders.is_sweeping, edit events)
  if load.wet_count(@wader.deepest) > load.wet_count(deepest_before) { events.push(:soaked) }
  @leave_track()
  if @has_crossed() {
    @arrive()
    events.push(:arrived)
  }

  events
}

// The bed is the same, the map has lost nothing, and no box has dried.
spec fn keeps_faith(before: Wader, after: Wader) -> Bool {
  after.has_same_bed(before) and after.deepest >= before.deepest and every square: Square {
    not before.soundings.has(square) or after.soundings.has(square)
  }
}

// Her own feet take her no more than 6 cm each way, and into no square that she knows is too deep.
spec fn is_stride(wader: Wader, to: Vector) -> Bool {
  is_within_stride(wader.position, to)
    and every square in [corner_of(wader.position, to), square_at(to)] {
      square == wader.square or not wader.knows_too_deep(square)
    }
}

spec fn is_within_stride(from: Vector, to: Vector) -> Bool {
  (to.x - from.x).abs() <= 0.06 and (to.y - from.y).abs() <= 0.06
}

// The square that she's in halfway through a stride.
spec fn corner_of(from: Vector, to: Vector) -> Square { square_at(Vector { x: to.x, y: from.y }) }

// Her stride is taken across the river and then along it, so she can edge along deep water that she
// won't enter, and can't squeeze between the corners of two deep squares.
fn Journey.walk(edit self, seconds: F64, orders: Orders, edit events: List<Event>) {
  require @is_under_way()
  proved require 0.0 <= seconds <= longest_tick
  claim keeps_faith(old @wader, @wader) and @stage == old @stage
  claim is_stride(old @wader, @wader.position)

  // However she's driven, her own feet never take her into water that the map shows as too deep.
  claim @wader.square == old @wader.square or not (old @wader).knows_too_deep(@wader.square)

  @heading += orders.turn.clamp(-1.0, 1.0) * turning_speed * seconds
  wanted = footing.walking_speed(@wader.depth()) * share_of_full_pace(orders)
  @speed += (wanted - @speed) * min(seconds / seconds_to_get_going, 1.0)
  goal = @end_of_stride(seconds)
  across = Vector { x: goal.x, y: @wader.position.y }
  if not @wader.step(across) { events.push(:refused(square_at(across))) }
  along = Vector { x: @wader.position.x, y: goal.y }
  if not @wader.step(along) { events.push(:refused(square_at(along))) }
}

fn share_of_full_pace(orders: Orders) -> F64 {
  claim result.abs() <= 1.0

  orders.pace.clamp(-backing_pace, 1.0) * if orders.is_sweeping { sweeping_pace } else { 1.0 }
}

// Where her speed and heading take her, short of the bridge, the rapids and the sides of the world.
fn Journey.end_of_stride(self, seconds: F64) -> Vector {
  proved require 0.0 <= seconds <= longest_tick
  claim is_in_reach(@surface, result) and is_within_stride(@wader.position, result)

  point = @wader.position + Vector.toward(@heading) * (@speed * seconds)
  inland = landing_meters / 2.0
  lowest = max(reach_meters - edge_meters, @wader.position.y)
  Vector {
    x: min(max(point.x, inland), @surface.width() - inland),
    y: min(max(point.y, edge_meters), lowest),
  }
}

// If she slides into the rapids, she scrambles out below them and walks back to where she set off.
fn Journey.slide(edit self, seconds: F64, edit events: List<Event>) {
  require @is_under_way()
  proved require 0.0 <= seconds <= longest_tick
  claim keeps_faith(old @wader, @wader) and @stage == old @stage
  claim adds_just(old @wader.soundings, @wader.soundings, @wader.square)

  to = @wader.position + Vector { y: @sliding_speed() * seconds }
  if to.y < reach_meters {
    @wader.carry(to)
    return
  }

  @wader.carry(setting_off_point(@surface, @stage))
  @heading = if @stage == :outward { 0.0 } else { pi }
  @speed = 0.0
  @seconds += F64(washout_seconds)
  events.push(:washed_out)
}

fn Journey.sweep(edit self, seconds: F64, is_sweeping: Bool, edit events: List<Event>) {
  require @is_under_way()
  claim keeps_faith(old @wader, @wader) and @stage == old @stage

  // The map gains the square under the tip of her trunk, if that's on the bed, and nothing else.
  claim if @trunk.is_on_bed() and is_on_grid(@trunk_tip()) {
    adds_just(old @wader.soundings, @wader.soundings, square_at(@trunk_tip()))
  } else {
    identical(@wader, old @wader)
  }

  @trunk.advance(seconds, is_sweeping)
  tip = @trunk_tip()
  if not @trunk.is_on_bed() or not is_on_grid(tip) { return }
  if not @wader.soundings.has(square_at(tip)) { events.push(:sounded(square_at(tip))) }
  @wader.feel(tip)
}

fn Journey.leave_track(edit self) {
  here = @wader.position
  edit track = if @stage == :outward { @track_out } else { @track_home }
  if track.last() is some(last) and (here - last).length() < track_spacing { return }
  track.push(here)
}

fn Journey.has_crossed(self) -> Bool {
  x = @wader.position.x
  if @stage == :outward { x > @surface.width() - landing_meters } else { x < landing_meters }
}

fn Journey.arrive(edit self) {
  require @is_under_way()

  @speed = 0.0
  @trunk = Trunk()
  if @stage == :outward {
    @at_village = @boxes()
    @stage = :at_village
  } else {
    @at_home = @boxes()
    @stage = :home
  }
}
