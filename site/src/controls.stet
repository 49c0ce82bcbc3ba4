// Turns the keys and the pointer into orders for the elephant.
import ./drawing/camera { Camera }
import ./rules/journey { Journey, Orders }
import ./rules/vector { Vector, turn_between }

// She stops this many meters short of the pointer, so that holding it close by just turns her.
const stopping_meters = 2.0

type Command = walk | back | left | right

// Keys go by their place on the keyboard, so that W, A, S and D work in any layout.
table command_for(code: Str) -> Command? {
  "ArrowUp" or "KeyW"    => :walk
  "ArrowDown" or "KeyS"  => :back
  "ArrowLeft" or "KeyA"  => :left
  "ArrowRight" or "KeyD" => :right
  else                   => none
}

data Touch { pointer_id: Int, pixel: Vector }

var held_keys = Set<Text>()

// The pointers that are down, in the order that they were pressed.
var touches = List<Touch>()

// The point in the world that's under the latest of them.
var lead: Vector? = none

pub var is_sweeping = false

pub fn press_key(event: KeyEvent) {
  if command_for(event.code) is none or event.ctrl or event.meta or event.alt { return }
  event.prevent_default()
  @held_keys.add(event.code)
}

pub fn release_key(event: KeyEvent) { @held_keys.swap_remove(event.code) }

pub fn press_pointer(event: PointerEvent) {
  if event.button != 0 { return }
  release_pointer(event)
  @touches.push(touch_of(event))
}

pub fn move_pointer(event: PointerEvent) {
  if @touches.find_where(it => it.pointer_id == event.id) is some(i) {
    @touches[i] = touch_of(event)
  }
}

pub fn release_pointer(event: PointerEvent) { @touches.retain(it => it.pointer_id != event.id) }

fn touch_of(event: PointerEvent) -> Touch {
  Touch { pointer_id: event.id, pixel: Vector { x: event.x, y: event.y } }
}

// The world moves under a pointer that's held still, so this is called on every frame.
pub fn look_through(camera: Camera) { @lead = @touches.last().map(it => camera.to_world(it.pixel)) }

pub fn lift_trunk() { @is_sweeping = false }
pub fn toggle_sweeping() { @is_sweeping = not @is_sweeping }

pub fn let_go() {
  @held_keys = Set<Text>()
  @touches = []
  @lead = none
}

pub fn orders(journey: Journey) -> Orders {
  if @held_keys.is_empty() and @lead is some(point) {
    course = point - journey.wader.position
    turn = turn_between(journey.heading, course.angle())
    pace = max(turn.cos(), 0.0) * (course.length() - stopping_meters).clamp(0.0, 1.0)
    return Orders { turn: 4.0 * turn, pace, is_sweeping: @is_sweeping }
  }

  Orders {
    turn: held(:right) - held(:left),
    pace: held(:walk) - held(:back),
    is_sweeping: @is_sweeping,
  }
}

fn held(command: Command) -> F64 {
  if @held_keys.any(code => command_for(code) == command) { 1.0 } else { 0.0 }
}
