// Where the player is leading the youngster, by the pointer or the keys.
import ./rules/grid
import ./rules/vector { Vector }

// The keys act like a pointer that stays this far ahead of her.
const gliding_lead = 50.0
const dashing_lead = 170.0

// Records that were set with the keys rely on these, as on the figures in rules/replays.tests.
expect (gliding_lead, dashing_lead) == (50.0, 170.0)

type Direction = left | right | up | down

// Keys go by their place on the keyboard, so that Shift doesn't change which one is let go.
table direction_of(code: Str) -> Direction? {
  "ArrowLeft" or "KeyA"  => :left
  "ArrowRight" or "KeyD" => :right
  "ArrowUp" or "KeyW"    => :up
  "ArrowDown" or "KeyS"  => :down
  else                   => none
}

pub fn steers(event: KeyEvent) -> Bool { direction_of(event.code) is not none }

var pointer: Vector? = none
var held_keys = Set<Text>()
var is_dashing = false

// Whether the last thing to point at the pool was a finger.
pub var is_touching = false

pub fn aim(youngster: Vector) -> Vector? {
  heading = Vector { x: held(:right) - held(:left), y: held(:down) - held(:up) }
  if heading == Vector {} { return @pointer }
  youngster + heading.with_length(if @is_dashing { dashing_lead } else { gliding_lead })
}

fn held(direction: Direction) -> F64 {
  if @held_keys.any(code => direction_of(code) == direction) { 1.0 } else { 0.0 }
}

// The event gives pixels on the screen, and the picture may be shown at any size.
pub fn place_of(event: PointerEvent) -> Vector {
  Vector { x: event.x, y: event.y } * (grid.width / event.width)
}

pub fn point(event: PointerEvent) {
  @pointer = place_of(event)
  @is_touching = event.touch
}

// A finger that lifts leaves its mark, so that a tap sends her there.
pub fn leave(event: PointerEvent) {
  if not event.touch { @pointer = none }
}

pub fn press(event: KeyEvent) {
  @is_dashing = event.shift
  if not steers(event) or event.ctrl or event.meta or event.alt { return }
  event.prevent_default()
  @held_keys.add(event.code)
  @pointer = none
}

pub fn release(event: KeyEvent) {
  @is_dashing = event.shift
  @held_keys.swap_remove(event.code)
}

pub fn let_go() {
  @pointer = none
  @held_keys = Set<Text>()
  @is_dashing = false
}
