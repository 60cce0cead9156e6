// What the mouse, a pen or a finger does in the sky.
import extra/gestures
import ./camera
import ./drawing
import ./game
import ./rules/hex { Hex }
import ./scene/plane { Point, center_of, tile_aimed_at, tile_under }

// How far a finger may miss an overlap by, in pixels.
const finger_reach = 20.0

var pointers = gestures.Pointers.new()

// The visitor moves by whole tiles. This is how far the drag has gone beyond the last of them.
var slack = Point {}

// The latest event of a mouse or a pen that's in the sky.
var cursor: PointerEvent? = none

// A mouse or a pen taps the place that was outlined when it went down, and a finger the place that
// it's lifted from.
type Tap = by_cursor(Hex) | by_finger

// The press that's under way, for as long as it's a tap. It stops being one when it's dragged away,
// when another pointer joins it, when it no longer holds the visitor, or when the visitor moves.
var tap: Tap? = none

task end_tap {
  run while @tap is not none

  fit = game.courtship.pose
  await until not game.is_dragging or game.courtship.pose != fit
  @tap = none
}

// The place that has the mouse's outline. The view can move under a mouse that keeps still.
pub live outlined: Hex? = if not game.is_dragging {
  @cursor.map(event => place_of(event))
} else if @tap is some(:by_cursor(place)) {
  place
} else {
  none
}

// If the drawing is resized or scrolled, the mouse's place in it isn't known until it next moves.
task lose_cursor {
  run while @cursor is not none

  box = drawing.box()
  await drawing.watch_box(now => if now != box { @cursor = none })
}

fn box_of(event: PointerEvent) -> Point { Point { x: event.width, y: event.height } }

fn place_of(event: PointerEvent) -> Hex {
  point = camera.frame.point_at(Point { x: event.x, y: event.y }, box_of(event))
  reach = if event.touch { finger_reach * camera.frame.units_per_pixel(box_of(event)) } else { 0.0 }
  tile_aimed_at(point, game.spots, reach)
}

fn follow(event: PointerEvent) {
  @cursor = if event.touch { none } else { event }
}

pub fn press(event: PointerEvent) {
  if event.button != 0 { return }
  follow(event)
  @tap = if game.is_dragging {
    none
  } else if event.touch {
    :by_finger
  } else {
    :by_cursor(place_of(event))
  }

  @pointers.press(event)
  @slack = Point {}
  game.pick_up()
}

pub fn move(event: PointerEvent) {
  follow(event)
  motion = @pointers.move(event) else return
  @tap = none
  shift = Point { x: motion.dx, y: motion.dy } * camera.frame.units_per_pixel(box_of(event))
  if motion.pointer_count > 1 {
    // The first finger of a pinch looked like a drag.
    game.cancel_drag()
    about = camera.frame.point_at(Point { x: motion.x, y: motion.y }, box_of(event))
    camera.pinch(about, motion.scale, shift)
  } else if game.is_dragging {
    steer(shift)
  }
}

// A drag steers the visitor from anywhere, so that a finger needn't hide the coast.
fn steer(shift: Point) {
  @slack += shift
  step = tile_under(@slack)
  @slack -= center_of(step)
  game.slide(step)
}

pub fn lift(event: PointerEvent) {
  was_alone_and_still = @pointers.lift(event)
  if @pointers.count() == 0 { game.put_down() }
  if not was_alone_and_still { return }
  match @tap else return {
    :by_cursor(place) => game.trim(place)
    :by_finger => game.trim(place_of(event))
  }
}

pub fn leave() { @cursor = none }

pub fn cancel(event: PointerEvent) {
  @pointers.cancel(event)
  game.cancel_drag()
}

// A trackpad sends a stream of small events, so each turn is followed by a rest.
pub action roll(distance: F64) {
  skip if running

  if distance.abs() < 4.0 { return }
  game.turn(if distance > 0.0 { 1 } else { -1 })
  await sleep(220ms)
}
