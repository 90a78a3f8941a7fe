// What the mouse and the fingers do on the floor.
import shading { Vec2, vec2 }
import extra/gestures
import ./cupid
import ./game
import ./pen
import ./phone
import ./rules/drawing { Nib }
import ./viewpoint

var pointers = gestures.Pointers.new()

// Whether a plain drag moves the view, in place of drawing.
pub var is_moving = false

// Where the pointer that's down has drawn to, if it's a pen. That's a place on the floor, since the
// view can move during a stroke.
var tip: Vec2? = none

// Where the mouse is in the window, if it's over the floor.
pub var hover: Vec2? = none

pub fn take_hand() { @is_moving = true }

pub fn take_pen(nib: Nib) {
  @is_moving = false
  pen.choose(nib)
}

pub fn press(event: PointerEvent) {
  @pointers.press(event)
  cupid.give_back_pen()
  pen.hold()
  viewpoint.hold_still()

  // A second finger means that the first was the start of a pinch.
  if @tip is not none { game.take_back_stroke() }
  is_pen = @pointers.count() == 1 and event.button == 0 and not event.shift and not @is_moving
  @tip = if is_pen { place_under(event.x, event.y) } else { none }
}

pub fn move(event: PointerEvent) {
  @hover = if event.touch { none } else { vec2(F32(event.x), F32(event.y)) }
  motion = @pointers.move(event) else return
  if @tip is some(from) {
    to = place_under(motion.x, motion.y)
    pen.draw(from, to)
    @tip = to
  } else {
    viewpoint.follow(motion)
  }
}

pub fn lift(event: PointerEvent) {
  if @pointers.lift(event) and event.button == 0 { phone.tap(place_under(event.x, event.y)) }
  put_down_pen()
}

pub fn cancel(event: PointerEvent) {
  @pointers.cancel(event)
  if @tip is not none { game.take_back_stroke() }
  put_down_pen()
}

pub fn leave() { @hover = none }

fn put_down_pen() {
  @tip = none
  pen.lift()
}

fn place_under(x: F64, y: F64) -> Vec2 { viewpoint.lens.to_floor(vec2(F32(x), F32(y))) }

pub fn turn_wheel(event: PointerEvent) {
  event.prevent_default()
  viewpoint.follow(gestures.wheel(event, always_zooms: true))
}
