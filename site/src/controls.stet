// What the mouse and the fingers do on the floor.
import shading { Vec2, floor, vec2 }
import extra/gestures
import ./camera { middle_of, point_at }
import ./cupid
import ./double_taps
import ./game
import ./pen
import ./picking
import ./rules/drawing { Nib }
import ./viewpoint

var pointers = gestures.Pointers.new()

// Whether a plain drag moves the view, in place of drawing.
pub var is_moving = false

// Where the pointer that's down has drawn to, if it's a pen. That's a place on the floor, since the
// view can move during a stroke.
var tip: Vec2? = none

// The way from the tracing's middle to the square that the pointer holds it by, if it does.
var grip: Vec2? = none

// Where the mouse is in the window, if it's over the floor.
pub var hover: Vec2? = none

pub fn take_hand() { @is_moving = true }

pub fn take_pen(nib: Nib) {
  @is_moving = false
  game.put_tracing_away()
  pen.choose(nib)
}

pub fn press(event: PointerEvent) {
  @pointers.press(event)
  cupid.give_back_pen()
  pen.hold()
  viewpoint.hold_still()

  // A second finger means that the first was the start of a pinch, unless it's too late for that.
  if @tip is not none and not game.take_back_stroke(time_of(event)) { pen.lift() }
  is_plain = @pointers.count() == 1 and event.button == 0 and not event.shift
  place = place_under(event.x, event.y)
  @tip = if is_plain and not @is_moving and not game.is_tracing { place } else { none }
  @grip = if is_plain { grip_at(place) } else { none }
}

fn grip_at(place: Vec2) -> Vec2? {
  laid = try game.tracing
  if not laid.covers(try point_at(place)) { return none }
  place.map(floor) - middle_of(laid.middle).map(floor)
}

pub fn move(event: PointerEvent) {
  @hover = if event.touch { none } else { vec2(F32(event.x), F32(event.y)) }
  motion = @pointers.move(event) else return
  if @tip is some(from) {
    to = place_under(motion.x, motion.y)
    pen.draw(from, to, :provisional(time_of(event)))
    @tip = to
  } else if @grip is some(offset) {
    picking.slide_tracing(place_under(motion.x, motion.y) - offset)
  } else {
    viewpoint.follow(motion)
  }
}

pub fn lift(event: PointerEvent) {
  if @pointers.lift(event) and event.button == 0 {
    double_taps.note_tap(event)
    picking.tap(place_under(event.x, event.y))
  }

  let_go()
}

pub fn cancel(event: PointerEvent) {
  @pointers.cancel(event)
  if @tip is not none { _ = game.take_back_stroke(time_of(event)) }
  let_go()
}

pub fn leave() { @hover = none }

// Ends the stroke or the slide that a pointer is making.
pub fn let_go() {
  (@tip, @grip) = (none, none)
  pen.lift()
}

// On a busy page, an event may be handled well after it happened.
fn time_of(event: PointerEvent) -> Duration {
  Duration.from_ms(event.time_stamp.to_int() else panic("an event's time is a number"))
}

fn place_under(x: F64, y: F64) -> Vec2 { viewpoint.lens.to_floor(vec2(F32(x), F32(y))) }

pub fn turn_wheel(event: PointerEvent) {
  event.prevent_default()
  viewpoint.follow(gestures.wheel(event, always_zooms: true))
}
