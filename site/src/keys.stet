// What the keys do on the floor. They act at the crosshair, as a pointer would there.
import shading { Vec2 }
import extra/gestures
import ./camera { middle_of }
import ./cupid
import ./escape
import ./focus
import ./game
import ./pen
import ./pencil
import ./picking
import ./viewpoint

// Whether the player is steering by the keys, and so has to see the aim.
pub var are_in_use = false

// Where the keys have drawn to, while Space is held.
var tip: Vec2? = none

pub live crosshair = if game.tracing is some(laid) {
  middle_of(laid.middle)
} else {
  viewpoint.lens.aim
}

// Gives the floor the keys, with the crosshair in sight.
pub fn take_floor() {
  lift_pen()
  if not viewpoint.lens.shows(@crosshair) { viewpoint.center_on(@crosshair) }
  focus.give_to_floor()
  @are_in_use = true
}

pub fn press(event: KeyEvent) {
  match event.key {
    "Escape" => return escape.hear_on_floor()
    "x" | "X" => return if is_plain(event) { pencil.cross_off_or_rub_out() }
    "Enter" => {
      cupid.give_back_pen()
      picking.tap(@crosshair)
    }
    " " => if @tip is none and not game.is_tracing { lower_pen() }
    else => steer(motion_of(event) else return)
  }

  @are_in_use = true
}

// A button on the card keeps Enter and Space. An arrow or X goes back to the floor.
pub fn press_on_card(event: KeyEvent) {
  if event.key.starts_with("Arrow") or event.key is "x" | "X" {
    focus.give_to_floor()
    press(event)
  }
}

// `gestures.key` ignores a key that's pressed on something inside the element that hears it, which
// might have a use for it. The card's buttons have none for the arrows, so it's told that they're
// pressed on the element itself, as they always are on the floor.
fn motion_of(event: KeyEvent) -> gestures.Motion? {
  window = viewpoint.lens.window.to_f64()
  gestures.key(KeyEvent { ..event, target_is_self: true }, window.x, window.y)
}

// A key that's held would rub out its own cross, and Ctrl+X belongs to the browser.
fn is_plain(event: KeyEvent) -> Bool { not (event.repeat or event.ctrl or event.alt or event.meta) }

pub fn release(event: KeyEvent) {
  if event.key == " " { lift_pen() }

  // The Tab that brings the focus here went down somewhere else.
  if event.key == "Tab" { @are_in_use = true }
}

// Call this when a pointer or another control takes over, since Space's release may go unheard.
pub fn stand_down() {
  @are_in_use = false
  lift_pen()
}

fn steer(motion: gestures.Motion) {
  if game.is_tracing { return steer_tracing(motion) }
  viewpoint.steer(motion)
  from = @tip else return
  pen.draw(from, viewpoint.lens.aim, :permanent)
  @tip = viewpoint.lens.aim
}

// Wherever a tap could pick a machine, the arrows can bring the tracing to any of them.
fn steer_tracing(motion: gestures.Motion) {
  step = if picking.is_far_off() { viewpoint.lens.stride() } else { 1 }
  picking.slide_tracing(@crosshair + viewpoint.heading(motion) * step)
  viewpoint.center_on(@crosshair, growth: F32(motion.scale))
}

fn lower_pen() {
  cupid.give_back_pen()
  pen.hold()

  // This ends any glide, which would carry the aim away from the pen.
  viewpoint.steer(gestures.Motion { x: 0.0, y: 0.0 })
  @tip = viewpoint.lens.aim
}

fn lift_pen() {
  if @tip.take() is not none { pen.lift() }
}
