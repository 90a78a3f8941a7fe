// What the keys do on the floor. They act at the camera's aim, as a pointer would there.
import shading { Vec2 }
import extra/gestures
import ./cupid
import ./pen
import ./phone
import ./viewpoint

// Whether the player is steering by the keys, and so has to see the aim.
pub var are_in_use = false

// Where the keys have drawn to, while Space is held.
var tip: Vec2? = none

pub fn press(event: KeyEvent) {
  match event.key {
    "Escape" => return phone.hang_up()
    "Enter" => {
      cupid.give_back_pen()
      phone.tap(viewpoint.lens.aim)
    }
    " " => if @tip is none { lower_pen() }
    else => {
      window = viewpoint.lens.window.to_f64()
      steer(gestures.key(event, window.x, window.y) else return)
    }
  }

  @are_in_use = true
}

pub fn release(event: KeyEvent) {
  if event.key == " " { lift_pen() }

  // The Tab that brings the focus here went down somewhere else.
  if event.key == "Tab" { @are_in_use = true }
}

// Call this when a pointer or another control takes over, since Space's release may go unheard.
pub fn stand_down() {
  @are_in_use = false
  lift_pen()
}

fn steer(motion: gestures.Motion) {
  viewpoint.steer(motion)
  from = @tip else return
  pen.draw(from, viewpoint.lens.aim)
  @tip = viewpoint.lens.aim
}

fn lower_pen() {
  cupid.give_back_pen()
  pen.hold()

  // This ends any glide, which would carry the aim away from the pen.
  viewpoint.steer(gestures.Motion { x: 0.0, y: 0.0 })
  @tip = viewpoint.lens.aim
}

fn lift_pen() {
  if @tip.take() is not none { pen.lift() }
}
